// Holds quiet vectors on their own CPUs, so that the others are planned around them.
part proofs/holding

import ./greedy
import ./placement { Placement, bare_room_is_spare }
import ./rival {
  cpu_of, is_quiet_on, kept_load, kept_rate, leaves_quiet_alone, rate_of, spare_room, staying_rate,
}
import ../topology { CpuId, Rate }

pub spec fn holds_only_quiet(placement: Placement, min_rate: Int) -> Bool {
  every name, vector in placement.topology.vectors {
    if placement.held.has(name) { 0 < vector.rate < min_rate }
  }
}

// Whether just the settled and held vectors are placed, and all the held ones are quiet.
pub spec fn is_bare_for(bare: Placement, min_rate: Int) -> Bool {
  bare.is_bare() and holds_only_quiet(bare, min_rate)
}

// Whether a vector is busy, quiet and lifted, and its own CPU is usable and has room for it.
pub spec fn can_hold(bare: Placement, min_rate: Int, name: Str) -> Bool {
  bare.lifted.has(name)
    and bare.topology.vectors.get(name) is some(vector)
    and vector.rate > 0
    and vector.cpu is some(id)
    and is_quiet_on(bare.topology, min_rate, name, id)
    and bare.room.get(id) is some(room)
    and vector.rate <= room
}

// Holds each of these quiet vectors in turn, and returns the CPUs that had no room left for one.
pub fn hold_each(edit bare: Placement, min_rate: Rate, names: [Text]) -> Set<CpuId?> {
  proved require is_bare_for(bare, min_rate)
  proved require every name in names { 0 < rate_of(bare.topology, name) < min_rate }
  claim identical(bare.topology, old bare.topology) and is_bare_for(bare, min_rate)
  claim every name: Text {
    not bare.held.has(name) or (old bare.held).has(name) or names.has(name)
  }

  claim every name in names {
    bare.held.has(name) or result.has(cpu_of(bare.topology.vectors, name))
  }

  claim every name: Text {
    if can_hold(bare, min_rate, name) { can_hold(old bare, min_rate, name) and not names.has(name) }
  }

  var crowded = Set<CpuId?>()
  for at, name in names {
    invariant identical(bare.topology, old bare.topology) and is_bare_for(bare, min_rate)
    invariant every held: Text {
      not bare.held.has(held) or (old bare.held).has(held) or names.has(held)
    }

    invariant every done in names[..at] {
      bare.held.has(done) or crowded.has(cpu_of(bare.topology.vectors, done))
    }

    invariant every other: Text {
      if can_hold(bare, min_rate, other) {
        can_hold(old bare, min_rate, other) and not names[..at].has(other)
      }
    }

    if not bare.hold(name) { crowded.add(bare.topology.vectors[name].cpu) }
  }

  crowded
}

// The lifted quiet vectors that their own CPUs have room for, in the order that they get to stay:
// any that have no other CPU to go to, and then the smallest, so that few have to leave. An idle
// vector needs no holding, since it's in nobody's way and gains nothing by moving.
pub fn could_stay(bare: Placement, min_rate: Rate) -> List<Text> {
  claim every name: Text { result.has(name) == can_hold(bare, min_rate, name) }

  bare.lifted.keys()
    .filter(name => {
      vector = bare.topology.vectors[name]
      0 < vector.rate < min_rate and vector.cpu is some(id) and bare.has_room(id, vector)
    })
    .sorted_by(name => (bare.lists.cpus_for(name).size > 1, bare.vectors[name].rate))
}
