// Places vectors one at a time.
part proofs/greedy

import ./placement { Placement }
import ./rival { Assignment, cpu_of, is_as_good_for_each, must_stay, rank_at, rank_in }
import ./score { Score }
import ../topology { CpuId, Topology, Vector }
import ./waiting { Waiting }

// Leaves as many vectors as fit on the CPUs that they're on now.
pub fn keep_current(edit placement: Placement) {
  claim identical(placement.topology, old placement.topology)

  for entry in placement.topology.vectors.entry_list().sorted_by(entry => entry.value.rate) {
    _ = placement.move(entry.key, entry.value.cpu)
  }
}

// Packs the lifted vectors tightly, each on the nearest CPU that it fills best. Those that have the
// fewest CPUs to go to come first, and then the busiest. If there's more load than room, the
// busiest stay lifted, so that as many as possible can be placed.
// With `avoids_moves`, a vector's current CPU comes before any that's as near, however it fills.
pub fn pack(edit placement: Placement, avoids_moves: Bool) {
  claim identical(placement.topology, old placement.topology)

  fill_closed_cpus(edit placement)
  var total_room = i128(0), names = List<Text>()
  for id, _ in placement.room { total_room += placement.open_room(id) }
  for entry in placement.vectors.entry_list().sorted_by(entry => entry.value.rate) {
    if not placement.lifted.has(entry.key) { continue }
    total_room -= entry.value.rate
    if total_room >= 0 { names.push(entry.key) }
  }

  names.sort_by_int(name => -placement.lists.cpus_for(name).size)
  for name in reverse names {
    _ = placement.move(name, tightest_cpu(placement, name, avoids_moves))
  }
}

// No other vector can use a closed CPU's room, so this fills it as far as it can with its own.
fn fill_closed_cpus(edit placement: Placement) {
  claim identical(placement.topology, old placement.topology)

  names = placement.lifted.keys().sorted_by(name => -placement.vectors[name].rate)
  for cpu, on_cpu in names.group_by(name => placement.topology.vectors[name].cpu) {
    id = cpu else continue
    if not placement.is_closed(id) { continue }
    own = on_cpu.filter(name => placement.topology.vectors[name].allows(id))
    rates: List<Int> = own.map(name => placement.vectors[name].rate)
    skipped = best_to_skip(placement.room[id], rates)
    for at, name in own {
      if not is_skipped(skipped, at) { _ = placement.move(name, id) }
    }
  }
}

// One bit for each of a CPU's 8 busiest vectors. Every way to skip some of those is tried, and the
// smaller ones fill the gap that's left.
type Skipped = u8

fn is_skipped(skipped: Skipped, at: Size) -> Bool { at < 8 and ((skipped >> at) & 1) == 1 }

// Returns what to skip so that the least room is left, when each other rate is taken if it fits.
fn best_to_skip(room: Int, rates: [Int]) -> Skipped {
  var best: Skipped = 0, least_left = room
  for bits in 0..1 << min(rates.size, 8) {
    var left = room
    for at, rate in rates {
      if rate <= left and not is_skipped(Skipped(bits), at) { left -= rate }
    }

    if left < least_left { (best, least_left) = (Skipped(bits), left) }
  }

  best
}

// Gathers the room that's spread over many CPUs for a draft's lifted vectors, by packing those
// CPUs' vectors afresh. So that few are moved, it tries the 2 with the most room, then 4, and so
// on. Returns true if that placed more vectors, and otherwise changes nothing.
pub fn gather_room(edit placement: Placement) -> Bool {
  claim identical(placement.topology, old placement.topology)
  claim identical(placement.held, old placement.held)
  claim (old placement).is_draft() or identical(placement, old placement)

  cpus = placement.room.keys().sorted_by(id => -placement.room[id])
  var count = 1, has_placed_more = false
  while count < cpus.size and placement.is_draft() {
    decreases cpus.size - count

    count = min(2 * count, cpus.size)
    emptied = Set.of(cpus[..count])
    var packed = copy placement
    for name, vector in placement.vectors {
      if vector.rate > 0 and vector.cpu is some(id) and emptied.has(id) {
        _ = packed.move(name, none)  // This refuses one that must stay.
      }
    }

    pack(edit packed, avoids_moves: false)
    if packed.lifted.size < placement.lifted.size {
      placement = packed
      has_placed_more = true
    }
  }

  has_placed_more
}

// The best CPU that has room for a vector. Among equals, it takes the one with the least room.
pub fn tightest_cpu(placement: Placement, name: Str, avoids_moves: Bool = true) -> CpuId? {
  require placement.vectors.has(name)
  claim if result is some(id) { placement.room.has(id) }
  claim every id, _ in placement.room {
    spec vector = placement.topology.vectors[name]
    if avoids_moves and placement.has_room(id, vector) {
      rank_at(placement.topology, vector, result)
        .is_at_most(rank_at(placement.topology, vector, id))
    }
  }

  vector = placement.topology.vectors[name]
  scored = Vector {
    rate: vector.rate,
    home: vector.home,
    cpu: if avoids_moves { vector.cpu } else { none },
  }

  var best: CpuId? = none, best_rank = (Score {}, 0)
  for id, room in placement.room {
    invariant if best is some(chosen) {
      placement.room.has(chosen)
        and best_rank.0.rank() == rank_at(placement.topology, scored, chosen)
    }

    invariant every other, _ in placement.room {
      _rest.has(other)
        or not placement.has_room(other, vector)
        or (best is not none
          and best_rank.0.rank().is_at_most(rank_at(placement.topology, scored, other)))
    }

    if room < vector.rate { continue }
    rank = (Score.of(placement.topology, scored, id), room)
    if (best is none or rank < best_rank) and placement.has_room(id, vector) {
      (best, best_rank) = (id, rank)
    }
  }

  best
}

// Moves single vectors to better CPUs, busiest first, until none can be.
pub fn descend(edit placement: Placement) {
  claim identical(placement.topology, old placement.topology)
  claim every name, _ in placement.vectors { is_well_placed(placement, name) }
  claim is_as_good_for_each(placement.topology, placement.vectors, old placement.vectors)
  claim (old placement).is_draft() or not placement.is_draft()

  names = placement.vectors.keys().sorted_by(name => -placement.vectors[name].rate)
  loop {
    invariant is_as_good_for_each(placement.topology, placement.vectors, old placement.vectors)
    invariant (old placement).is_draft() or not placement.is_draft()
    decreases total_badness(placement.topology, placement.vectors)

    spec at_start = total_badness(placement.topology, placement.vectors)
    var has_moved = false
    for at, name in names {
      invariant has_moved or every done in names[..at] { is_well_placed(placement, done) }
      invariant is_as_good_for_each(placement.topology, placement.vectors, old placement.vectors)
      invariant (old placement).is_draft() or not placement.is_draft()
      invariant total_badness(placement.topology, placement.vectors) + Int(has_moved) <= at_start

      if move_to_better_cpu(edit placement, name) { has_moved = true }
    }

    if not has_moved { return }
    hand_on_room(edit placement, names)
  }
}

// Gives the room that each move frees to a vector that's waiting for it. On a full server that
// makes long chains of moves, and a pass over all the vectors would only find one link of each.
fn hand_on_room(edit placement: Placement, names: [Text]) {
  claim identical(placement.topology, old placement.topology)
  claim is_as_good_for_each(placement.topology, placement.vectors, old placement.vectors)
  claim (old placement).is_draft() or not placement.is_draft()
  claim total_badness(placement.topology, placement.vectors)
    <= total_badness(placement.topology, old placement.vectors)

  var waiting = Waiting.new(placement, names), freed = placement.room.keys()
  while freed.pop() is some(id) {
    invariant is_as_good_for_each(placement.topology, placement.vectors, old placement.vectors)
    invariant (old placement).is_draft() or not placement.is_draft()
    decreases 2 * total_badness(placement.topology, placement.vectors) + freed.size

    name = waiting.next_for(placement, id) else continue

    // Placing a vector that was left out may open its own CPU.
    from = placement.vectors[name].cpu else placement.topology.vectors[name].cpu
    if not move_to_better_cpu(edit placement, name) { panic("a waiting vector has a better CPU") }
    freed.push(id)
    if from is some(left) and placement.room.has(left) { freed.push(left) }
  }
}

// Returns false, and changes nothing, if no CPU that has room is better for the vector.
fn move_to_better_cpu(edit placement: Placement, name: Str) -> Bool {
  require placement.vectors.has(name)
  claim identical(placement.topology, old placement.topology)
  claim is_as_good_for_each(placement.topology, placement.vectors, old placement.vectors)
  claim (old placement).is_draft() or not placement.is_draft()
  claim if result {
    total_badness(placement.topology, placement.vectors)
      < total_badness(placement.topology, old placement.vectors)
  } else {
    identical(placement, old placement) and is_well_placed(placement, name)
  }

  id = better_cpu(placement, name) else return false
  spec before = placement.vectors
  if not placement.move(name, id) { panic("a better CPU has room for the vector") }
  proof better_move_lowers_total(placement.topology, before, placement.vectors, name)
  true
}

// Whether moving just this vector can't improve the plan.
pub spec fn is_well_placed(placement: Placement, name: Str) -> Bool {
  topology = placement.topology
  vector = topology.vectors[name]
  must_stay(topology, placement.held, name) or every id, _ in placement.room {
    not placement.has_room(id, vector)
      or Score.of(topology, vector, placement.vectors[name].cpu) <= Score.of(topology, vector, id)
  }
}

// Returns the best CPU that has room for a vector, if that beats where it is. Among equals it takes
// the one with the most room.
fn better_cpu(placement: Placement, name: Str) -> CpuId? {
  require placement.vectors.has(name)
  claim if result is none { is_well_placed(placement, name) }
  claim if result is some(id) {
    rank_at(placement.topology, placement.topology.vectors[name], id)
      .is_at_most(rank_in(placement.topology, placement.vectors, name))
  }

  claim if result is some(id) {
    badness(placement.topology, name, id)
      < badness(placement.topology, name, placement.vectors[name].cpu)
  }

  if placement.must_stay(name) { return none }
  topology = placement.topology
  vector = topology.vectors[name]
  now = Score.of(topology, vector, placement.vectors[name].cpu)
  var best: CpuId? = none, best_rank = (now, 0)
  for id, room in placement.room {
    if room < vector.rate { continue }
    score = Score.of(topology, vector, id)
    if score >= now { continue }
    rank = (score, -room)
    if (best is none or rank < best_rank) and placement.has_room(id, vector) {
      (best, best_rank) = (id, rank)
    }
  }

  best
}
