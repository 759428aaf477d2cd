// Why trying each choice of quiet vectors misses no plan.
part of quiet

spec fn rank_of(placement: Placement) -> Rank {
  total_rank(placement.topology, placement.topology.vectors.keys(), placement.vectors)
}

// Whether a rival's choice is to keep the held vectors, perhaps some undecided ones, and no other
// quiet vector that there's a choice about.
spec fn chooses(bare: Placement, min_rate: Int, undecided: [Text], rival: Assignment) -> Bool {
  keeps_all(bare.topology, bare.held, rival) and every name, vector in bare.topology.vectors {
    if 0 < vector.rate < min_rate and vector.cpu is some(id) and cpu_of(rival, name) == id {
      must_stay(bare.topology, bare.held, name) or undecided.has(name)
    }
  }
}

spec fn is_rival(topology: Topology, min_rate: Int, rival: Assignment) -> Bool {
  is_safe(topology, rival) and leaves_quiet_alone(topology, min_rate, rival)
}

// Whether no rival that makes such a choice ranks above `least`.
spec fn is_bound(bare: Placement, min_rate: Int, undecided: [Text], least: Rank) -> Bool {
  every rival: Assignment {
    if is_rival(bare.topology, min_rate, rival) and chooses(bare, min_rate, undecided, rival) {
      least.is_at_most(total_rank(bare.topology, bare.topology.vectors.keys(), rival))
    }
  }
}

// A rival can only keep a vector that has room beside the ones that must stay.
proof fn kept_could_be_held(bare: Placement, min_rate: Int, rival: Assignment) {
  spec topology = bare.topology

  require bare.is_bare(), is_safe(topology, rival), keeps_all(topology, bare.held, rival)

  claim every name, vector in topology.vectors {
    if 0 < vector.rate < min_rate and vector.cpu is some(id) and cpu_of(rival, name) == id {
      must_stay(topology, bare.held, name) or can_hold(bare, min_rate, name)
    }
  } by {
    if vector.cpu is some(id) and cpu_of(rival, name) == id {
      bare_room_is_spare(bare, id)
      contested_fits_the_spare_room(topology, bare.held, rival, name, id)
    }
  }
}

// If a CPU holds every quiet vector that it could hold alone, a rival has no excuse to move one.
proof fn uncrowded_is_kept(
  start: Placement,
  full: Placement,
  min_rate: Int,
  rival: Assignment,
  name: Str,
  id: CpuId,
) {
  spec topology = start.topology

  require start.is_bare(), start.held.is_empty(), is_rival(topology, min_rate, rival)
  require identical(full.topology, topology), full.is_bare()
  require can_hold(start, min_rate, name), cpu_of(topology.vectors, name) == id
  require every other: Text {
    if can_hold(start, min_rate, other) and cpu_of(topology.vectors, other) == id {
      full.held.has(other)
    }
  }

  claim cpu_of(rival, name) == id

  kept_could_be_held(start, min_rate, rival)
  bare_room_is_spare(full, id)
  sum_le_by_one(
    topology.vectors.keys(),
    name,
    other => kept_rate(topology, min_rate, rival, other, id),
    other => staying_rate(topology, full.held, other, id),
  )
}

// Every rival is among the choices for the crowded CPUs. `full` is what holding each of `names` in
// turn gave, and `bare` holds just those on the other CPUs.
proof fn choices_cover_every_rival(
  start: Placement,
  full: Placement,
  bare: Placement,
  min_rate: Int,
  crowded: Set<CpuId?>,
  undecided: [Text],
  least: Rank,
) {
  spec topology = start.topology

  require start.is_bare(), start.held.is_empty(), full.is_bare()
  require identical(full.topology, topology), identical(bare.topology, topology)
  require every name: Text {
    if bare.held.has(name) {
      can_hold(start, min_rate, name) and not crowded.has(cpu_of(topology.vectors, name))
    }
  }

  require every name: Text {
    if can_hold(start, min_rate, name) {
      if crowded.has(cpu_of(topology.vectors, name)) {
        undecided.has(name)
      } else {
        full.held.has(name) and bare.held.has(name)
      }
    }
  }

  require is_bound(bare, min_rate, undecided, least)

  claim every rival: Assignment {
    if is_rival(topology, min_rate, rival) {
      least.is_at_most(total_rank(topology, topology.vectors.keys(), rival))
    }
  } by {
    kept_could_be_held(start, min_rate, rival)
    prove every name, vector in topology.vectors {
      if bare.held.has(name) { cpu_of(rival, name) == vector.cpu }
    } by {
      if bare.held.has(name) and vector.cpu is some(id) {
        uncrowded_is_kept(start, full, min_rate, rival, name, id)
      }
    }

    prove chooses(bare, min_rate, undecided, rival)
  }
}

// No rival makes a choice that leaves room for one more quiet vector.
proof fn unfilled_has_no_rival(bare: Placement, min_rate: Int, name: Str, least: Rank) {
  spec topology = bare.topology

  require bare.is_bare(), can_hold(bare, min_rate, name)

  claim is_bound(bare, min_rate, [], least)

  if cpu_of(topology.vectors, name) is some(id) {
    bare_room_is_spare(bare, id)
    prove every rival: Assignment {
      if is_safe(topology, rival) and chooses(bare, min_rate, [], rival) {
        not leaves_quiet_alone(topology, min_rate, rival)
      }
    } by {
      sum_le(
        topology.vectors.keys(),
        other => kept_rate(topology, min_rate, rival, other, id),
        other => staying_rate(topology, bare.held, other, id),
      )
    }
  }
}

// A rival either keeps the first undecided vector, or doesn't.
proof fn both_ways_are_bounded(
  bare: Placement,
  one_more: Placement,
  min_rate: Int,
  undecided: [Text],
  with_first: Rank,
  least: Rank,
) {
  spec topology = bare.topology

  require undecided.size > 0, bare.is_bare(), identical(one_more.topology, topology)
  require least.is_at_most(with_first), is_bound(bare, min_rate, undecided[1..], least)
  require if can_hold(bare, min_rate, undecided[0]) {
    is_bound(one_more, min_rate, undecided[1..], with_first) and every name: Text {
      one_more.held.has(name) == (bare.held.has(name) or name == undecided[0])
    }
  }

  claim is_bound(bare, min_rate, undecided, least)

  spec first = undecided[0]
  prove every rival: Assignment {
    if is_rival(topology, min_rate, rival) and chooses(bare, min_rate, undecided, rival) {
      least.is_at_most(total_rank(topology, topology.vectors.keys(), rival))
    }
  } by {
    kept_could_be_held(bare, min_rate, rival)
    if can_hold(bare, min_rate, first) and cpu_of(rival, first) == cpu_of(topology.vectors, first) {
      prove chooses(one_more, min_rate, undecided[1..], rival)
    } else {
      // Any other rival is among the choices that don't hold it.
      prove chooses(bare, min_rate, undecided[1..], rival)
    }
  }
}
