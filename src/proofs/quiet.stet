// Why quiet vectors are left alone, and why trying each choice of them misses no plan.
part of quiet

// Whether just the settled and held vectors are placed, and all the held ones are quiet.
spec fn is_bare_for(bare: Placement, min_rate: Int) -> Bool {
  bare.is_bare() and holds_only_quiet(bare, min_rate)
}

spec fn can_hold(bare: Placement, min_rate: Int, name: Str) -> Bool {
  bare.lifted.has(name)
    and bare.topology.vectors.get(name) is some(vector)
    and vector.rate > 0
    and vector.cpu is some(id)
    and is_quiet_on(bare.topology, min_rate, name, id)
    and bare.room.get(id) is some(room)
    and vector.rate <= room
}

// Whether a rival's choice is to keep the held vectors, perhaps some undecided ones, and no other
// quiet vector that there's a choice about.
spec fn chooses(bare: Placement, min_rate: Int, undecided: [Text], rival: Assignment) -> Bool {
  keeps_all(bare.topology, bare.held, rival) and every name, vector in bare.topology.vectors {
    if 0 < vector.rate < min_rate and vector.cpu is some(id) and cpu_of(rival, name) == id {
      must_stay(bare.topology, bare.held, name) or undecided.has(name)
    }
  }
}

spec fn is_rival(topology: Topology, min_rate: Int, rival: Assignment) -> Bool {
  is_safe(topology, rival) and leaves_quiet_alone(topology, min_rate, rival)
}

// Whether no rival that makes such a choice ranks above `least`.
spec fn is_bound(bare: Placement, min_rate: Int, undecided: [Text], least: Rank) -> Bool {
  every rival: Assignment {
    if is_rival(bare.topology, min_rate, rival) and chooses(bare, min_rate, undecided, rival) {
      least.is_at_most(total_rank(bare.topology, bare.topology.vectors.keys(), rival))
    }
  }
}

// A quiet vector that isn't held didn't fit beside those that must stay, and those still do.
proof fn full_hold_leaves_quiet_alone(bare: Placement, min_rate: Int, planned: Placement) {
  spec topology = bare.topology

  require is_bare_for(bare, min_rate), every name: Text { not can_hold(bare, min_rate, name) }
  require identical(planned.topology, topology), identical(planned.held, bare.held)
  require every name, _ in planned.vectors { greedy.is_well_placed(planned, name) }

  claim leaves_quiet_alone(topology, min_rate, planned.vectors)

  prove every name, vector in topology.vectors {
    if vector.cpu is some(id) and is_quiet_on(topology, min_rate, name, id) {
      cpu_of(planned.vectors, name) == id
        or kept_load(topology, min_rate, planned.vectors, id) + vector.rate
          > topology.cpus[id].capacity
    }
  } by {
    if vector.cpu is some(id) and is_quiet_on(topology, min_rate, name, id) {
      if vector.rate == 0 {
        well_placed_idle_stays(planned, name, id)
      } else {
        prove not can_hold(bare, min_rate, name)
        bare_room_is_spare(bare, id)
        staying_load_is_kept(planned, min_rate, id)
      }
    }
  }
}

proof fn well_placed_idle_stays(planned: Placement, name: Str, id: CpuId) {
  require planned.vectors.has(name), greedy.is_well_placed(planned, name)

  spec vector = planned.topology.vectors[name]

  require vector.rate == 0, vector.cpu == id, planned.topology.is_usable_for(vector, id)

  claim planned.vectors[name].cpu == id
}

proof fn staying_load_is_kept(planned: Placement, min_rate: Int, id: CpuId) {
  spec topology = planned.topology

  require holds_only_quiet(planned, min_rate), topology.cpus.has(id)

  claim topology.cpus[id].capacity - spare_room(topology, planned.held, id)
    <= kept_load(topology, min_rate, planned.vectors, id)

  sum_le(
    topology.vectors.keys(),
    name => staying_rate(topology, planned.held, name, id),
    name => kept_rate(topology, min_rate, planned.vectors, name, id),
  )
}

// A rival can only keep a vector that has room beside the ones that must stay.
proof fn kept_could_be_held(bare: Placement, min_rate: Int, rival: Assignment) {
  spec topology = bare.topology

  require bare.is_bare(), is_safe(topology, rival), keeps_all(topology, bare.held, rival)

  claim every name, vector in topology.vectors {
    if 0 < vector.rate < min_rate and vector.cpu is some(id) and cpu_of(rival, name) == id {
      must_stay(topology, bare.held, name) or can_hold(bare, min_rate, name)
    }
  } by {
    if vector.cpu is some(id) and cpu_of(rival, name) == id {
      bare_room_is_spare(bare, id)
      contested_fits_the_spare_room(topology, bare.held, rival, name, id)
    }
  }
}

// If a CPU holds every quiet vector that it could hold alone, a rival has no excuse to move one.
proof fn uncrowded_is_kept(
  start: Placement,
  full: Placement,
  min_rate: Int,
  rival: Assignment,
  name: Str,
  id: CpuId,
) {
  spec topology = start.topology

  require start.is_bare(), start.held.is_empty(), is_rival(topology, min_rate, rival)
  require identical(full.topology, topology), full.is_bare()
  require can_hold(start, min_rate, name), cpu_of(topology.vectors, name) == id
  require every other: Text {
    if can_hold(start, min_rate, other) and cpu_of(topology.vectors, other) == id {
      full.held.has(other)
    }
  }

  claim cpu_of(rival, name) == id

  kept_could_be_held(start, min_rate, rival)
  bare_room_is_spare(full, id)
  sum_le_by_one(
    topology.vectors.keys(),
    name,
    other => kept_rate(topology, min_rate, rival, other, id),
    other => staying_rate(topology, full.held, other, id),
  )
}

// Every rival is among the choices for the crowded CPUs. `full` is what holding each of `names` in
// turn gave, and `bare` holds just those on the other CPUs.
proof fn choices_cover_every_rival(
  start: Placement,
  full: Placement,
  bare: Placement,
  min_rate: Int,
  crowded: Set<CpuId?>,
  undecided: [Text],
  least: Rank,
) {
  spec topology = start.topology

  require start.is_bare(), start.held.is_empty(), full.is_bare()
  require identical(full.topology, topology), identical(bare.topology, topology)
  require every name: Text {
    if bare.held.has(name) {
      can_hold(start, min_rate, name) and not crowded.has(cpu_of(topology.vectors, name))
    }
  }

  require every name: Text {
    if can_hold(start, min_rate, name) {
      if crowded.has(cpu_of(topology.vectors, name)) {
        undecided.has(name)
      } else {
        full.held.has(name) and bare.held.has(name)
      }
    }
  }

  require is_bound(bare, min_rate, undecided, least)

  claim every rival: Assignment {
    if is_rival(topology, min_rate, rival) {
      least.is_at_most(total_rank(topology, topology.vectors.keys(), rival))
    }
  } by {
    kept_could_be_held(start, min_rate, rival)
    prove every name, vector in topology.vectors {
      if bare.held.has(name) { cpu_of(rival, name) == vector.cpu }
    } by {
      if bare.held.has(name) and vector.cpu is some(id) {
        uncrowded_is_kept(start, full, min_rate, rival, name, id)
      }
    }

    prove chooses(bare, min_rate, undecided, rival)
  }
}

// No rival makes a choice that leaves room for one more quiet vector.
proof fn unfilled_has_no_rival(bare: Placement, min_rate: Int, name: Str, least: Rank) {
  spec topology = bare.topology

  require bare.is_bare(), can_hold(bare, min_rate, name)

  claim is_bound(bare, min_rate, [], least)

  if cpu_of(topology.vectors, name) is some(id) {
    bare_room_is_spare(bare, id)
    prove every rival: Assignment {
      if is_safe(topology, rival) and chooses(bare, min_rate, [], rival) {
        not leaves_quiet_alone(topology, min_rate, rival)
      }
    } by {
      sum_le(
        topology.vectors.keys(),
        other => kept_rate(topology, min_rate, rival, other, id),
        other => staying_rate(topology, bare.held, other, id),
      )
    }
  }
}

// A rival either keeps the first undecided vector, or doesn't.
proof fn both_ways_are_bounded(
  bare: Placement,
  holding: Placement,
  min_rate: Int,
  undecided: [Text],
  with_first: Rank,
  least: Rank,
) {
  spec topology = bare.topology

  require undecided.size > 0, bare.is_bare(), identical(holding.topology, topology)
  require least.is_at_most(with_first), is_bound(bare, min_rate, undecided[1..], least)
  require if can_hold(bare, min_rate, undecided[0]) {
    is_bound(holding, min_rate, undecided[1..], with_first) and every name: Text {
      holding.held.has(name) == (bare.held.has(name) or name == undecided[0])
    }
  }

  claim is_bound(bare, min_rate, undecided, least)

  spec first = undecided[0]
  prove every rival: Assignment {
    if is_rival(topology, min_rate, rival) and chooses(bare, min_rate, undecided, rival) {
      least.is_at_most(total_rank(topology, topology.vectors.keys(), rival))
    }
  } by {
    kept_could_be_held(bare, min_rate, rival)
    if can_hold(bare, min_rate, first) and cpu_of(rival, first) == cpu_of(topology.vectors, first) {
      prove chooses(holding, min_rate, undecided[1..], rival)
    } else {
      // Any other rival is among the choices that don't hold it.
      prove chooses(bare, min_rate, undecided[1..], rival)
    }
  }
}
