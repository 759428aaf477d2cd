// Why a finished placement gives a plan that keeps make_plan's claims.
part of irqplan

// A closed CPU only carries vectors that it had, and any other only carries its assigned load.
proof fn safe_plan_harms_no_cpu(
  topology: Topology,
  planned: Map<Text, Vector>,
  moves: Map<Text, CpuId>,
  id: CpuId,
) {
  require is_safe(topology, planned), topology.cpus.has(id)
  require every name, vector in topology.vectors {
    moves.get(name)
      == if cpu_of(planned, name) == vector.cpu { none } else { cpu_of(planned, name) }
  }

  claim load_after(topology, moves, id)
    <= max(topology.cpus[id].capacity, load_on(topology.vectors, id))

  spec names = topology.vectors.keys()
  if is_closed_in(topology, planned, id) {
    load_is_own_rates(topology, id)
    sum_le(
      names,
      name => rate_after(topology, moves, name, id),
      name => own_rate(topology, name, id),
    )
  } else {
    sum_le(
      names,
      name => rate_after(topology, moves, name, id),
      name => if cpu_of(planned, name) == id { rate_of(topology, name) } else { 0 },
    )
  }
}

// A vector that doesn't fit beside some of its CPU's own vectors didn't fit beside them all.
proof fn unplaced_was_overloaded(placement: Placement, name: Str) {
  require placement.vectors.has(name), greedy.is_well_placed(placement, name)
  require not placement.is_draft()

  spec topology = placement.topology
  claim if topology.vectors[name].cpu is some(id)
      and topology.is_usable_for(topology.vectors[name], id)
      and placement.vectors[name].cpu is none {
    is_left_on(topology, placement.vectors, name, id)
      and load_on(topology.vectors, id) > topology.cpus[id].capacity
  }

  if topology.vectors[name].cpu is some(id)
      and topology.is_usable_for(topology.vectors[name], id)
      and placement.vectors[name].cpu is none {
    prove not placement.has_room(id, topology.vectors[name])
    placement_is_safe(placement)
    load_by_names(placement, id)
    closed_cpu_sheds_load(topology, placement.vectors, name, id)
  }
}

proof fn no_move_is_to_a_closed_cpu(
  placement: Placement,
  moves: Map<Text, CpuId>,
  unplaced: Map<Text, Reason>,
) {
  spec topology = placement.topology

  require not placement.is_draft()
  require every name, to in moves {
    topology.vectors.has(name)
      and placement.vectors[name].cpu == to
      and topology.vectors[name].cpu != to
  }

  require every name, _ in unplaced {
    topology.vectors.has(name) and placement.vectors[name].cpu is none
  }

  claim every name, to in moves {
    every left, _ in unplaced {
      topology.vectors[name].rate == 0
        or topology.vectors[left].rate == 0
        or topology.vectors[left].cpu != to
    }
  }

  prove every name, to in moves {
    topology.vectors[name].rate == 0 or placement.arrivals[to].has(name)
  }

  prove every left, _ in unplaced {
    if topology.vectors[left].rate > 0
        and topology.vectors[left].cpu is some(id)
        and topology.is_usable(id) {
      placement.left_out[id].has(left)
    }
  }
}

proof fn lists_only_lower_home_loads(topology: Topology) {
  claim every id, _ in topology.cpus { topology.home_load(id) <= load_before_lists(topology, id) }
}

proof fn well_placed_is_sensible(placement: Placement, min_rate: Int, name: Str) {
  require placement.vectors.has(name), greedy.is_well_placed(placement, name)
  require not placement.is_draft(), holds_only_quiet(placement, min_rate)
  claim is_sensibly_placed(placement.topology, min_rate, placement.vectors, name)

  closed_as_in_plan(placement)
}

proof fn well_placed_idle_stays_or_goes_nearest(placement: Placement, name: Str) {
  require placement.vectors.has(name), greedy.is_well_placed(placement, name)

  spec vector = placement.topology.vectors[name]
  claim if vector.rate == 0 {
    stays_or_goes_nearest(placement.topology, vector, placement.vectors[name].cpu)
  }
}
