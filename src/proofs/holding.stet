// Why holding quiet vectors until no more would fit leaves them alone.
part of holding

// A quiet vector that isn't held didn't fit beside those that must stay, and those still do.
pub proof fn full_hold_leaves_quiet_alone(bare: Placement, min_rate: Int, planned: Placement) {
  spec topology = bare.topology

  require is_bare_for(bare, min_rate), every name: Text { not can_hold(bare, min_rate, name) }
  require identical(planned.topology, topology), identical(planned.held, bare.held)
  require every name, _ in planned.vectors { greedy.is_well_placed(planned, name) }

  claim leaves_quiet_alone(topology, min_rate, planned.vectors)

  prove every name, vector in topology.vectors {
    if vector.cpu is some(id) and is_quiet_on(topology, min_rate, name, id) {
      cpu_of(planned.vectors, name) == id
        or kept_load(topology, min_rate, planned.vectors, id) + vector.rate
          > topology.cpus[id].capacity
    }
  } by {
    if vector.cpu is some(id) and is_quiet_on(topology, min_rate, name, id) {
      if vector.rate == 0 {
        well_placed_idle_stays(planned, name, id)
      } else {
        prove not can_hold(bare, min_rate, name)
        bare_room_is_spare(bare, id)
        staying_load_is_kept(planned, min_rate, id)
      }
    }
  }
}

proof fn well_placed_idle_stays(planned: Placement, name: Str, id: CpuId) {
  require planned.vectors.has(name), greedy.is_well_placed(planned, name)

  spec vector = planned.topology.vectors[name]

  require vector.rate == 0, vector.cpu == id, planned.topology.is_usable_for(vector, id)

  claim planned.vectors[name].cpu == id
}

proof fn staying_load_is_kept(planned: Placement, min_rate: Int, id: CpuId) {
  spec topology = planned.topology

  require holds_only_quiet(planned, min_rate), topology.cpus.has(id)

  claim topology.cpus[id].capacity - spare_room(topology, planned.held, id)
    <= kept_load(topology, min_rate, planned.vectors, id)

  sum_le(
    topology.vectors.keys(),
    name => staying_rate(topology, planned.held, name, id),
    name => kept_rate(topology, min_rate, planned.vectors, name, id),
  )
}
