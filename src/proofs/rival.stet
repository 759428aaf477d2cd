// Lemmas about ranks and loads, and about when a plan is the best.
part of rival

pub proof fn total_of_first_and_rest(topology: Topology, names: [Text], plan: Assignment) {
  require names.size > 0
  claim total_rank(topology, names, plan)
    == rank_in(topology, plan, names[0]).plus(total_rank(topology, names[1..], plan))
}

pub proof fn order_is_ignored(topology: Topology, a: [Text], b: [Text], plan: Assignment) {
  require is_permutation(a, b)
  claim total_rank(topology, a, plan) == total_rank(topology, b, plan)
  claim every id: CpuId {
    load_of(topology, a, plan, id) == load_of(topology, b, plan, id)
  }
}

// A plan that's as good for each vector is as good for them all.
pub proof fn total_is_monotone(topology: Topology, names: [Text], a: Assignment, b: Assignment) {
  require every name in names {
    rank_in(topology, a, name).is_at_most(rank_in(topology, b, name))
  }

  claim total_rank(topology, names, a).is_at_most(total_rank(topology, names, b))

  if names.size > 0 {
    total_is_monotone(topology, names[1..], a, b)
    total_of_first_and_rest(topology, names, a)
    total_of_first_and_rest(topology, names, b)
  }
}

pub proof fn contested_share_the_spare_room(
  topology: Topology,
  held: Set<Text>,
  plan: Assignment,
  id: CpuId,
) {
  require topology.cpus.has(id)
  require every name, vector in topology.vectors {
    if must_stay(topology, held, name) { cpu_of(plan, name) == vector.cpu }
  }

  claim spare_room(topology, held, id) - load_of(topology, contested(topology, held), plan, id)
    == topology.cpus[id].capacity - load_of(topology, topology.vectors.keys(), plan, id)

  spec names = topology.vectors.keys()
  prove load_of(topology, contested(topology, held), plan, id)
    == names.sum(name => if is_contested(topology, held, name) and cpu_of(plan, name) == id {
      rate_of(topology, name)
    } else {
      0
    })

  prove every name in names {
    (if cpu_of(plan, name) == id { rate_of(topology, name) } else { 0 })
      == staying_rate(topology, held, name, id)
        + (if is_contested(topology, held, name) and cpu_of(plan, name) == id {
          rate_of(topology, name)
        } else {
          0
        })
  }

  prove load_of(topology, names, plan, id)
    == names.sum(name => staying_rate(topology, held, name, id))
      + load_of(topology, contested(topology, held), plan, id)
}

pub proof fn contested_fits_the_spare_room(
  topology: Topology,
  held: Set<Text>,
  plan: Assignment,
  name: Str,
  id: CpuId,
) {
  require is_safe(topology, plan), keeps_all(topology, held, plan)
  require topology.vectors.has(name), cpu_of(plan, name) == id
  claim must_stay(topology, held, name) or rate_of(topology, name) <= spare_room(topology, held, id)

  sum_le_by_one(
    topology.vectors.keys(),
    name,
    other => staying_rate(topology, held, other, id),
    other => if cpu_of(plan, other) == id { rate_of(topology, other) } else { 0 },
  )
}

// One sum is below another by at least what any one item's part of it is.
pub proof fn sum_le_by_one(names: [Text], one: Str, f: fn(Text) -> Int, g: fn(Text) -> Int) {
  require names.has(one), every name in names { f(name) <= g(name) }
  claim names.sum(f) - f(one) <= names.sum(g) - g(one)

  if names.find_where(name => name == one) is some(at) {
    sum_without(names, at, f)
    sum_without(names, at, g)
    sum_le(names.without(at), f, g)
  }
}

pub proof fn ideal_is_best(topology: Topology, held: Set<Text>, plan: Assignment) {
  spec names = contested(topology, held)

  require every name in names {
    is_ideal(topology, held, name, rank_in(topology, plan, name))
  }

  claim is_best_for(topology, held, names, plan)

  prove every rival: Assignment {
    if is_safe(topology, rival) and keeps_all(topology, held, rival) {
      total_rank(topology, names, plan).is_at_most(total_rank(topology, names, rival))
    }
  } by {
    prove every name in names {
      rank_in(topology, plan, name).is_at_most(rank_in(topology, rival, name))
    } by {
      if cpu_of(rival, name) is some(id) {
        contested_fits_the_spare_room(topology, held, rival, name, id)
      }
    }

    total_is_monotone(topology, names, plan, rival)
  }
}

// A plan is the best if it's as good as the best for the contested vectors, and each of the others
// is where no safe plan could do better for it.
pub proof fn best_for_all(
  topology: Topology,
  held: Set<Text>,
  searched: Assignment,
  plan: Assignment,
) {
  require is_best_for(topology, held, contested(topology, held), searched)
  require is_as_good_for_each(topology, plan, searched), is_safe(topology, plan)
  require keeps_all(topology, held, plan)
  require every name, vector in topology.vectors {
    vector.rate > 0
      or must_stay(topology, held, name)
      or is_ideal(topology, held, name, rank_in(topology, plan, name))
  }

  claim is_best_for(topology, held, topology.vectors.keys(), plan)

  spec names = topology.vectors.keys()
  spec others = names.filter(name => not is_contested(topology, held, name))
  total_is_monotone(topology, contested(topology, held), plan, searched)
  total_of_contested_and_others(topology, held, plan)
  prove every rival: Assignment {
    if is_safe(topology, rival) and keeps_all(topology, held, rival) {
      total_rank(topology, names, plan).is_at_most(total_rank(topology, names, rival))
    }
  } by {
    prove every name in others {
      rank_in(topology, plan, name).is_at_most(rank_in(topology, rival, name))
    } by {
      if cpu_of(rival, name) is some(id) {
        contested_fits_the_spare_room(topology, held, rival, name, id)
      }
    }

    total_is_monotone(topology, others, plan, rival)
    total_of_contested_and_others(topology, held, rival)
  }
}

proof fn total_of_contested_and_others(topology: Topology, held: Set<Text>, plan: Assignment) {
  spec names = topology.vectors.keys()
  spec others = names.filter(name => not is_contested(topology, held, name))
  claim total_rank(topology, names, plan)
    == total_rank(topology, contested(topology, held), plan)
      .plus(total_rank(topology, others, plan))

  filter_sum(
    names,
    name => is_contested(topology, held, name),
    name => rank_in(topology, plan, name).unplaced,
  )
  filter_sum(
    names,
    name => is_contested(topology, held, name),
    name => rank_in(topology, plan, name).unplaced_rate,
  )
  filter_sum(
    names,
    name => is_contested(topology, held, name),
    name => rank_in(topology, plan, name).cost,
  )
  filter_sum(
    names,
    name => is_contested(topology, held, name),
    name => rank_in(topology, plan, name).moves,
  )
}

// A vector's rate if it's on this CPU now, and otherwise 0.
pub spec fn own_rate(topology: Topology, name: Str, id: CpuId) -> Int {
  if cpu_of(topology.vectors, name) == id { rate_of(topology, name) } else { 0 }
}

pub proof fn load_is_own_rates(topology: Topology, id: CpuId) {
  claim load_on(topology.vectors, id)
    == topology.vectors.keys().sum(name => own_rate(topology, name, id))
}

// A closed CPU is only assigned its own vectors, and not the one that's left out.
pub proof fn closed_cpu_sheds_load(topology: Topology, plan: Assignment, left: Str, id: CpuId) {
  require is_safe(topology, plan), is_left_on(topology, plan, left, id)

  spec names = topology.vectors.keys()
  claim load_of(topology, names, plan, id) + rate_of(topology, left)
    <= load_on(topology.vectors, id)

  sum_le(
    names,
    name => if cpu_of(plan, name) == id { rate_of(topology, name) } else { 0 },
    name => if name == left { 0 } else { own_rate(topology, name, id) },
  )
  if names.find_where(name => name == left) is some(at) {
    sum_differs_at(
      names,
      at,
      name => if name == left { 0 } else { own_rate(topology, name, id) },
      name => own_rate(topology, name, id),
    )
  }
}

// A quiet vector that leaves its CPU didn't fit beside all the settled and quiet ones there, which
// are part of that CPU's load.
pub proof fn quiet_only_leaves_if_crowded(topology: Topology, min_rate: Int, plan: Assignment) {
  require leaves_quiet_alone(topology, min_rate, plan)
  claim every name, vector in topology.vectors {
    if vector.cpu is some(id)
        and is_quiet_on(topology, min_rate, name, id)
        and cpu_of(plan, name) != id {
      topology.cpus[id].capacity
        < kept_load(topology, min_rate, topology.vectors, id)
        <= load_on(topology.vectors, id)
    }
  }
}
