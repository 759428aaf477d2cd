// The terms in which claims judge a plan: when it's safe, when it leaves quiet vectors alone, how
// it ranks, and when no *rival*, which is any other plan that keeps those rules, is better.
//
// Only claims use this module. It's worded in rates and distances, and not by Score or Placement,
// so that a mistake in those can't hide here.
part proofs/rival

import ../topology { CpuId, Topology, Vector, load_on }

// Where a plan puts each vector. Only the CPUs are read, and a vector that's missing is unplaced.
pub type Assignment = Map<Text, Vector>

pub spec fn cpu_of(plan: Assignment, name: Str) -> CpuId? { plan.get(name)?.cpu }

pub spec fn rate_of(topology: Topology, name: Str) -> Int {
  if topology.vectors.get(name) is some(vector) { vector.rate } else { 0 }
}

// --- Safety ---

// The load that a plan puts on a CPU, from just these vectors.
pub spec fn load_of(topology: Topology, names: [Text], plan: Assignment, id: CpuId) -> Int {
  claim result >= 0

  names.sum(name => if cpu_of(plan, name) == id { rate_of(topology, name) } else { 0 })
}

// Whether a plan brings a busy vector to this CPU from elsewhere.
pub spec fn arrives_on(topology: Topology, plan: Assignment, name: Str, id: CpuId) -> Bool {
  topology.vectors.get(name) is some(vector)
    and vector.rate > 0
    and vector.cpu != id
    and cpu_of(plan, name) == id
}

// Whether a plan leaves a busy vector unplaced, and so still firing on this CPU.
pub spec fn is_left_on(topology: Topology, plan: Assignment, name: Str, id: CpuId) -> Bool {
  topology.vectors.get(name) is some(vector)
    and vector.rate > 0
    and vector.cpu == id
    and cpu_of(plan, name) is none
}

pub spec fn is_closed_in(topology: Topology, plan: Assignment, id: CpuId) -> Bool {
  any name, _ in topology.vectors { is_left_on(topology, plan, name, id) }
}

// Whether a plan gives each vector a CPU that's usable for it, if any, overloads none, leaves the
// settled vectors alone, and brings no busy vector to a CPU that an unplaced one is still on.
pub spec fn is_safe(topology: Topology, plan: Assignment) -> Bool {
  (every name, vector in topology.vectors {
    if cpu_of(plan, name) is some(id) {
      topology.cpus.get(id) is some(cpu) and not cpu.is_housekeeping and vector.allows(id)
    }
  })
    and (every id, cpu in topology.cpus {
      load_of(topology, topology.vectors.keys(), plan, id) <= cpu.capacity
    })
    and (every name, vector in topology.vectors {
      if topology.is_settled(vector) { cpu_of(plan, name) == vector.cpu }
    })
    and (every name, _ in topology.vectors {
      if cpu_of(plan, name) is some(id) and arrives_on(topology, plan, name, id) {
        not is_closed_in(topology, plan, id)
      }
    })
}

// --- Leaving quiet vectors alone ---

// Whether a vector is quiet, and on this CPU now, which is usable for it.
pub spec fn is_quiet_on(topology: Topology, min_rate: Int, name: Str, id: CpuId) -> Bool {
  topology.vectors.get(name) is some(vector)
    and vector.rate < min_rate
    and vector.cpu == id
    and topology.is_usable_for(vector, id)
}

// The load of the settled and quiet vectors that are on a CPU now, and that a plan leaves there.
pub spec fn kept_load(topology: Topology, min_rate: Int, plan: Assignment, id: CpuId) -> Int {
  topology.vectors.keys().sum(name => kept_rate(topology, min_rate, plan, name, id))
}

pub spec fn kept_rate(
  topology: Topology,
  min_rate: Int,
  plan: Assignment,
  name: Str,
  id: CpuId,
) -> Int {
  vector = topology.vectors.get(name) else return 0
  comes_first = vector.rate < min_rate or topology.is_settled(vector)
  if comes_first and vector.cpu == id and cpu_of(plan, name) == id { vector.rate } else { 0 }
}

// Whether each quiet vector stays on its usable CPU, unless it doesn't fit there beside just the
// settled vectors and the quiet ones that do stay.
pub spec fn leaves_quiet_alone(topology: Topology, min_rate: Int, plan: Assignment) -> Bool {
  every name, vector in topology.vectors {
    if vector.cpu is some(id) and is_quiet_on(topology, min_rate, name, id) {
      cpu_of(plan, name) == id
        or kept_load(topology, min_rate, plan, id) + vector.rate > topology.cpus[id].capacity
    }
  }
}

// --- Ranks, and the best plan ---

// Lower is better, and an earlier field outweighs all the later ones.
pub spec data Rank { unplaced: Int = 0, unplaced_rate: Int = 0, cost: Int = 0, moves: Int = 0 }

pub spec fn Rank.is_at_most(self, other: Rank) -> Bool {
  if @unplaced != other.unplaced { return @unplaced < other.unplaced }
  if @unplaced_rate != other.unplaced_rate { return @unplaced_rate < other.unplaced_rate }
  if @cost != other.cost { return @cost < other.cost }
  @moves <= other.moves
}

pub spec fn Rank.plus(self, other: Rank) -> Rank {
  Rank {
    unplaced: @unplaced + other.unplaced,
    unplaced_rate: @unplaced_rate + other.unplaced_rate,
    cost: @cost + other.cost,
    moves: @moves + other.moves,
  }
}

// The rank of taking one vector to a CPU, or with none of leaving it out.
pub spec fn rank_at(topology: Topology, vector: Vector, to: CpuId?) -> Rank {
  if to is some(id) and topology.cpus.has(id) and topology.nodes.has(vector.home) {
    Rank { cost: vector.rate * topology.distance(vector.home, id), moves: Int(vector.cpu != id) }
  } else {
    Rank { unplaced: 1, unplaced_rate: vector.rate }
  }
}

pub spec fn rank_in(topology: Topology, plan: Assignment, name: Str) -> Rank {
  vector = topology.vectors.get(name) else return Rank {}
  rank_at(topology, vector, cpu_of(plan, name))
}

pub spec fn total_rank(topology: Topology, names: [Text], plan: Assignment) -> Rank {
  Rank {
    unplaced: names.sum(name => rank_in(topology, plan, name).unplaced),
    unplaced_rate: names.sum(name => rank_in(topology, plan, name).unplaced_rate),
    cost: names.sum(name => rank_in(topology, plan, name).cost),
    moves: names.sum(name => rank_in(topology, plan, name).moves),
  }
}

pub spec fn is_as_good_for_each(topology: Topology, a: Assignment, b: Assignment) -> Bool {
  every name, _ in topology.vectors {
    rank_in(topology, a, name).is_at_most(rank_in(topology, b, name))
  }
}

// Whether no safe plan that leaves quiet vectors alone does better.
pub spec fn is_best_plan(topology: Topology, min_rate: Int, plan: Assignment) -> Bool {
  names = topology.vectors.keys()
  every rival: Assignment {
    if is_safe(topology, rival) and leaves_quiet_alone(topology, min_rate, rival) {
      total_rank(topology, names, plan).is_at_most(total_rank(topology, names, rival))
    }
  }
}

// --- The same for a search, which has to keep the held vectors ---

// Whether a plan leaves each of these vectors on the CPU that it's on now.
pub spec fn keeps_all(topology: Topology, held: Set<Text>, plan: Assignment) -> Bool {
  every name, vector in topology.vectors {
    if held.has(name) { cpu_of(plan, name) == vector.cpu }
  }
}

// Whether no safe plan that keeps the held vectors does better for `names`, taken together.
pub spec fn is_best_for(
  topology: Topology,
  held: Set<Text>,
  names: [Text],
  plan: Assignment,
) -> Bool {
  every rival: Assignment {
    if is_safe(topology, rival) and keeps_all(topology, held, rival) {
      total_rank(topology, names, plan).is_at_most(total_rank(topology, names, rival))
    }
  }
}

pub spec fn must_stay(topology: Topology, held: Set<Text>, name: Str) -> Bool {
  topology.vectors.get(name) is some(vector) and (topology.is_settled(vector) or held.has(name))
}

// Whether a search has any choice to make for a vector. An idle one takes no room, so it's in
// nobody's way.
pub spec fn is_contested(topology: Topology, held: Set<Text>, name: Str) -> Bool {
  rate_of(topology, name) > 0 and not must_stay(topology, held, name)
}

pub spec fn contested(topology: Topology, held: Set<Text>) -> [Text] {
  topology.vectors.keys().filter(name => is_contested(topology, held, name))
}

// The capacity that a CPU has beside the vectors that must stay there.
pub spec fn spare_room(topology: Topology, held: Set<Text>, id: CpuId) -> Int {
  cpu = topology.cpus.get(id) else return 0
  cpu.capacity - topology.vectors.keys().sum(name => staying_rate(topology, held, name, id))
}

pub spec fn staying_rate(topology: Topology, held: Set<Text>, name: Str, id: CpuId) -> Int {
  if must_stay(topology, held, name) { own_rate(topology, name, id) } else { 0 }
}

// Whether a vector would do no better than `rank` even if only those that must stay were in its
// way.
pub spec fn is_ideal(topology: Topology, held: Set<Text>, name: Str, rank: Rank) -> Bool {
  vector = topology.vectors.get(name) else return false
  rank.is_at_most(rank_at(topology, vector, none)) and every id: CpuId {
    if topology.is_usable_for(vector, id) and vector.rate <= spare_room(topology, held, id) {
      rank.is_at_most(rank_at(topology, vector, id))
    }
  }
}
