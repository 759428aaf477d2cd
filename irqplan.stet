// The library's entry point: plans where a topology's vectors should go.
//
// Its promises are the claims on `make_plan`, and `effort_never_unplaces_more`. The terms that they
// use are defined below them, or in src/rival.stet. Their lemmas are in src/proofs/irqplan.stet.
pub module

must be proved

part src/proofs/irqplan

import ./src/finished { Found }
import ./src/greedy
import ./src/holding { holds_only_quiet }
import ./src/placement { Placement, closed_as_in_plan, load_by_names, placement_is_safe }
import ./src/planner
import ./src/rival {
  closed_cpu_sheds_load, cpu_of, is_best_plan, is_closed_in, is_left_on, is_quiet_on, is_safe,
  kept_load, leaves_quiet_alone, load_is_own_rates, own_rate, quiet_only_leaves_if_crowded, rate_of,
}
import ./topology { CpuId, Rate, Topology, Vector, load_on }

pub data Plan {
  // Each of the topology's vectors, with its new CPU, or none if it's unplaced.
  vectors: Map<Text, Vector>,
  // The new CPU of each vector that has to be moved.
  moves: Map<Text, CpuId>,
  unplaced: Map<Text, Reason>,
  // Whether the search showed that no plan is better. If not, this is the best that it found.
  is_optimal: Bool,
}

// Why a vector is unplaced. Only the CPUs that are usable for it count in these, and one that a
// busy unplaced vector is still on has no room.
pub type Reason =
  | no_usable_cpu
  | too_large(largest_capacity: Rate)
  | no_room(most_room: Rate)
  // A fixed vector always has one of these two.
  | fixed_on_housekeeping
  | fixed_overload

// The limit on each stage of the search, in millions of steps. With 0, the plan is a greedy one.
pub type Effort = u32
pub const default_effort: Effort = 100

// Returns the best plan that it finds, as Score ranks them. The same arguments always give the same
// plan. A vector whose rate is below `min_rate` is *quiet*. It's left where it is, unless that CPU
// isn't usable for it, or can't hold it beside its settled vectors and its other quiet ones.
pub fn make_plan(topology: Topology, effort: Effort = default_effort, min_rate: Rate = 0) -> Plan {
  // --- What the plan lists ---

  // Each vector ends up, with its own rate, on exactly one CPU or in the unplaced list.
  claim every name, vector in topology.vectors {
    result.vectors.get(name) is some(planned)
      and planned.rate == vector.rate
      and planned.home == vector.home
      and identical(planned.limit, vector.limit)
      and (planned.cpu is none) == result.unplaced.has(name)
  }

  claim every name, _ in result.vectors { topology.vectors.has(name) }
  claim every name, _ in result.unplaced { topology.vectors.has(name) }

  // The moves are exactly the changes.
  claim every name, vector in topology.vectors {
    spec planned = result.vectors[name].cpu
    result.moves.get(name) == if planned == vector.cpu { none } else { planned }
  }

  claim every name, _ in result.moves { topology.vectors.has(name) }

  // The reason that's given for an unplaced vector is true.
  claim every name, reason in result.unplaced {
    is_true(reason, topology, result.vectors, topology.vectors[name])
  }

  // --- Loads ---

  // No CPU is assigned more load than its capacity.
  claim every id, cpu in topology.cpus { load_on(result.vectors, id) <= cpu.capacity }

  // A CPU that a busy unplaced vector is still on takes no new busy vector.
  claim every name, to in result.moves {
    every left, _ in result.unplaced {
      topology.vectors[name].rate == 0
        or topology.vectors[left].rate == 0
        or topology.vectors[left].cpu != to
    }
  }

  // Once the moves are made, each CPU is within its capacity or no busier than it was.
  claim every id, cpu in topology.cpus {
    load_after(topology, result.moves, id) <= max(cpu.capacity, load_on(topology.vectors, id))
  }

  // --- Where vectors may go ---

  // A vector only goes to a CPU that exists and isn't kept for housekeeping.
  claim every _, vector in result.vectors {
    if vector.cpu is some(id) {
      topology.cpus.get(id) is some(cpu) and not cpu.is_housekeeping
    }
  }

  // No vector is assigned to a CPU outside its list.
  claim every name, vector in topology.vectors {
    if vector.limit is some(:only(list)) and result.vectors[name].cpu is some(id) { list.has(id) }
  }

  // A fixed vector is never moved.
  claim every name, _ in result.moves { not topology.vectors[name].is_fixed() }

  // An idle vector on a usable CPU is never moved, and any other goes to a nearest usable one.
  claim every name, vector in topology.vectors {
    if vector.rate == 0 {
      stays_or_goes_nearest(topology, vector, result.vectors[name].cpu)
    }
  }

  // --- Which vectors stay ---

  // Fixed vectors that fit their usable CPU together are never unplaced.
  claim every name, vector in topology.vectors {
    if vector.is_fixed()
        and vector.cpu is some(id)
        and topology.is_usable(id)
        and topology.fixed_load(id) <= topology.cpus[id].capacity {
      not result.unplaced.has(name)
    }
  }

  // A vector that's already within capacity on a CPU at its home node is never moved.
  claim every name, vector in topology.vectors {
    if topology.is_settled(vector) { result.vectors[name].cpu == vector.cpu }
  }

  // In particular, a CPU that isn't overloaded keeps every vector that's at home on it, and may be.
  claim every name, vector in topology.vectors {
    if vector.cpu is some(id)
        and topology.cpus.get(id) is some(cpu)
        and cpu.node == vector.home
        and vector.allows(id)
        and not cpu.is_housekeeping
        and load_on(topology.vectors, id) <= cpu.capacity {
      result.vectors[name].cpu == id
    }
  }

  // And `only` never unsettles another vector: home vectors that fit beside the fixed ones stay,
  // whatever lists the others have.
  claim every name, vector in topology.vectors {
    if vector.cpu is some(id)
        and topology.is_usable_for(vector, id)
        and topology.cpus[id].node == vector.home
        and load_before_lists(topology, id) <= topology.cpus[id].capacity {
      result.vectors[name].cpu == id
    }
  }

  // A quiet vector only leaves a usable CPU that it doesn't fit beside the settled vectors and the
  // quiet ones that stay.
  claim leaves_quiet_alone(topology, min_rate, result.vectors)

  // In particular, a CPU keeps all its quiet vectors if they fit beside its settled ones, whatever
  // its other vectors need.
  claim every name, vector in topology.vectors {
    if vector.cpu is some(id)
        and is_quiet_on(topology, min_rate, name, id)
        and kept_load(topology, min_rate, topology.vectors, id) <= topology.cpus[id].capacity {
      result.vectors[name].cpu == id
    }
  }

  // No quiet vector is moved just to bring it nearer home: its CPU was unusable or overloaded.
  claim every name, _ in result.moves {
    spec vector = topology.vectors[name]
    if vector.rate < min_rate and vector.cpu is some(id) and topology.is_usable_for(vector, id) {
      load_on(topology.vectors, id) > topology.cpus[id].capacity
    }
  }

  // --- How good the plan is ---

  // A vector on a CPU that's usable for it, and within its capacity now, is never unplaced.
  claim every name, vector in topology.vectors {
    if vector.cpu is some(id)
        and topology.cpus.get(id) is some(cpu)
        and not cpu.is_housekeeping
        and vector.allows(id)
        and load_on(topology.vectors, id) <= cpu.capacity {
      not result.unplaced.has(name)
    }
  }

  // No vector is left out, left far from home or moved without need.
  claim every name, _ in topology.vectors {
    is_sensibly_placed(topology, min_rate, result.vectors, name)
  }

  // If it says that no plan is better, none is.
  claim if result.is_optimal { is_best_plan(topology, min_rate, result.vectors) }

  // The plan keeps the rules that its rivals have to, so those don't rule out every plan.
  claim is_safe(topology, result.vectors)

  // --- The search ---

  // Planning never goes round in circles.
  claim terminates

  // The last two promise nothing by themselves. They're there to prove
  // `effort_never_unplaces_more`, below, by comparing every plan with the planner's quickest. The
  // second only says something if that call returns and doesn't panic, so the first says that at
  // effort 0 it did (`returns _`).
  claim effort != 0 or planner.search_or_repair(topology, min_rate, 0) returns _
  claim if planner.search_or_repair(topology, min_rate, 0) returns quickest {
    result.unplaced.size <= quickest.placement.unplaced()
      and (effort != 0 or result.unplaced.size == quickest.placement.unplaced())
  }

  Found { placement, is_best } = planner.plan_with_fallback(topology, min_rate, effort * 1_000_000)
  proof placement_is_safe(placement)
  prove every name, _ in topology.vectors {
    is_sensibly_placed(topology, min_rate, placement.vectors, name)
  } by {
    well_placed_is_sensible(placement, min_rate, name)
  }

  prove every name, vector in topology.vectors {
    if vector.rate == 0 {
      stays_or_goes_nearest(topology, vector, placement.vectors[name].cpu)
    }
  } by {
    well_placed_idle_stays_or_goes_nearest(placement, name)
  }

  moves = list_moves(placement)
  prove every id, cpu in topology.cpus {
    load_after(topology, moves, id) <= max(cpu.capacity, load_on(topology.vectors, id))
  } by {
    safe_plan_harms_no_cpu(topology, placement.vectors, moves, id)
  }

  prove every name, vector in topology.vectors {
    if vector.cpu is some(id)
        and topology.is_usable_for(vector, id)
        and placement.vectors[name].cpu is none {
      is_left_on(topology, placement.vectors, name, id)
        and load_on(topology.vectors, id) > topology.cpus[id].capacity
    }
  } by {
    unplaced_was_overloaded(placement, name)
  }

  proof quiet_only_leaves_if_crowded(topology, min_rate, placement.vectors)
  proof lists_only_lower_home_loads(topology)
  unplaced = list_unplaced(placement)
  proof no_move_is_to_a_closed_cpu(placement, moves, unplaced)
  Plan { vectors: placement.vectors, moves, unplaced, is_optimal: is_best }
}

// No effort leaves more vectors unplaced than none does.
pub proof fn effort_never_unplaces_more(topology: Topology, effort: Effort, min_rate: Rate) {
  claim if make_plan(topology, effort, min_rate) returns plan
      and make_plan(topology, 0, min_rate) returns quickest {
    plan.unplaced.size <= quickest.unplaced.size
  }
}

// --- The terms that the claims use ---

// The load of a CPU's fixed vectors and those that are at home on it, in their lists or not.
spec fn load_before_lists(topology: Topology, id: CpuId) -> Int {
  cpu = topology.cpus.get(id) else return 0
  topology.vectors.values()
    .filter(
      vector => vector.cpu == id and (vector.home == cpu.node or vector.limit is some(:fixed))
    )
    .sum(vector => vector.rate)
}

// What a CPU really carries once these moves are made. Every other vector goes on firing where it
// is, whether or not the plan placed it.
spec fn load_after(topology: Topology, moves: Map<Text, CpuId>, id: CpuId) -> Int {
  topology.vectors.keys().sum(name => rate_after(topology, moves, name, id))
}

spec fn rate_after(topology: Topology, moves: Map<Text, CpuId>, name: Str, id: CpuId) -> Int {
  vector = topology.vectors.get(name) else return 0
  if (moves.get(name) else vector.cpu) == id { vector.rate } else { 0 }
}

// Compares a vector's place in a plan with each CPU that still has room for it. A closed CPU only
// has room for its own vectors and idle ones. This is worded in distances, and not by Score, so
// that a mistake in the ranking can't hide here.
spec fn is_sensibly_placed(
  topology: Topology,
  min_rate: Int,
  planned: Map<Text, Vector>,
  name: Str,
) -> Bool {
  opaque

  vector = topology.vectors.get(name) else return false
  every id, cpu in topology.cpus {
    if not cpu.is_housekeeping
        and vector.allows(id)
        and load_on(planned, id) + vector.rate <= cpu.capacity
        and (vector.rate == 0 or vector.cpu == id or not is_closed_in(topology, planned, id)) {
      // The vector isn't unplaced.
      planned.get(name)?.cpu is some(chosen)
        and topology.cpus.has(chosen)
        // That CPU is no nearer, unless the vector is idle, is quiet and stays, or has to stay.
        and (vector.rate == 0
          or (vector.rate < min_rate and vector.cpu == chosen)
          or topology.is_settled(vector)
          or topology.distance(vector.home, chosen) <= topology.distance(vector.home, id))
        // If the vector was moved from that CPU, it's now nearer.
        and (vector.cpu != id
          or chosen == id
          or topology.distance(vector.home, chosen) < topology.distance(vector.home, id))
    }
  }
}

// Whether `to` is the vector's own CPU if that's usable for it, and otherwise is as near as every
// CPU that is, however full.
spec fn stays_or_goes_nearest(topology: Topology, vector: Vector, to: CpuId?) -> Bool {
  opaque

  if vector.cpu is some(id) and topology.is_usable_for(vector, id) { return to == id }
  every id, cpu in topology.cpus {
    if not cpu.is_housekeeping and vector.allows(id) {
      to is some(chosen)
        and topology.is_usable_for(vector, chosen)
        and topology.distance(vector.home, chosen) <= topology.distance(vector.home, id)
    }
  }
}

// Whether a reason, and the number in it, is right for this vector.
spec fn is_true(
  reason: Reason,
  topology: Topology,
  vectors: Map<Text, Vector>,
  vector: Vector,
) -> Bool {
  vector.is_fixed() == (reason is :fixed_on_housekeeping | :fixed_overload) and match reason {
    :fixed_on_housekeeping =>
      vector.cpu is some(id) and topology.cpus.get(id) is some(cpu) and cpu.is_housekeeping
    :fixed_overload => vector.cpu is some(id)
      and topology.is_usable(id)
      and topology.fixed_load(id) > topology.cpus[id].capacity
    :no_usable_cpu => every id, _ in topology.cpus { not topology.is_usable_for(vector, id) }
    :too_large(largest) => vector.rate > largest
      and (every id, cpu in topology.cpus {
        not topology.is_usable_for(vector, id) or cpu.capacity <= largest
      })
      and (any id, cpu in topology.cpus {
        topology.is_usable_for(vector, id) and cpu.capacity == largest
      })
    :no_room(most) => (any id, cpu in topology.cpus {
      topology.is_usable_for(vector, id) and vector.rate <= cpu.capacity
    })
      and (every id, _ in topology.cpus {
        not topology.is_usable_for(vector, id) or room_left(topology, vectors, id) <= most
      })
      and (any id, _ in topology.cpus {
        topology.is_usable_for(vector, id) and room_left(topology, vectors, id) == most
      })
  }
}

// A CPU that a busy unplaced vector is still on counts as having none.
spec fn room_left(topology: Topology, vectors: Map<Text, Vector>, id: CpuId) -> Int {
  cpu = topology.cpus.get(id) else return 0
  if is_closed_in(topology, vectors, id) { 0 } else { cpu.capacity - load_on(vectors, id) }
}

// --- From a placement to a plan ---

fn list_moves(placement: Placement) -> Map<Text, CpuId> {
  claim every name, _ in result { placement.vectors.has(name) }
  claim every name, planned in placement.vectors {
    result.get(name)
      == if planned.cpu == placement.topology.vectors[name].cpu { none } else { planned.cpu }
  }

  var moves = Map<Text, CpuId>()
  for name, planned in placement.vectors {
    if planned.cpu is some(id) and placement.topology.vectors[name].cpu != id { moves[name] = id }
  }

  moves
}

fn list_unplaced(placement: Placement) -> Map<Text, Reason> {
  require not placement.is_draft()
  claim every name, _ in result { placement.vectors.has(name) }
  claim every name, planned in placement.vectors { result.has(name) == (planned.cpu is none) }
  claim result.size == placement.unplaced()
  claim every name, reason in result {
    is_true(reason, placement.topology, placement.vectors, placement.topology.vectors[name])
  }

  var unplaced = Map<Text, Reason>()
  for name, planned in placement.vectors {
    if planned.cpu is none {
      unplaced[name] = reason_for(placement, placement.topology.vectors[name])
    }
  }

  unplaced
}

fn reason_for(placement: Placement, vector: Vector) -> Reason {
  require not placement.is_draft()
  proved require not placement.topology.is_settled(vector)
  proved require not vector.is_fixed()
    or (vector.cpu is some(id) and placement.topology.cpus.has(id))
  claim is_true(result, placement.topology, placement.vectors, vector)

  if vector.is_fixed() and vector.cpu is some(id) {
    return if placement.room.has(id) { :fixed_overload } else { :fixed_on_housekeeping }
  }

  cpus = placement.topology.cpus
  usable = placement.room.keys().filter(id => vector.allows(id))
  largest = usable.max_by(id => cpus[id].capacity) else return :no_usable_cpu
  if vector.rate > cpus[largest].capacity { return :too_large(cpus[largest].capacity) }
  roomiest = usable.max_by(id => placement.open_room(id)) else panic("a CPU is usable")
  most = placement.open_room(roomiest)

  // The most room that's left is some usable CPU's, and no other has more.
  proof closed_as_in_plan(placement)
  prove every id, _ in placement.room {
    room_left(placement.topology, placement.vectors, id) == placement.open_room(id)
  }

  prove every id, _ in placement.room { not vector.allows(id) or placement.open_room(id) <= most }
  prove every id, cpu in cpus {
    cpu.is_housekeeping
      or not vector.allows(id)
      or placement.room.has(id) and room_left(placement.topology, placement.vectors, id) <= most
  }

  prove placement.room.has(roomiest)
    and vector.allows(roomiest)
    and room_left(placement.topology, placement.vectors, roomiest) == most
  :no_room(most)
}
