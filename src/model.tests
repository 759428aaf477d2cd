// Compares the planner with a model that tries every assignment. The model is written from the
// spec and NOTES.md, and calls nothing of the planner's.
import random
import ./plan { Plan, make_plan }
import ./topology { Cpu, Topology, Vector }

// CPUs and vectors are numbered by their positions.
data World { distances: List<List<u32>>, cpus: List<Cpu>, vectors: List<Vector> }

// The numbers are small, so that ties and exact fits are common. The matrix may be any at all.
fn random_world(seed: u64, max_cpus: Int, max_vectors: Int) -> World {
  var rng = random.new(seed)
  node_count = 1 + rng.below(3)
  cpu_count = 1 + rng.below(max_cpus)
  World {
    distances: List.filled_by(node_count, _ => List.filled_by(node_count, _ => u32(rng.below(4)))),
    cpus: List.filled_by(cpu_count, _ => Cpu {
      node: rng.below(node_count),
      capacity: rng.below(14),
      is_housekeeping: rng.below(5) == 0,
    }),
    vectors: List.filled_by(1 + rng.below(max_vectors), _ => Vector {
      rate: rng.below(9),
      home: rng.below(node_count),
      cpu: if rng.below(8) == 0 { none } else { rng.below(cpu_count) },
    }),
  }
}

fn World.to_topology(self) -> Topology {
  var topology =
    Topology.new(Map.of_pairs(List.filled_by(@distances.size, id => (id, @distances[id]))))
  for id, cpu in @cpus { topology.add_cpu(id, cpu) }
  for at, vector in @vectors { topology.add_vector("{at}", vector) }
  topology
}

fn World.is_allowed(self, assignment: [Int?]) -> Bool {
  for id, cpu in @cpus {
    var load = 0, home_load = 0, has_lost_home_vector = false
    for at, vector in @vectors {
      if assignment[at] == id {
        if cpu.is_housekeeping { return false }
        load += vector.rate
      }

      if vector.cpu == id and vector.home == cpu.node {
        home_load += vector.rate
        if assignment[at] != id { has_lost_home_vector = true }
      }
    }

    if load > cpu.capacity { return false }
    if has_lost_home_vector and home_load <= cpu.capacity and not cpu.is_housekeeping {
      return false
    }
  }

  for at, vector in @vectors {
    if vector.rate == 0 and not @is_allowed_for_idle(vector, assignment[at]) { return false }
  }

  true
}

// An idle vector stays on a usable CPU, and otherwise goes to a nearest one, if there is any.
fn World.is_allowed_for_idle(self, vector: Vector, to: Int?) -> Bool {
  if vector.cpu is some(id) and not @cpus[id].is_housekeeping { return to == id }
  row = @distances[vector.home]
  least = @cpus.filter(cpu => not cpu.is_housekeeping).map(cpu => row[cpu.node]).min()
  to.map(id => row[@cpus[id].node]) == least
}

fn World.rank(self, assignment: [Int?]) -> (Int, Int, Int, Int) {
  var unplaced = 0, unplaced_rate = 0, cost = 0, moves = 0
  for at, vector in @vectors {
    if assignment[at] is some(id) {
      cost += vector.rate * @distances[vector.home][@cpus[id].node]
      if vector.cpu != id { moves += 1 }
    } else {
      unplaced += 1
      unplaced_rate += vector.rate
    }
  }

  (unplaced, unplaced_rate, cost, moves)
}

// Each number, written in base (CPUs + 1), is one assignment.
fn World.best_rank(self) -> (Int, Int, Int, Int) {
  base = @cpus.size + 1
  var best = (Int.max_value(), 0, 0, 0), assignment = List<Int?>.filled(@vectors.size, none)
  for number in 0..base.pow(@vectors.size) {
    var digits = number
    for edit cpu in assignment {
      cpu = if digits % base == 0 { none } else { digits % base - 1 }
      digits /= base
    }

    if @is_allowed(assignment) and @rank(assignment) < best { best = @rank(assignment) }
  }

  best
}

fn World.assignment(self, plan: Plan) -> List<Int?> {
  List.filled_by(@vectors.size, at => plan.vectors["{at}"].cpu)
}

test "a small server gets the best plan that the rules allow" (seed: u64) {
  world = random_world(seed, 4, 6)
  plan = make_plan(world.to_topology())
  expect world.is_allowed(world.assignment(plan))
  expect world.rank(world.assignment(plan)) == world.best_rank() and plan.is_optimal
}

test "with no effort, a plan is only called optimal if it is" (seed: u64) {
  world = random_world(seed, 4, 6)
  plan = make_plan(world.to_topology(), 0)
  expect world.is_allowed(world.assignment(plan))
  expect not plan.is_optimal or world.rank(world.assignment(plan)) == world.best_rank()
}

test "an idle vector stays put or goes to a nearest CPU, at any effort" (seed: u64) {
  var world = random_world(seed, 8, 10)

  // Add one from each home node, on each CPU and on none.
  for home in 0..world.distances.size {
    world.vectors.push(Vector { rate: 0, home })
    for cpu in 0..world.cpus.size { world.vectors.push(Vector { rate: 0, home, cpu }) }
  }

  expect world.is_allowed(world.assignment(make_plan(world.to_topology(), each(0, 1))))
}

test "planning again after a plan is applied never makes things worse" {
  set_time_limit(120s)
  var world = random_world(u64(each(0..12)), 30, 60)
  applied = world.assignment(make_plan(world.to_topology(), 1))
  expect world.is_allowed(applied)
  for at, cpu in applied { world.vectors[at].cpu = cpu }

  again = world.assignment(make_plan(world.to_topology(), 0))
  expect world.is_allowed(again) and world.rank(again) <= world.rank(applied)
}
