// Compares the planner with the model in world.tests.
import random
import ../irqplan { default_effort, make_plan }
import ./world { Rank, World, random_numbers, random_world }
import ../topology { Cpu, Vector }

test "a small server gets the best plan that the rules allow" (seed: u64) {
  world = random_world(seed, 4, 6, has_limits: each(false, true))
  plan = make_plan(world.to_topology())
  expect world.is_allowed(world.assignment(plan))
  expect world.rank(world.assignment(plan)) == world.best_rank() and plan.is_optimal
}

test "with no effort, a plan is only called optimal if it is" (seed: u64) {
  world = random_world(seed, 4, 6, has_limits: each(false, true))
  plan = make_plan(world.to_topology(), 0)
  expect world.is_allowed(world.assignment(plan))
  expect not plan.is_optimal or world.rank(world.assignment(plan)) == world.best_rank()
}

test "following a plan harms no CPU, at any effort" (seed: u64) {
  world = random_world(seed, 20, 50, has_limits: each(false, true))
  expect not world.is_harmed_by(world.assignment(make_plan(world.to_topology(), each(0, 1))))
}

test "with quiet vectors, a plan keeps the rules, and is only called optimal if it is" (seed: u64) {
  world = random_world(seed, 4, 6, has_limits: each(false, true)).with_min_rate(seed)
  plan = make_plan(world.to_topology(), 0, world.min_rate)
  expect world.is_allowed(world.assignment(plan))
  expect not plan.is_optimal or world.rank(world.assignment(plan)) == world.best_rank()
}

// Expects the plan that's preferred to all the others, and that it's called optimal just if it is.
fn expect_preferred_plan(world: World) {
  plan = make_plan(world.to_topology(), default_effort, world.min_rate)
  planned = world.assignment(plan)
  allowed = world.allowed_assignments()
  expect allowed.has(planned)
  expect allowed.map(other => world.preference(other)).min() == world.preference(planned)
  expect plan.is_optimal == allowed.all(other => world.rank(planned) <= world.rank(other))
}

test "a small server gets the best plan that leaves its quiet vectors alone" (seed: u64) {
  expect_preferred_plan(random_world(seed, 4, 6, has_limits: each(false, true)).with_min_rate(seed))
}

test "a small server whose CPUs are crowded with quiet vectors gets the best choice" (seed: u64) {
  var world = random_world(seed, 3, 3, has_limits: each(false, true)), rng = random.new(seed)
  world.min_rate = 8
  world.cpus.push(Cpu { node: 0, capacity: 9 })
  world.cpu_numbers.push(100)
  for _ in 0..3 {
    home = rng.below(world.distances.size)
    world.vectors.push(Vector { rate: 2 + rng.below(6), home, cpu: world.cpus.size - 1 })
  }

  expect_preferred_plan(world)
}

test "leaving quiet vectors alone harms no CPU and wastes no room, at any effort" (seed: u64) {
  world = random_world(seed, 16, 40, has_limits: each(false, true)).with_min_rate(seed)
  planned = world.assignment(make_plan(world.to_topology(), each(0, 1), world.min_rate))
  expect world.is_allowed(planned)
  expect not world.is_harmed_by(planned) and not world.wastes_room(planned)
}

test "an idle vector stays put or goes to a nearest CPU, at any effort" (seed: u64) {
  var world = random_world(seed, 8, 10)

  // Add one from each home node, on each CPU and on none.
  for home in 0..world.distances.size {
    world.vectors.push(Vector { rate: 0, home })
    for cpu in 0..world.cpus.size { world.vectors.push(Vector { rate: 0, home, cpu }) }
  }

  if each(false, true) { world = world.with_limits(seed) }
  expect world.is_allowed(world.assignment(make_plan(world.to_topology(), each(0, 1))))
}

test "planning again after a plan is applied never makes things worse" {
  set_time_limit(120s)
  var world = random_world(u64(each(0..12)), 30, 60)
  applied = world.assignment(make_plan(world.to_topology(), 1))
  expect world.is_allowed(applied)
  for at, cpu in applied { world.vectors[at].cpu = cpu }

  again = world.assignment(make_plan(world.to_topology(), 0))
  expect world.is_allowed(again) and world.rank(again) <= world.rank(applied)
}

// A world whose vectors are scattered over usable CPUs that have room. Any that fit nowhere have no
// CPU.
fn scattered_world(seed: u64, has_limits: Bool) -> World {
  var world = random_world(seed, 20, 40, has_limits), rng = random.new(seed)
  var room: List<Int> = world.cpus.map(cpu => cpu.capacity)
  for at in 0..world.vectors.size {
    rate = world.vectors[at].rate
    cpu = rng.choice(world.usable_cpus(at).filter(id => rate <= room[id]))
    world.vectors[at].cpu = cpu
    if cpu is some(id) { room[id] -= rate } else { world.fixed.swap_remove(at) }
  }

  world
}

test "a plan is never worse than a current placement that overloads no CPU" (seed: u64) {
  world = scattered_world(seed, has_limits: each(false, true))
  current: List<Int?> = world.vectors.map(vector => vector.cpu)
  planned = world.assignment(make_plan(world.to_topology(), each(0, 1)))
  expect world.is_allowed(planned) and world.rank(planned) <= world.rank(current)
}

// The best rank that one move gives, of those that leave every vector placed within the rules.
fn best_rank_after_one_move(world: World) -> Rank? {
  var ranks = List<Rank>()
  for at in 0..world.vectors.size {
    for id in world.usable_cpus(at) {
      var moved: List<Int?> = world.vectors.map(vector => vector.cpu)
      moved[at] = id
      if not moved.has(none) and world.is_allowed(moved) { ranks.push(world.rank(moved)) }
    }
  }

  ranks.min()
}

// On servers this small, any effort would make up for a poor start, so this is tried with none too.
test "a plan never ranks below a single move that places every vector" {
  set_time_limit(120s)
  (has_limits, has_quiet) = (each(false, true), each(false, true))
  var compared = 0
  for seed in u64(0)..600 {
    var world = scattered_world(seed, has_limits), rng = random.new(seed)
    if has_quiet { world = world.with_min_rate(seed) }

    // Those that fit nowhere are made idle, and then one vector strays, to any CPU or none.
    for at, edit vector in world.vectors {
      if vector.cpu is not none { continue }
      (vector.rate, vector.cpu) = (0, world.cpus.find_where(cpu => not cpu.is_housekeeping))
      _ = world.lists.swap_remove(at)
    }

    stray = rng.below(world.vectors.size)
    cpu = rng.below(world.cpus.size + 1)
    world.vectors[stray].cpu = if cpu < world.cpus.size { cpu } else { none }
    world.fixed.swap_remove(stray)
    best = best_rank_after_one_move(world) else continue
    compared += 1
    for effort in [u32(0), if seed % 20 == 0 { default_effort } else { 1 }] {
      planned = world.assignment(make_plan(world.to_topology(), effort, world.min_rate))
      expect world.is_allowed(planned) and world.rank(planned) <= best
    }
  }

  expect compared >= 400
}

// The best rank so far for each list of rooms that the CPUs can be left with.
type Ranks = Map<List<Int>, Rank>

// Finds the best rank for more vectors than could be tried in every assignment. It takes the
// vectors of one CPU at a time.
fn best_rank_by_rooms(world: World) -> Rank {
  var ranks = Ranks()
  ranks[world.cpus.map(cpu => cpu.capacity)] = (0, 0, 0, 0)
  for id, cpu in world.cpus {
    // Either the busy ones are placed, or the CPU has taken no other vector's load and never will.
    var closed = ranks.filter((rooms, _) => rooms[id] == cpu.capacity)
    for at, vector in world.vectors {
      if vector.cpu != id { continue }
      ranks = with_vector(world, ranks, at, may_be_unplaced: vector.rate == 0)
      closed = with_vector(world, closed, at, may_be_unplaced: true)
    }

    for rooms, rank in closed {
      var left = copy rooms
      left[id] = 0
      keep_best(edit ranks, left, rank)
    }
  }

  for at, vector in world.vectors {
    if vector.cpu is none { ranks = with_vector(world, ranks, at, may_be_unplaced: true) }
  }

  ranks.values().min() else panic("the settled vectors fit")
}

fn with_vector(world: World, ranks: Ranks, at: Int, may_be_unplaced: Bool) -> Ranks {
  vector = world.vectors[at]
  is_settled = world.is_settled(at)
  usable = world.usable_cpus(at)
  var next = Ranks()
  for rooms, (unplaced, unplaced_rate, cost, moves) in ranks {
    if may_be_unplaced and not is_settled {
      keep_best(edit next, rooms, (unplaced + 1, unplaced_rate + vector.rate, cost, moves))
    }

    for id in usable {
      is_move = vector.cpu != id
      if rooms[id] < vector.rate or (is_settled and is_move) { continue }
      var left = copy rooms
      left[id] -= vector.rate
      added = vector.rate * world.distances[vector.home][world.cpus[id].node]
      keep_best(edit next, left, (unplaced, unplaced_rate, cost + added, moves + Int(is_move)))
    }
  }

  next
}

fn keep_best(edit ranks: Ranks, rooms: List<Int>, rank: Rank) {
  edit best = ranks.get_or_insert(rooms, rank)
  if rank < best { best = rank }
}

test "the two models agree" (seed: u64) {
  world = random_world(seed, 3, 5, has_limits: each(false, true))
  expect best_rank_by_rooms(world) == world.best_rank()
}

// How many plans were called optimal, and how many really weren't. A test needs plenty of both.
data Tally { called_optimal: Int = 0, beaten: Int = 0 }

fn Tally.check(edit self, world: World, best: Rank) {
  for effort in [u32(0), 1] {
    plan = make_plan(world.to_topology(), effort)
    rank = world.rank(world.assignment(plan))
    expect world.is_allowed(world.assignment(plan))
    expect if plan.is_optimal { rank == best } else { rank >= best }
    @called_optimal += Int(plan.is_optimal)
    @beaten += Int(rank > best)
  }
}

test "a crowded server's plan is only called optimal if it is" {
  set_time_limit(120s)
  has_limits = each(false, true)
  var tally = Tally {}
  for seed in 0..120 {
    world = random_world(u64(seed), 5, 40, has_limits)
    if world.vectors.size > 6 { tally.check(world, best_rank_by_rooms(world)) }
  }

  expect tally.called_optimal >= 10 and tally.beaten >= 10
}

test "a crowded server leaves out the fewest vectors that it can" {
  set_time_limit(120s)
  has_limits = each(false, true)
  var overfull = 0
  for seed in 0..120 {
    world = random_world(u64(seed), 5, 40, has_limits)
    fewest = best_rank_by_rooms(world).0
    expect make_plan(world.to_topology(), 1).unplaced.size == fewest
    overfull += Int(fewest > 0)
  }

  expect overfull >= 60
}

// Joins small servers that can each place all their vectors. They're so far apart that no vector
// gains by crossing, so the best rank is the sum of theirs, which is returned too.
fn joined_world(seed: u64, count: Int) -> (World, Rank) {
  var rng = random.new(seed), parts = List<World>(), cost = 0, moves = 0
  while parts.size < count {
    part = random_world(u64(rng.below(1 << 40)), 3, 5)
    rank = best_rank_by_rooms(part)
    if rank.0 > 0 { continue }
    parts.push(part)
    (cost, moves) = (cost + rank.2, moves + rank.3)
  }

  node_count = parts.sum(part => part.distances.size)
  var distances = List<List<u32>>(), cpus = List<Cpu>(), vectors = List<Vector>()
  for part in parts {
    (first_node, first_cpu) = (distances.size, cpus.size)
    for near in part.distances {
      var row = List.filled(node_count, u32(1_000_000))
      for at, distance in near { row[first_node + at] = distance }
      distances.push(row)
    }

    for cpu in part.cpus { cpus.push(Cpu { ..cpu, node: first_node + cpu.node }) }
    for vector in part.vectors {
      cpu = vector.cpu.map(id => first_cpu + id)
      vectors.push(Vector { ..vector, home: first_node + vector.home, cpu })
    }
  }

  node_numbers = random_numbers(node_count, edit rng)
  cpu_numbers = random_numbers(cpus.size, edit rng)
  (World { distances, cpus, vectors, node_numbers, cpu_numbers }, (0, 0, cost, moves))
}

test "a large server's plan is only called optimal if it is" {
  set_time_limit(120s)
  var tally = Tally {}
  for count in 4..44 {
    (world, best) = joined_world(u64(count), count)
    tally.check(world, best)
  }

  expect tally.called_optimal >= 10 and tally.beaten >= 10
}

// A server whose CPUs are each about 90% full of a few vectors, mostly from other nodes, with some
// large vectors that are new or on a housekeeping CPU.
fn evenly_loaded_world(seed: u64) -> World {
  var world = random_world(seed, 1, 1), rng = random.new(seed)
  node_count = world.distances.size
  world.cpus = [Cpu { node: 0, capacity: 1000, is_housekeeping: true }]
  world.vectors = List.filled_by(1 + rng.below(2), _ => Vector {
    rate: 700 + rng.below(300),
    home: rng.below(node_count),
    cpu: if rng.below(2) == 0 { none } else { 0 },
  })

  for id in 1..32 + rng.below(32) {
    world.cpus.push(Cpu { node: rng.below(node_count), capacity: 1000 })
    shares = List.filled_by(3 + rng.below(3), _ => 10 + rng.below(20))
    for share in shares {
      home = if rng.below(8) == 0 { rng.below(node_count) } else { node_count }
      world.vectors.push(Vector { rate: 900 * share / shares.sum(), home, cpu: id })
    }
  }

  // Most of them are from one more node, which has no CPUs.
  for edit row in world.distances { row.push(u32(rng.below(4))) }
  world.distances.push(List.filled_by(node_count + 1, _ => u32(rng.below(4))))
  world.node_numbers = random_numbers(node_count + 1, edit rng)
  world.cpu_numbers = random_numbers(world.cpus.size, edit rng)
  world
}

// Whether the textbook packing finds room for every vector: the busiest goes first, to the CPU that
// it fills best, however far that is.
fn fits_by_textbook(world: World) -> Bool {
  var rooms: List<Int> = world.cpus.map(cpu => if cpu.is_housekeeping { -1 } else { cpu.capacity })
  var rates = List<Int>()
  for at, vector in world.vectors {
    if vector.cpu is some(id) and world.is_settled(at) {
      rooms[id] -= vector.rate
    } else {
      rates.push(vector.rate)
    }
  }

  for rate in reverse rates.sorted() {
    rooms.sort()
    edit room = rooms.first_where(left => left >= rate) else return false
    room -= rate
  }

  true
}

test "no vector is left out of an evenly loaded server that the textbook packing can fit" {
  set_time_limit(120s)
  var fitting = 0
  for seed in 0..40 {
    world = evenly_loaded_world(u64(seed))
    if not fits_by_textbook(world) { continue }
    fitting += 1
    for effort in [u32(0), 1] {
      planned = world.assignment(make_plan(world.to_topology(), effort))
      expect world.is_allowed(planned) and not planned.has(none)
    }
  }

  expect fitting >= 20
}

// A server that's made by filling each CPU to about 95%, so all its vectors fit. Most are then kept
// to that CPU and one or two others, and they all start anywhere.
fn fitting_world(seed: u64) -> World {
  var world = random_world(seed, 1, 1), rng = random.new(seed)
  cpu_count = 16 + rng.below(32)
  world.cpus = List.filled(cpu_count, Cpu { node: 0, capacity: 1000 })
  world.cpu_numbers = random_numbers(cpu_count, edit rng)
  world.vectors = []
  for number in copy world.cpu_numbers {
    shares = List.filled_by(8 + rng.below(8), _ => 1 + rng.below(20))
    for share in shares {
      if rng.below(8) > 0 {
        others = List.filled_by(1 + rng.below(2), _ => world.cpu_numbers[rng.below(cpu_count)])
        world.lists[world.vectors.size] = (others + [number]).map(id => (id, id))
      }

      cpu = rng.below(cpu_count)
      world.vectors.push(Vector { rate: 950 * share / shares.sum(), home: 1, cpu })
    }
  }

  // No vector is at home, so none is settled.
  world.distances = [[10, 20], [20, 10]]
  world.node_numbers = [0, 1]
  world
}

test "vectors make way for each other until all fit their lists, even with no effort" {
  set_time_limit(120s)
  world = fitting_world(u64(each(0..30)))
  planned = world.assignment(make_plan(world.to_topology(), 0))
  expect world.is_allowed(planned) and not planned.has(none)
}

test "the largest rates and capacities leave out as few as small ones do" (seed: u64) {
  var world = random_world(seed, 4, 9, has_limits: true)
  fewest = best_rank_by_rooms(world).0
  for edit cpu in world.cpus { cpu.capacity *= Int.max_value() / 13 }
  for edit vector in world.vectors { vector.rate *= Int.max_value() / 13 }
  expect make_plan(world.to_topology()).unplaced.size == fewest
}
