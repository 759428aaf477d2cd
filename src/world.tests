// A model of a server and of the rules for its plan, for the tests of several modules. It's written
// from the spec and NOTES.md, and calls nothing of the planner's.
import random
import ../cpu_list { CpuList, CpuRange }
import ../irqplan { Plan }
import ../topology { Cpu, Limit, NodeId, Topology, Vector }

// Nodes, CPUs and vectors go by their positions here. The planner only sees the numbers and names
// that are given below.
pub data World {
  distances: List<List<u32>>,
  cpus: List<Cpu>,
  vectors: List<Vector>,
  node_numbers: List<Int>,
  cpu_numbers: List<Int>,
  // The vectors that have a list, each with the first and last CPU number of its ranges.
  lists: Map<Int, List<(Int, Int)>> = Map(),
  fixed: Set<Int> = Set(),
  min_rate: Int = 0,
}

// The names aren't in sorted order.
pub fn World.name(self, at: Int) -> Text { "q{@vectors.size - at}" }

// Rising numbers, which often have gaps, and differ in how many digits they have.
pub fn random_numbers(count: Int, edit rng: random.Rng) -> List<Int> {
  var numbers = List<Int>()
  for _ in 0..count {
    numbers.push((numbers.last() else -1) + 1 + [0, 0, 1, 8][rng.below(4)])
  }

  numbers
}

// The numbers are small, so that ties and exact fits are common. The matrix may be any at all.
pub fn random_world(seed: u64, max_cpus: Int, max_vectors: Int, has_limits: Bool = false) -> World {
  var rng = random.new(seed)
  node_count = 1 + rng.below(3)
  cpu_count = 1 + rng.below(max_cpus)
  world = World {
    distances: List.filled_by(node_count, _ => List.filled_by(node_count, _ => u32(rng.below(4)))),
    cpus: List.filled_by(cpu_count, _ => Cpu {
      node: rng.below(node_count),
      capacity: rng.below(14),
      is_housekeeping: rng.below(5) == 0,
    }),
    vectors: List.filled_by(1 + rng.below(max_vectors), _ => Vector {
      rate: rng.below(9),
      home: rng.below(node_count),
      cpu: if rng.below(8) == 0 { none } else { rng.below(cpu_count) },
    }),
    node_numbers: random_numbers(node_count, edit rng),
    cpu_numbers: random_numbers(cpu_count, edit rng),
  }

  if has_limits { world.with_limits(seed) } else { world }
}

// The same world, with a limit on about half its vectors. The ranges often overlap, and often end
// at a number that no CPU has.
pub fn World.with_limits(self, seed: u64) -> World {
  var world = copy self, rng = random.new(seed +% 1)
  for at in 0..@vectors.size {
    if rng.below(2) == 0 { continue }
    if @vectors[at].cpu is not none and rng.below(3) == 0 {
      world.fixed.add(at)
      continue
    }

    world.lists[at] = List.filled_by(1 + rng.below(3), _ => {
      first = @cpu_numbers[rng.below(@cpus.size)] + Int(rng.below(6) == 0)
      (first, [first, first, first + 1, first + 9, Int.max_value()][rng.below(5)])
    })
  }

  world
}

// The same world, in which any number of the vectors are quiet, from just the idle ones to all.
pub fn World.with_min_rate(self, seed: u64) -> World {
  var rng = random.new(seed +% 2)
  World { ..self, min_rate: 1 + rng.below(9) }
}

// Whether a CPU is usable for a vector.
pub fn World.may_use(self, at: Int, id: Int) -> Bool {
  if @cpus[id].is_housekeeping { return false }
  if @fixed.has(at) { return @vectors[at].cpu == id }
  ranges = @lists.get(at) else return true
  ranges.any(((first, last)) => first <= @cpu_numbers[id] <= last)
}

pub fn World.usable_cpus(self, at: Int) -> List<Int> {
  List.filled_by(@cpus.size, id => id).filter(id => @may_use(at, id))
}

pub fn World.is_settled(self, at: Int) -> Bool {
  id = @vectors[at].cpu else return false
  var fixed_load = 0, other_home_load = 0
  for other, vector in @vectors {
    if @fixed.has(other) and vector.cpu == id {
      fixed_load += vector.rate
    } else if @is_home_vector(other, id) {
      other_home_load += vector.rate
    }
  }

  capacity = @cpus[id].capacity
  (@fixed.has(at) and @may_use(at, id) and fixed_load <= capacity)
    or (@is_home_vector(at, id) and fixed_load + other_home_load <= capacity)
}

fn World.is_home_vector(self, at: Int, id: Int) -> Bool {
  @vectors[at].cpu == id and @vectors[at].home == @cpus[id].node and @may_use(at, id)
}

fn World.limit(self, at: Int) -> Limit? {
  if @fixed.has(at) { return :fixed }
  ranges = try @lists.get(at)
  :only(CpuList.new(ranges.map(((first, last)) => CpuRange { first, last })))
}

// Nodes and CPUs are added from the highest number down, so that a position can't pass for a
// column.
pub fn World.to_topology(self) -> Topology {
  var rows = Map<NodeId, List<u32>>()
  for at, row in reverse @distances { rows[@node_numbers[at]] = row }
  var topology = Topology.new(rows)
  for at, cpu in reverse @cpus {
    topology.add_cpu(@cpu_numbers[at], Cpu { ..cpu, node: @node_numbers[cpu.node] })
  }

  for at, vector in @vectors {
    cpu = vector.cpu.map(id => @cpu_numbers[id])
    home = @node_numbers[vector.home]
    topology.add_vector(@name(at), Vector { rate: vector.rate, home, cpu, limit: @limit(at) })
  }

  topology
}

pub fn World.is_allowed(self, assignment: [Int?]) -> Bool {
  for id, cpu in @cpus {
    var load = 0, has_new_busy_vector = false
    for at, vector in @vectors {
      if assignment[at] == id {
        if not @may_use(at, id) { return false }
        if vector.rate > 0 and vector.cpu != id { has_new_busy_vector = true }
        load += vector.rate
      }
    }

    if load > cpu.capacity { return false }
    if has_new_busy_vector and @has_unplaced_on(assignment, id) { return false }
  }

  for at, vector in @vectors {
    if assignment[at] != vector.cpu and @is_settled(at) { return false }
    if vector.rate == 0 and not @is_allowed_for_idle(at, assignment[at]) { return false }
    if @is_disturbed(assignment, at) and @could_stay(assignment, at) { return false }
  }

  true
}

// Whether a quiet vector is moved from a CPU that's usable for it, or is unplaced there.
pub fn World.is_disturbed(self, assignment: [Int?], at: Int) -> Bool {
  vector = @vectors[at]
  vector.rate < @min_rate and vector.cpu is some(id) and @may_use(at, id) and assignment[at] != id
}

// Whether a vector would fit its own CPU, if just the settled and quiet ones stayed that do now.
fn World.could_stay(self, assignment: [Int?], at: Int) -> Bool {
  id = @vectors[at].cpu else return false
  var room = @cpus[id].capacity
  for other, vector in @vectors {
    if vector.cpu != id or assignment[other] != id { continue }
    if vector.rate < @min_rate or @is_settled(other) { room -= vector.rate }
  }

  @vectors[at].rate <= room
}

// An idle vector stays on a usable CPU, and otherwise goes to a nearest one, if there is any.
fn World.is_allowed_for_idle(self, at: Int, to: Int?) -> Bool {
  vector = @vectors[at]
  if vector.cpu is some(id) and @may_use(at, id) { return to == id }
  row = @distances[vector.home]
  least = @usable_cpus(at).map(id => row[@cpus[id].node]).min()
  to.map(id => row[@cpus[id].node]) == least
}

pub fn World.load(self, assignment: [Int?], cpu: Int) -> Int {
  var load = 0
  for at, vector in @vectors {
    if assignment[at] == cpu { load += vector.rate }
  }

  load
}

// Whether a busy vector is left firing on a CPU.
pub fn World.has_unplaced_on(self, assignment: [Int?], cpu: Int) -> Bool {
  for at, vector in @vectors {
    if vector.rate > 0 and vector.cpu == cpu and assignment[at] is none { return true }
  }

  false
}

// Whether following a plan leaves a CPU overloaded and busier than it was, or strands a vector
// whose CPU was fine for it. An unplaced vector goes on firing where it is.
pub fn World.is_harmed_by(self, assignment: [Int?]) -> Bool {
  current: List<Int?> = @vectors.map(vector => vector.cpu)
  real: List<Int?> = List.filled_by(@vectors.size, at => assignment[at] else current[at])
  for id, cpu in @cpus {
    before = @load(current, id)
    if @load(real, id) > max(cpu.capacity, before) { return true }
    if before > cpu.capacity { continue }
    for at, from in current {
      if from == id and @may_use(at, id) and assignment[at] is none { return true }
    }
  }

  false
}

// Whether a vector is left out, left far away or moved, though a CPU that would spare it has room.
pub fn World.wastes_room(self, assignment: [Int?]) -> Bool {
  for at, vector in @vectors {
    for id, cpu in @cpus {
      if cpu.is_housekeeping or @load(assignment, id) + vector.rate > cpu.capacity { continue }
      var other = copy assignment
      other[at] = id
      if @rank(other) < @rank(assignment) and @is_allowed(other) { return true }
    }
  }

  false
}

// The unplaced vectors, their rate, the total of rate times distance, and the moves. Lower is
// better.
pub type Rank = (Int, Int, Int, Int)

pub fn World.rank(self, assignment: [Int?]) -> Rank {
  var unplaced = 0, unplaced_rate = 0, cost = 0, moves = 0
  for at, vector in @vectors {
    if assignment[at] is some(id) {
      cost += vector.rate * @distances[vector.home][@cpus[id].node]
      if vector.cpu != id { moves += 1 }
    } else {
      unplaced += 1
      unplaced_rate += vector.rate
    }
  }

  (unplaced, unplaced_rate, cost, moves)
}

// As a rank, but with the number of quiet vectors that are disturbed ahead of the total.
pub fn World.preference(self, assignment: [Int?]) -> (Int, Int, Int, Int, Int) {
  (unplaced, unplaced_rate, cost, moves) = @rank(assignment)
  disturbed = List.filled_by(@vectors.size, at => at).count(at => @is_disturbed(assignment, at))
  (unplaced, unplaced_rate, disturbed, cost, moves)
}

pub fn World.best_rank(self) -> Rank {
  @allowed_assignments().map(assignment => @rank(assignment)).min() else panic("one is allowed")
}

// Each number, written in base (CPUs + 1), is one assignment.
pub fn World.allowed_assignments(self) -> List<List<Int?>> {
  base = @cpus.size + 1
  var allowed = List<List<Int?>>(), assignment = List<Int?>.filled(@vectors.size, none)
  for number in 0..base.pow(@vectors.size) {
    var digits = number
    for edit cpu in assignment {
      cpu = if digits % base == 0 { none } else { digits % base - 1 }
      digits /= base
    }

    if @is_allowed(assignment) { allowed.push(assignment) }
  }

  allowed
}

pub fn World.assignment(self, plan: Plan) -> List<Int?> {
  List.filled_by(@vectors.size, at => plan.vectors[@name(at)].cpu.map(number => @cpu_at(number)))
}

pub fn World.cpu_at(self, number: Int) -> Int {
  @cpu_numbers.find(number) else panic("there's no CPU {number}")
}
