// Builds topology files like those of real servers, and sums up their plans. For a few CPUs that
// a test spells out, see tiny_topology.tests.
import random
import ../irqplan { Effort, default_effort, make_plan }
import ../topology { Topology }
import ../topology_file

// Each node has the next run of CPUs, and every CPU's capacity is 100000.
pub data ServerFile { lines: List<Text>, vector_count: Int = 0 }

// A node is 10 from itself, and 21 from the others.
pub fn ServerFile.new(nodes: Int, cpus_each: Int) -> ServerFile {
  rows = List.filled_by(nodes, a => List.filled_by(nodes, b => if a == b { "10" } else { "21" }))
  ServerFile.with_rows(rows.map(row => row.join(" ")), cpus_each)
}

pub fn ServerFile.with_rows(rows: [Text], cpus_each: Int) -> ServerFile {
  nodes = List.filled_by(rows.size, node => "node {node} distances {rows[node]}")
  cpus =
    List.filled_by(rows.size * cpus_each, id => "cpu {id} node {id / cpus_each} capacity 100000")
  ServerFile { lines: nodes + cpus }
}

// The vectors are named q0, q1 and so on. `only` has the first and last CPU of a list.
pub fn ServerFile.add(edit self, rate: Int, home: Int, cpu: Int, only: (Int, Int)? = none) {
  limit = if only is some((first, last)) { " only {first}-{last}" } else { "" }
  @lines.push("vector q{@vector_count} rate {rate} home {home} cpu {cpu}{limit}")
  @vector_count += 1
}

// Order 0 is the lines' own, 1 is its reverse, and any other is a shuffle.
pub fn ServerFile.in_order(self, order: Int) -> ServerFile {
  var server = copy self, rng = random.new(u64(order))
  if order == 1 { server.lines.reverse() }
  if order > 1 { rng.shuffle(edit server.lines) }
  server
}

pub fn ServerFile.topology(self) -> Topology { topology_file.parse(@lines.join("\n")) }

// `total` is that of rate times distance, once the plan is followed.
pub data Summary { unplaced: Int = 0, total: Int, moves: Int }

pub fn ServerFile.plan(self, effort: Effort = default_effort, min_rate: Int = 0) -> Summary {
  topology = @topology()
  plan = make_plan(topology, effort, min_rate)
  var total = 0
  for _, vector in plan.vectors {
    if vector.cpu is some(id) { total += vector.rate * topology.distance(vector.home, id) }
  }

  Summary { unplaced: plan.unplaced.size, total, moves: plan.moves.size }
}

// The same numbers as the scripts in test/ draw, so that a server can be rebuilt with awk.
pub data Draws { seed: Int }

pub fn Draws.below(edit self, limit: Int) -> Int {
  @seed = @seed * 16807 % 2147483647
  @seed % limit
}
