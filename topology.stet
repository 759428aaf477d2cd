// A server's memory nodes, CPUs and interrupt vectors, as they are before any planning.
pub module

import maps
import ./cpu_list { CpuList }

// Nodes and CPUs go by the kernel's numbers, which may have gaps.
pub type NodeId = Int where it >= 0
pub type CpuId = Int where it >= 0

// Interrupts per second.
pub type Rate = Int where it >= 0

// Firmware reports a distance in 8 bits (ACPI) or 32 (a device tree).
pub type Distance = u32

pub data Cpu { node: NodeId, capacity: Rate, is_housekeeping: Bool = false }

// Where a vector may go. A fixed vector's list is just its current CPU. Any other list may have
// CPUs that the topology doesn't.
pub type Limit = fixed | only(CpuList)

// `cpu` is none for a vector that isn't on any CPU.
pub data Vector { rate: Rate, home: NodeId, cpu: CpuId? = none, limit: Limit? = none }

// Whether a CPU is in the vector's list. With no limit, they all are.
pub fn Vector.allows(self, id: CpuId) -> Bool {
  claim result or @limit is not none
  claim if @limit is some(:fixed) { result == (@cpu == id) }
  claim if @limit is some(:only(list)) { result == list.has(id) }

  limit = @limit else return true
  match limit {
    :fixed => @cpu == id
    :only(list) => list.has(id)
  }
}

pub fn Vector.is_fixed(self) -> Bool { @limit is some(:fixed) }

// Whether a vector is one of the fixed or home vectors of a CPU, which is on this node.
pub fn Vector.belongs_on(self, id: CpuId, node: NodeId) -> Bool {
  @cpu == id and (@is_fixed() or (@home == node and @allows(id)))
}

pub type TopologyError =
  | wrong_distance_count(node: NodeId, expected: Size)
  | unknown_node(NodeId)
  | unknown_cpu(CpuId)
  | repeated_cpu(CpuId)
  | repeated_vector(Text)
  | fixed_without_cpu(Text)

TopologyError is Shown {
  fn text(self) -> Text {
    match self {
      :wrong_distance_count(node, expected) =>
        "node {node} needs {expected.with_noun("distance", "distances")}, one for each node"
      :unknown_node(node) => "there's no node {node}"
      :unknown_cpu(cpu) => "there's no CPU {cpu}"
      :repeated_cpu(cpu) => "CPU {cpu} is listed twice"
      :repeated_vector(name) => "vector {name} is listed twice"
      :fixed_without_cpu(name) => "vector {name} is fixed, but has no CPU"
    }
  }
}

// A row of the distance matrix. `column` is where each row has its distance to this node.
pub data Node { column: Size, distances: List<Distance> }

pub type Topology {
  pub readonly nodes: Map<NodeId, Node>,
  pub readonly cpus: Map<CpuId, Cpu>,
  pub readonly vectors: Map<Text, Vector>,
}
  // There's a distance between each pair of nodes.
  claim every _, node in @nodes {
    node.column < @nodes.size and node.distances.size == @nodes.size
  }
  // A node's column is the number of nodes that are below it.
  claim every id, node in @nodes { node.column == @nodes.keys().count(other => other < id) }
  // Each node and CPU that's referred to exists.
  claim every _, cpu in @cpus { @nodes.has(cpu.node) }
  claim every _, vector in @vectors { @nodes.has(vector.home) }
  claim every _, vector in @vectors {
    if vector.cpu is some(id) { @cpus.has(id) }
  }
  claim every _, vector in @vectors { vector.cpu is not none or not vector.is_fixed() }

// Makes a topology with no CPUs or vectors. Each node's row has its distance to every node, in
// rising order of their numbers, as Linux reports them.
pub fn Topology.new(rows: Map<NodeId, List<Distance>>) -> Topology fails TopologyError {
  claim fails == any _, row in rows { row.size != rows.size }
  claim if succeeds {
    result.nodes.keys() == rows.keys()
      and (every id, row in rows { result.nodes[id].distances == row })
      and result.cpus.is_empty()
      and result.vectors.is_empty()
  }

  var nodes = Map<NodeId, Node>()
  for id, distances in rows {
    invariant every _, node in nodes {
      node.column < rows.size and node.distances.size == rows.size
    }

    invariant every other, node in nodes {
      rows.get(other) == node.distances and node.column == rows.keys().count(below => below < other)
    }

    invariant nodes.keys() == rows.keys()[..nodes.size]
    invariant every other, _ in nodes { not _rest.has(other) }
    invariant nodes.size + _rest.size() == rows.size

    if distances.size != rows.size { fail TopologyError.wrong_distance_count(id, rows.size) }
    nodes[id] = Node { column: rows.count((other, _) => other < id), distances }
  }

  Topology { nodes, cpus: Map(), vectors: Map() }
}

pub fn Topology.add_cpu(edit self, id: CpuId, cpu: Cpu) fails TopologyError {
  claim fails == ((old @cpus).has(id) or not @nodes.has(cpu.node))
  claim if fails { identical(self, old self) } else { @cpus.get(id) == cpu }
  claim every other: CpuId { other == id or @cpus.get(other) == (old @cpus).get(other) }
  claim identical(@nodes, old @nodes) and identical(@vectors, old @vectors)

  if @cpus.has(id) { fail TopologyError.repeated_cpu(id) }
  if not @nodes.has(cpu.node) { fail TopologyError.unknown_node(cpu.node) }
  @cpus[id] = cpu
}

pub fn Topology.keep_for_housekeeping(edit self, id: CpuId) fails TopologyError {
  claim fails == not (old @cpus).has(id)
  claim if fails {
    identical(self, old self)
  } else {
    @cpus.get(id) == Cpu { ..(old @cpus)[id], is_housekeeping: true }
  }

  claim every other: CpuId { other == id or @cpus.get(other) == (old @cpus).get(other) }
  claim identical(@nodes, old @nodes) and identical(@vectors, old @vectors)

  edit cpu = @cpus.get(id) else fail TopologyError.unknown_cpu(id)
  cpu.is_housekeeping = true
}

pub fn Topology.add_vector(edit self, name: Str, vector: Vector) fails TopologyError {
  claim fails
    == ((old @vectors).has(name)
      or not @nodes.has(vector.home)
      or (vector.cpu is some(id) and not @cpus.has(id))
      or (vector.cpu is none and vector.is_fixed()))
  claim if fails {
    identical(self, old self)
  } else {
    @vectors.get(name) == vector and @vectors.keys() == (old @vectors).keys() + [name]
  }

  claim every other, was in old @vectors { @vectors.get(other) == was }
  claim identical(@nodes, old @nodes) and identical(@cpus, old @cpus)

  if @vectors.has(name) { fail TopologyError.repeated_vector(name) }
  if not @nodes.has(vector.home) { fail TopologyError.unknown_node(vector.home) }
  if vector.cpu is some(id) and not @cpus.has(id) { fail TopologyError.unknown_cpu(id) }
  if vector.cpu is none and vector.is_fixed() { fail TopologyError.fixed_without_cpu(name) }
  @vectors[name] = vector
}

// The distance from a vector's home node to a CPU's node.
pub fn Topology.distance(self, home: NodeId, cpu: CpuId) -> Distance {
  require @nodes.has(home), @cpus.has(cpu)

  // It's in the home node's row, after one entry for each node with a lower number than the CPU's.
  claim @nodes[home].distances.get(@nodes.keys().count(id => id < @cpus[cpu].node)) == result

  @nodes[home].distances[@nodes[@cpus[cpu].node].column]
}

// No node is given another's distances: columns rise with node numbers, so no two are the same.
pub proof fn columns_rise_with_node_numbers(topology: Topology, a: NodeId, b: NodeId) {
  require topology.nodes.has(a), topology.nodes.has(b), a < b
  claim topology.nodes[a].column < topology.nodes[b].column
}

// Whether the CPU exists and may be given vectors.
pub fn Topology.is_usable(self, id: CpuId) -> Bool {
  @cpus.get(id) is some(cpu) and not cpu.is_housekeeping
}

// Whether the CPU may be given this vector.
pub fn Topology.is_usable_for(self, vector: Vector, id: CpuId) -> Bool {
  @is_usable(id) and vector.allows(id)
}

// The sum of the rates of the vectors on a CPU. The program and its claims both use this one rule.
pub fn load_on(vectors: Map<Text, Vector>, id: CpuId) -> i128 {
  claim result == vectors.values().filter(vector => vector.cpu == id).sum(vector => vector.rate)

  maps.sum(vectors, vector => if vector.cpu == id { vector.rate } else { 0 })
}

// The part of a CPU's current load that comes from its home vectors and its fixed ones.
pub fn Topology.home_load(self, id: CpuId) -> i128 {
  require @cpus.has(id)
  claim 0 <= result <= load_on(@vectors, id)
  claim result == @vectors.values()
    .filter(vector => vector.belongs_on(id, @cpus[id].node))
    .sum(vector => vector.rate)

  node = @cpus[id].node
  maps.sum(@vectors, vector => if vector.belongs_on(id, node) { vector.rate } else { 0 })
}

// The part that comes from just its fixed vectors.
pub fn Topology.fixed_load(self, id: CpuId) -> i128 {
  require @cpus.has(id)
  claim 0 <= result <= @home_load(id)
  claim result == @vectors.values()
    .filter(vector => vector.cpu == id and vector.is_fixed())
    .sum(vector => vector.rate)

  maps.sum(@vectors, vector => if vector.cpu == id and vector.is_fixed() { vector.rate } else { 0 })
}

pub spec fn Topology.keeps_fixed_vectors(self, id: CpuId) -> Bool {
  @is_usable(id) and @fixed_load(id) <= @cpus[id].capacity
}

// Whether the vectors that are at home on a CPU fit there together with its fixed ones. The others
// don't count against them, since those can be moved instead.
pub spec fn Topology.keeps_home_vectors(self, id: CpuId) -> Bool {
  @is_usable(id) and @home_load(id) <= @cpus[id].capacity
}

// Whether a vector has to stay where it is, since it's fixed or at home there, and within capacity.
pub spec fn Topology.is_settled(self, vector: Vector) -> Bool {
  id = vector.cpu else return false
  if vector.is_fixed() { return @keeps_fixed_vectors(id) }
  @keeps_home_vectors(id) and vector.belongs_on(id, @cpus[id].node)
}

// The load of a CPU's settled vectors.
pub spec fn Topology.settled_load(self, id: CpuId) -> Int {
  if @keeps_home_vectors(id) { return @home_load(id) }
  if @keeps_fixed_vectors(id) { @fixed_load(id) } else { 0 }
}
