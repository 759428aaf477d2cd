// Node 8 is given first, and the matrix isn't symmetric.
fn two_nodes() -> Topology {
  var topology = Topology.new(Map.of_pairs([(8, [31, 11]), (0, [10, 21])]))
  topology.add_cpu(0, Cpu { node: 0, capacity: 100 })
  topology.add_cpu(4, Cpu { node: 8, capacity: 100 })
  topology
}

test "a row is a home node, and its columns are in rising order of node numbers" {
  topology = two_nodes()
  expect topology.distance(0, 0) == 10 and topology.distance(0, 4) == 21
  expect topology.distance(8, 0) == 31 and topology.distance(8, 4) == 11
}

test "the matrix has to be square" {
  expect Topology.new(Map.of_pairs([(0, [10, 21]), (1, [21])])) fails :wrong_distance_count(1, 2)
  expect Topology.new(Map.of_pairs([(0, [10, 21])])) fails :wrong_distance_count(0, 1)
}

test "what's unknown or repeated is refused, and changes nothing" {
  var topology = two_nodes()
  topology.add_vector("a", Vector { rate: 1, home: 0 })
  before = copy topology
  expect topology.add_cpu(4, Cpu { node: 0, capacity: 1 }) fails :repeated_cpu(4)
  expect topology.add_cpu(1, Cpu { node: 1, capacity: 1 }) fails :unknown_node(1)
  expect topology.keep_for_housekeeping(1) fails :unknown_cpu(1)
  expect topology.add_vector("a", Vector { rate: 2, home: 0 }) fails :repeated_vector("a")
  expect topology.add_vector("b", Vector { rate: 2, home: 1 }) fails :unknown_node(1)
  expect topology.add_vector("b", Vector { rate: 2, home: 0, cpu: 1 }) fails :unknown_cpu(1)
  expect topology == before
}

test "a housekeeping CPU isn't usable" {
  var topology = two_nodes()
  topology.keep_for_housekeeping(0)
  expect not topology.is_usable(0) and not topology.is_usable(1) and topology.is_usable(4)
}

test "a load counts the vectors on that CPU, and can't overflow" {
  var topology = two_nodes()
  topology.add_vector("home", Vector { rate: 30, home: 0, cpu: 0 })
  topology.add_vector("visitor", Vector { rate: 5, home: 8, cpu: 0 })
  topology.add_vector("new", Vector { rate: 7, home: 0 })
  for name in ["huge", "also huge"] {
    topology.add_vector(name, Vector { rate: Int.max_value(), home: 0, cpu: 4 })
  }

  expect load_on(topology.vectors, 0) == 35 and topology.home_load(0) == 30
  expect load_on(topology.vectors, 4) == 2 * i128(Int.max_value()) and topology.home_load(4) == 0
}

test "a fixed vector needs a CPU" {
  var topology = two_nodes()
  expect topology.add_vector("a", Vector {
    rate: 1,
    home: 0,
    limit: :fixed,
  }) fails :fixed_without_cpu("a")

  expect topology == two_nodes()
}

test "a home load counts each fixed vector once, and none that's outside its list" {
  var topology = two_nodes()
  topology.add_vector("home", Vector { rate: 1, home: 0, cpu: 0 })
  topology.add_vector("fixed at home", Vector { rate: 2, home: 0, cpu: 0, limit: :fixed })
  topology.add_vector("fixed visitor", Vector { rate: 4, home: 8, cpu: 0, limit: :fixed })
  topology.add_vector("outside", Vector { rate: 8, home: 0, cpu: 0, limit: :only(CpuList.new([])) })
  expect topology.home_load(0) == 7 and topology.fixed_load(0) == 6
}
