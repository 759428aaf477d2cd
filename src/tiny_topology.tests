// Builds a Topology that a test spells out, CPU by CPU. For one that's the size of a real server,
// see server_file.tests.
import ../cpu_list { CpuList, CpuRange }
import ../topology { Cpu, Limit, Topology, Vector }

// Makes three nodes in a line, 10 from themselves and 10 more for each hop. A CPU is a node and a
// capacity, and is numbered by its position. A vector is a name, a rate, a home and a CPU.
pub fn tiny_topology(
  cpus: [(Int, Int)],
  vectors: [(Str, Int, Int, Int?)],
  housekeeping: [Int] = [],
) -> Topology {
  var topology =
    Topology.new(Map.of_pairs([(0, [10, 20, 30]), (1, [20, 10, 20]), (2, [30, 20, 10])]))
  for id, (node, capacity) in cpus { topology.add_cpu(id, Cpu { node, capacity }) }
  for id in housekeeping { topology.keep_for_housekeeping(id) }
  for (name, rate, home, cpu) in vectors { topology.add_vector(name, Vector { rate, home, cpu }) }
  topology
}

pub fn only(first: Int, last: Int) -> Limit { :only(CpuList.new([CpuRange { first, last }])) }
