// The topology files that main.tests starts from. Each ends with a line feed, so a test can add
// lines.

pub const two_nodes = "node 0 distances 10 21\nnode 1 distances 21 10\n"

// Lines for CPUs 0, 1 and so on, which are on these nodes.
pub fn cpus_on(nodes: [Int], capacity: Int = 100_000) -> Text {
  List.filled_by(nodes.size, id => "cpu {id} node {nodes[id]} capacity {capacity}\n").join("")
}

// --- Servers with no vectors ---

pub const one_cpu = "node 0 distances 10\n" + cpus_on([0], capacity: 5)
pub const three_cpus = two_nodes + cpus_on([0, 0, 1], capacity: 100)
pub const four_cpus = two_nodes + cpus_on([0, 0, 1, 1]) + "housekeeping 0\n"

// --- Servers with vectors ---

pub const example: [u8] = embed "../../examples/two-sockets.topology"

// Only the housekeeping line keeps eth from going home.
pub const with_housekeeping = two_nodes + cpus_on([0, 1]) + """
  housekeeping 0
  vector eth rate 900 home 0 cpu 1

  """

// Each vector is on the other's socket, so packing them afresh beats leaving them in place. A test
// adds the nodes.
pub const crossed_sockets = cpus_on([0, 0, 1]) + """
  housekeeping 0
  vector eth0-rx rate 90000 home 0 cpu 2
  vector eth1-rx rate 80000 home 1 cpu 1

  """
pub const idle_on_housekeeping = "vector nvme1q0 rate 0 home 1 cpu 0\n"

// CPU 1 has room for eth0-rx, or for both nvme vectors.
pub const one_usable_cpu = two_nodes + cpus_on([0, 0]) + """
  housekeeping 0
  vector eth0-rx rate 90000 home 1 cpu 1
  vector nvme0q1 rate 50000 home 0 cpu 0
  vector nvme0q2 rate 40000 home 0 cpu 0

  """

// Here eth0-rx fits on no CPU, so it closes CPU 1.
pub const with_closed_cpu =
  one_usable_cpu.replace("rate 90000", "rate 120000") + "cpu 2 node 1 capacity 100000\n"

// A fixed vector and a home one overload CPU 1.
pub const with_limits = four_cpus + """
  vector nvme0q1 rate 60000 home 1 cpu 1 fixed
  vector eth0-rx rate 50000 home 0 cpu 1 only 1,3
  vector eth1-rx rate 30000 home 1 cpu 2

  """

// No vector is at home, and the two small ones are on either side of `--min-rate 1000`.
pub const with_quiet = two_nodes + cpus_on([0, 1]) + """
  cpu 2 node 1 capacity 50000
  vector rx rate 60000 home 1 cpu 0
  vector tx rate 1000 home 0 cpu 1
  vector sata rate 999 home 1 cpu 0

  """
