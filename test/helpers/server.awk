# Functions for printing a topology.

# A number from 0 to n - 1.
function draw(n) { seed = seed * 16807 % 2147483647; return seed % n }

# Nodes that are 10 from themselves and 21 from the others, and CPUs that they share evenly.
function nodes_and_cpus(nodes, cpus,   a, b, c, row) {
  for (a = 0; a < nodes; a++) {
    row = "node " a " distances"
    for (b = 0; b < nodes; b++) row = row " " (a == b ? 10 : 21)
    print row
  }
  for (c = 0; c < cpus; c++) print "cpu", c, "node", int(c * nodes / cpus), "capacity", 100000
}

# The vectors are named q0, q1 and so on. The limit may be left out.
function vector(rate, home, cpu, limit) {
  print "vector", "q" count++, "rate", rate, "home", home, "cpu", cpu, limit
}

# 8,000 vectors that fill about 90% of 8 nodes and 512 CPUs. The even nodes have twice the vectors
# of the odd ones, so they overflow.
function uneven_vectors(   v) {
  for (v = 0; v < 8000; v++) vector(draw(11400), 2 * draw(4) + (draw(3) == 0), draw(512))
}
