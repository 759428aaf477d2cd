#!/bin/sh
# Plans a large, crowded server with the built program, $PROGRAM. Then it applies the printed
# changes to the topology, and checks the result without any of the planner's code.
set -eu
scratch=$(mktemp -d)
trap 'rm -rf "$scratch"' EXIT
cd "$scratch"

# 8 nodes, 512 CPUs and 8,000 vectors, which fill about 90% of the capacity. The even nodes have
# twice the vectors of the odd ones, so they overflow. Another 500 vectors are idle, and half of
# those are on housekeeping CPUs.
awk 'function draw(n) { seed = seed * 16807 % 2147483647; return seed % n }
BEGIN {
  seed = 1
  for (a = 0; a < 8; a++) {
    row = "node " a " distances"
    for (b = 0; b < 8; b++) row = row " " (a == b ? 10 : int(a / 2) == int(b / 2) ? 12 : 32)
    print row
    print "housekeeping", a * 64
  }
  for (c = 0; c < 512; c++) print "cpu", c, "node", int(c / 64), "capacity", 100000
  for (v = 0; v < 8000; v++) {
    print "vector", "q" v, "rate", draw(11400), "home", 2 * draw(4) + (draw(3) == 0), "cpu", draw(512)
  }
  for (v = 0; v < 500; v++) {
    print "vector", "idle" v, "rate", 0, "home", draw(8), "cpu", v % 2 ? draw(512) : 64 * draw(8)
  }
}' > topology

"$PROGRAM" topology > plan

awk 'function refuse(why) { print why; failed = 1 }
FILENAME == "topology" && $1 == "cpu" { node[$2] = $4; capacity[$2] = $6 }
FILENAME == "topology" && $1 == "housekeeping" { housekeeping[$2] = 1 }
FILENAME == "topology" && $1 == "vector" { rate[$2] = $4; home[$2] = $6; from[$2] = to[$2] = $8 }
FILENAME == "plan" && $1 in rate { to[$1] = $5 }
FILENAME == "plan" && $1 in capacity { printed[$1] = $5 }
FILENAME == "plan" && $1 == "Rate" { cost = $6 }
END {
  for (v in rate) {
    load[to[v]] += rate[v]
    supply[home[v]] += rate[v]
    if (node[from[v]] == home[v]) home_load[from[v]] += rate[v]
    if (to[v] in housekeeping) refuse(v " is on a housekeeping CPU")
  }
  for (v in rate) {
    c = from[v]
    settled = node[c] == home[v] && home_load[c] <= capacity[c] && !(c in housekeeping)
    if (settled && to[v] != c) refuse(v " was settled, but moved")
    if (rate[v] > 0) continue
    if (!(c in housekeeping) && to[v] != c) refuse(v " was idle on a usable CPU, but moved")
    if (c in housekeeping && node[to[v]] != home[v]) refuse(v " is idle, but was sent to another node")
  }
  for (c in capacity) {
    if (load[c] > capacity[c]) refuse("CPU " c " is overloaded")
    if (load[c] != printed[c]) refuse("the table is wrong for CPU " c)
  }

  # No plan can beat one that splits vectors, fills each node, and sends the rest next door.
  for (a = 0; a < 8; a++) bound += 10 * supply[a] + (supply[a] > 6300000 ? 2 * (supply[a] - 6300000) : 0)
  if (cost < bound || cost > 1.001 * bound) refuse("the total is " cost ", and its bound is " bound)
  exit failed
}' topology plan
