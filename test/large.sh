#!/bin/sh
# Checks the plan for a large server whose vectors all fit, and that its total is nearly the lowest.
set -eu
. "$(dirname "$0")/helpers/common.sh"

# 8 nodes, 512 CPUs and 8,000 vectors, of which the even nodes have too many. Another 500 vectors
# are idle, and half of those are on housekeeping CPUs.
server 1 'for (a = 0; a < 8; a++) {
  row = "node " a " distances"
  for (b = 0; b < 8; b++) row = row " " (a == b ? 10 : int(a / 2) == int(b / 2) ? 12 : 32)
  print row
  print "housekeeping", a * 64
}
for (c = 0; c < 512; c++) print "cpu", c, "node", int(c / 64), "capacity", 100000
uneven_vectors()
for (v = 0; v < 500; v++) vector(0, draw(8), v % 2 ? draw(512) : 64 * draw(8))'
check "large" 0

# No plan can beat one that splits vectors, fills each node, and sends the rest next door.
follow 'END {
  for (v in rate) supply[home[v]] += rate[v]
  for (a = 0; a < 8; a++) bound += 10 * supply[a] + (supply[a] > 6300000 ? 2 * (supply[a] - 6300000) : 0)
  if (cost < bound || cost > 1.001 * bound) refuse("the total is " cost ", and its bound is " bound)
}'
