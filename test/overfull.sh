#!/bin/sh
# Checks the plan for a large server that can't take all its vectors, and that it leaves out nearly
# the fewest.
set -eu
. "$(dirname "$0")/helpers/common.sh"

# 8 nodes, 512 CPUs and 8,000 vectors, which need about 110% of the capacity. Node and CPU numbers
# have gaps, the matrix isn't symmetric, and 20 vectors are too large for any usable CPU.
server 2 'for (a = 7; a >= 0; a--) {
  row = "node " 3 * a " distances"
  for (b = 0; b < 8; b++) row = row " " (a == b ? 10 : 12 + draw(30))
  print row
  print "housekeeping", a * 128
}
for (c = 0; c < 512; c++) {
  print "cpu", 2 * c, "node", 3 * int(c / 64), "capacity", c % 64 ? 80000 + 10000 * draw(5) : 900000
}
for (v = 0; v < 8000; v++) {
  rate = v % 400 ? draw(14000) : 120001 + draw(50000)
  vector(rate, 3 * draw(8), v % 50 == 1 ? "none" : 2 * draw(512))
}'
check "overfull" 1
too_busy=$(grep -c 'too busy for any usable CPU' plan) || true
[ "$too_busy" = 20 ] || refuse "$too_busy vectors were too busy, and not 20"

# No plan leaves out fewer than one that may split vectors among the CPUs that it can move to.
# Leaving a vector out spares those its rate, but no more than its own CPU had to shed.
follow 'END {
  for (c in capacity) {
    if (c in housekeeping) continue
    excess[c] = before[c] - capacity[c]
    to_shed += excess[c]
    if (capacity[c] > largest) largest = capacity[c]
  }
  for (v in rate) {
    if (is_settled(v)) continue
    unsettled[rate[v]] = unsettled[rate[v]] " " v
    if (!(from[v] in excess)) to_shed += rate[v]
  }
  for (r = 200000; r > 0; r--) {
    for (n = split(unsettled[r], names); n > 0; n--) {
      c = from[names[n]]
      relief = c in excess && excess[c] < r ? excess[c] : r
      if (c in excess) excess[c] -= relief
      if (r > largest) { to_shed -= relief; fewest++ } else reliefs[relief]++
    }
  }
  for (r = largest; r > 0; r--) {
    for (n = reliefs[r]; n > 0 && to_shed > 0; n--) { to_shed -= r; fewest++ }
  }

  # The bound is loose by the room that a closed CPU has no vectors of its own to fill exactly.
  if (unplaced < fewest || unplaced > 1.02 * fewest) refuse(unplaced " are unplaced, and the bound is " fewest)
}'
