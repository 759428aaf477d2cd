#!/bin/sh
# Plans a large server that can't take all its vectors with the built program, $PROGRAM. Then it
# follows the printed plan, and checks the result without any of the planner's code.
set -eu
scratch=$(mktemp -d)
trap 'rm -rf "$scratch"' EXIT
cd "$scratch"

# 8 nodes, 512 CPUs and 8,000 vectors, which need about 110% of the capacity. Node and CPU numbers
# have gaps, the matrix isn't symmetric, and a few vectors are too busy for any usable CPU.
awk 'function draw(n) { seed = seed * 16807 % 2147483647; return seed % n }
BEGIN {
  seed = 2
  for (a = 7; a >= 0; a--) {
    row = "node " 3 * a " distances"
    for (b = 0; b < 8; b++) row = row " " (a == b ? 10 : 12 + draw(30))
    print row
    print "housekeeping", a * 128
  }
  for (c = 0; c < 512; c++) {
    print "cpu", 2 * c, "node", 3 * int(c / 64), "capacity", c % 64 ? 80000 + 10000 * draw(5) : 900000
  }
  for (v = 0; v < 8000; v++) {
    rate = v % 400 ? draw(14000) : 120001 + draw(50000)
    print "vector", "q" v, "rate", rate, "home", 3 * draw(8), "cpu", v % 50 == 1 ? "none" : 2 * draw(512)
  }
}' > topology

code=0
"$PROGRAM" topology > plan || code=$?
[ "$code" = 1 ] || { echo "expected exit code 1, but got $code"; exit 1; }

awk 'function refuse(why) { print why; failed = 1 }
function distance(v, c) { return matrix[home[v], node[c]] }
FILENAME == "topology" && $1 == "node" { for (b = 0; b < 8; b++) matrix[$2, 3 * b] = $(4 + b) }
FILENAME == "topology" && $1 == "cpu" { node[$2] = $4; capacity[$2] = $6 }
FILENAME == "topology" && $1 == "housekeeping" { housekeeping[$2] = 1 }
FILENAME == "topology" && $1 == "vector" { rate[$2] = $4; home[$2] = $6; from[$2] = to[$2] = $8 }
FILENAME == "topology" { next }
$1 == "Unplaced," { is_unplaced = 1 }
$1 in rate && listed[$1]++ { refuse($1 " is listed twice") }
$1 in rate && !is_unplaced { to[$1] = $5; moved++ }
$1 in rate && is_unplaced { to[$1] = "none"; reason[$1] = $0; unplaced++ }
$1 in capacity { printed[$1] = $5; if ($NF == "unplaced") printed_left[$1] = $(NF - 1) }
$2 == "vectors:" { summary = $0; gsub(",", "", summary) }
$1 == "Rate" { printed_before = $4; printed_cost = $6 }
END {
  for (v in rate) {
    before[from[v]] += rate[v]
    if (from[v] != "none" && node[from[v]] == home[v]) home_load[from[v]] += rate[v]
    if (to[v] == "none") {
      if (!(v in reason)) refuse(v " is on no CPU, and is not listed")
      if (from[v] != "none") left[from[v]] += rate[v]
      continue
    }
    if (!(to[v] in capacity) || to[v] in housekeeping) refuse(v " is not on a usable CPU")
    load[to[v]] += rate[v]
    if (to[v] != from[v]) arrived[to[v]] += rate[v]
    if (from[v] != "none") cost_before += rate[v] * distance(v, from[v])
    cost += rate[v] * distance(v, to[v])
  }
  for (c in capacity) {
    if (load[c] > capacity[c]) refuse("CPU " c " is overloaded")
    if (!(c in printed) || load[c] != printed[c]) refuse("the table is wrong for CPU " c)
    if (left[c] + 0 != printed_left[c] + 0) refuse("the unplaced load is wrong for CPU " c)
    if (left[c] && arrived[c]) refuse("CPU " c " has an unplaced vector, and took a new one")
    real = load[c] + left[c]
    if (real > capacity[c] && real > before[c]) refuse("following the plan overloads CPU " c)
    if (c in housekeeping) continue
    excess[c] = before[c] - capacity[c]
    to_shed += excess[c]
    if (capacity[c] > largest) largest = capacity[c]
    if (!left[c] && capacity[c] - load[c] > most_room) most_room = capacity[c] - load[c]
  }
  for (v in rate) {
    c = from[v]
    if (c != "none" && node[c] == home[v] && home_load[c] <= capacity[c] && !(c in housekeeping)) {
      if (to[v] != c) refuse(v " was settled, but did not stay")
    } else {
      unsettled[rate[v]] = unsettled[rate[v]] " " v
      if (!(c in excess)) to_shed += rate[v]
    }
  }
  for (v in reason) {
    if (rate[v] <= most_room) refuse(v " is unplaced, though a CPU has room for it")
    c = from[v]
    if (c in excess && load[c] + rate[v] <= capacity[c]) refuse(v " is unplaced, but fits where it is")
    expected = "no usable CPU has enough room left (the most is " (most_room + 0) ")"
    if (rate[v] > largest) {
      expected = "too busy for any usable CPU (the largest capacity is " largest ")"
      too_busy++
    }
    if (!index(reason[v], expected)) refuse("the reason is wrong in: " reason[v])
  }
  if (too_busy != 20) refuse(too_busy " vectors were too busy, and not 20")
  if (summary != "8000 vectors: " moved " moved " unplaced " unplaced") refuse("wrong: " summary)
  if (cost != printed_cost) refuse("the total is " cost ", and not " printed_cost)
  if (cost_before != printed_before) refuse("the total was " cost_before ", and not " printed_before)

  # No plan leaves out fewer than one that may split vectors among the CPUs that it can move to.
  # Leaving a vector out spares those its rate, but no more than its own CPU had to shed.
  for (r = 200000; r > 0; r--) {
    for (n = split(unsettled[r], names); n > 0; n--) {
      c = from[names[n]]
      relief = c in excess && excess[c] < r ? excess[c] : r
      if (c in excess) excess[c] -= relief
      if (r > largest) { to_shed -= relief; fewest++ } else reliefs[relief]++
    }
  }
  for (r = largest; r > 0; r--) {
    for (n = reliefs[r]; n > 0 && to_shed > 0; n--) { to_shed -= r; fewest++ }
  }

  # The bound is loose by the room that a closed CPU has no vectors of its own to fill exactly.
  if (unplaced < fewest || unplaced > 1.02 * fewest) refuse(unplaced " are unplaced, and the bound is " fewest)
  exit failed
}' topology plan
