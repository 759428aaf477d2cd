#!/bin/sh
# Plans large servers that have quiet vectors with the built program, $PROGRAM. Then it follows each
# printed plan, and checks the result without any of the planner's code.
set -eu
scratch=$(mktemp -d)
trap 'rm -rf "$scratch"' EXIT
cd "$scratch"

# Writes a server of 8 nodes and 512 CPUs. The argument is awk code that adds its vectors.
server() {
  awk 'function draw(n) { seed = seed * 16807 % 2147483647; return seed % n }
  function vector(rate, home, cpu) { print "vector", "q" count++, "rate", rate, "home", home, "cpu", cpu }
  BEGIN {
    seed = 5
    for (a = 0; a < 8; a++) {
      row = "node " a " distances"
      for (b = 0; b < 8; b++) row = row " " (a == b ? 10 : 21)
      print row
    }
    for (c = 0; c < 512; c++) print "cpu", c, "node", int(c / 64), "capacity", 100000
    '"$1"'
  }' > topology
}

# Plans the server in time with this least rate, and expects this exit code and the rules to be kept.
check() {
  name=$1 min_rate=$2 code=0
  timeout "$limit" "$PROGRAM" --min-rate "$min_rate" topology > plan || code=$?
  [ "$code" = "$3" ] || { echo "$name: exit code $code, in at most $limit s"; exit 1; }
  awk -v name="$name" -v min_rate="$min_rate" 'function refuse(why) { print name ": " why; failed = 1 }
  FILENAME == "topology" && $1 == "vector" {
    rate[$2] = $4; from[$2] = to[$2] = $8; is_home[$2] = $6 == int($8 / 64)
    if (is_home[$2]) home_load[$8] += $4
  }
  FILENAME == "topology" { next }
  $1 == "Unplaced," { is_unplaced = 1 }
  $1 in rate { to[$1] = is_unplaced ? "none" : $5 }
  END {
    for (v in rate) {
      c = from[v]
      load[to[v]] += rate[v]
      is_settled = is_home[v] && home_load[c] <= 100000
      if (is_settled && to[v] != c) refuse(v " was settled, but did not stay")
      if (to[v] == c && (is_settled || rate[v] < min_rate)) kept[c] += rate[v]
    }
    for (c = 0; c < 512; c++) if (load[c] > 100000) refuse("CPU " c " is overloaded")
    for (v in rate) {
      c = from[v]
      if (rate[v] < min_rate && to[v] != c && kept[c] + rate[v] <= 100000) refuse(v " could have stayed")
    }
    exit failed
  }' topology plan
}

expect_line() {
  grep -qxF -- "$1" plan || { echo "$name: expected '$1', but got: $(tail -3 plan)"; exit 1; }
}

# A crowded server sets the time limit for this machine, when it's planned without the option. With
# it, some of its CPUs can't hold all their quiet vectors.
server 'for (v = 0; v < 8000; v++) vector(draw(11400), 2 * draw(4) + (draw(3) == 0), draw(512))'
started=$(date +%s)
"$PROGRAM" topology > plan
limit=$((8 * ($(date +%s) - started) + 10))
check "most are quiet" 10000 0
check "all are quiet" 9223372036854775807 0

server 'for (v = 0; v < 8000; v++) vector(draw(14000), draw(8), draw(512))'
check "overfull" 10000 1

# Each vector's home is the next node, and just the large ones go there.
server 'for (v = 0; v < 8192; v++) vector(v % 16 < 4 ? 20000 : 100, (int(v / 1024) + 1) % 8, int(v / 16))'
check "next node" 1000 0
expect_line "8,192 vectors: 2,048 moved, 0 unplaced"
expect_line "Rate times distance: 873062400 before, 422502400 after"
went_home=$(awk '/^q/ && $2 == 20000 && $3 == int($5 / 64)' plan | wc -l)
[ "$went_home" -eq 2048 ] || { echo "$name: $went_home large vectors went home"; exit 1; }

# One CPU in 8 is crowded. Just its two smallest vectors fit elsewhere, and both have to leave.
server 'for (c = 0; c < 512; c++) {
  home = (int(c / 64) + 1) % 8
  for (v = 0; v < 16; v++) vector(c % 8 || v ? 6000 : 9000, home, c)
  if (c % 8 == 0) for (v = 0; v < 2; v++) vector(2000, home, c)
}'
check "crowded" 1000000000 0
expect_line "8,320 vectors: 128 moved, 0 unplaced"
