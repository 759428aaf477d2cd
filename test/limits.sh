#!/bin/sh
# Plans large servers that have limits with the built program, $PROGRAM. Then it follows each
# printed plan, and checks the result without any of the planner's code.
set -eu
scratch=$(mktemp -d)
trap 'rm -rf "$scratch"' EXIT
cd "$scratch"

# Writes a server of 8 nodes and 512 CPUs. The argument is awk code that adds its vectors.
server() {
  awk 'function draw(n) { seed = seed * 16807 % 2147483647; return seed % n }
  function vector(rate, home, cpu, limit) {
    print "vector", "q" count++, "rate", rate, "home", home, "cpu", cpu, limit
  }
  BEGIN {
    seed = 4
    for (a = 0; a < 8; a++) {
      row = "node " a " distances"
      for (b = 0; b < 8; b++) row = row " " (a == b ? 10 : 21)
      print row
    }
    for (c = 0; c < 512; c++) print "cpu", c, "node", int(c / 64), "capacity", 100000
    '"$1"'
  }' > topology
}

# Plans the server in time, and expects the rules to be kept with at most this many unplaced.
check() {
  name=$1 most=$2
  shift 2
  code=0
  timeout "$limit" "$PROGRAM" "$@" topology > plan || code=$?
  [ "$code" = $((most > 0)) ] || { echo "$name: exit code $code, in at most $limit s"; exit 1; }
  awk -v name="$name" -v most="$most" 'function refuse(why) { print name ": " why; failed = 1 }
  function allows(v, c,   ranges, ends, n, last) {
    if (kind[v] != "only") return kind[v] == "" || c == from[v]
    for (n = split(list[v], ranges, ","); n > 0; n--) {
      last = split(ranges[n], ends, "-")
      if (ends[1] <= c && c <= ends[last]) return 1
    }
  }
  FILENAME == "topology" && $1 == "vector" {
    rate[$2] = $4; from[$2] = to[$2] = $8; kind[$2] = $9; list[$2] = $10
    before[$8] += $4
    if ($9 == "fixed") fixed[$8] += $4
  }
  FILENAME == "topology" { next }
  $1 == "Unplaced," { is_unplaced = 1 }
  $1 in rate { to[$1] = is_unplaced ? "none" : $5 }
  END {
    for (v in rate) {
      if (to[v] == "none") {
        unplaced++
        left[from[v]] += rate[v]
        if (kind[v] == "fixed" && fixed[from[v]] <= 100000) refuse(v " is fixed and fits, but is unplaced")
        continue
      }
      if (!allows(v, to[v])) refuse(v " is outside its list")
      load[to[v]] += rate[v]
      if (to[v] != from[v]) arrived[to[v]] += rate[v]
    }
    for (c = 0; c < 512; c++) {
      real = load[c] + left[c]
      if (load[c] > 100000 || real > 100000 && real > before[c]) refuse("CPU " c " is overloaded")
      if (left[c] && arrived[c]) refuse("CPU " c " has an unplaced vector, and took a new one")
    }
    if (unplaced > most) refuse(unplaced " are unplaced, and not " most " or fewer")
    exit failed
  }' topology plan
}

expect_line() {
  grep -qxF -- "$1" plan || { echo "$name: expected '$1', but got: $(tail -3 plan)"; exit 1; }
}

# A crowded server with no limits sets the time limit for this machine.
server 'for (v = 0; v < 8000; v++) vector(draw(11400), 2 * draw(4) + (draw(3) == 0), draw(512))'
started=$(date +%s)
"$PROGRAM" topology > plan
limit=$((8 * ($(date +%s) - started) + 10))

# The busier vectors have to leave each node's first 32 CPUs to those that can only go there.
server 'for (n = 0; n < 8; n++) {
  for (c = 0; c < 64; c++) vector(10000, n, 64 * n + c, "fixed")
  for (v = 0; v < 448; v++) vector(6400, n, "none")
  for (v = 0; v < 448; v++) vector(6000, n, "none", "only " 64 * n "-" 64 * n + 31)
}'
check "half nodes" 0
expect_line "7,680 vectors: 7,168 moved, 0 unplaced"
expect_line "Rate times distance: 51200000 before, 495616000 after"

# Every CPU is full but the last, and its vectors can only move on to the next.
server 'for (v = 0; v < 16; v++) {
  vector(6250, 0, "none", "only 0")
  for (c = 0; c < 511; c++) vector(6250, 7 - int(c / 64), c, "only " c "-" c + 1)
}'
check "one long chain" 0 --effort 0

# Every CPU but one is full, and each vector waits for room on one of two CPUs at its home node.
server 'for (v = 1; v < 8192; v++) {
  c = int(v / 16)
  vector(6250, (int(c / 64) + 1) % 8, c, "only " c "," (c + 64) % 512 "," (c + 65) % 512)
}'
check "waiting" 0 --effort 0

# The vectors fill each CPU to 97%, but are then scattered. Most may only go back, or to one other.
server 'for (c = 0; c < 512; c++) {
  vector(5000, draw(8), c, "fixed")
  for (room = 92000; room > 0; room -= rate) {
    rate = 1 + draw(12000)
    if (rate > room) rate = room
    from = draw(512)
    home = (int(from / 64) + 1 + draw(7)) % 8
    vector(rate, home, from, draw(8) ? "only " c "," draw(512) : "")
  }
}'
check "scattered" 0

# Each node's first 16 CPUs hold its 256 smaller vectors exactly, so its 16 busier ones are the
# fewest that can be left out. Those that can go anywhere are busier still, and start on those CPUs.
server 'for (n = 0; n < 8; n++) {
  list = "only " 64 * n "-" 64 * n + 15
  for (v = 0; v < 272; v++) vector(v < 16 ? 9000 + draw(900) : 6250, n, "none", list)
  for (v = 0; v < 320; v++) vector(10000 + draw(4000), (n + 1) % 8, 64 * n + v % 16)
}'
check "overfull lists" 128

# This one needs about 101% of its capacity, and most of its vectors are outside their lists. So a
# careless choice of what to leave out closes CPU after CPU, until half of them are unplaced.
server 'for (v = 0; v < 8000; v++) {
  first = 64 * draw(8)
  vector(draw(12950), draw(8), draw(512), draw(5) < 3 ? "only " first "-" first + 63 : "")
}'
check "overfull server" 100

# Node 0's vectors need 4600 more than it has, and only node 5 could do without one of its CPUs.
server 'for (n = 0; n < 8; n++) {
  for (room = n == 0 ? 6404600 : n == 5 ? 6200000 : 6370000; room > 0; room -= rate) {
    rate = 1 + draw(12800)
    if (rate > room) rate = room
    vector(rate, n, draw(512), "only " 64 * n "-" 64 * n + 63)
  }
}'
check "one short node" 1

# Each hot vector can go home if 20 small ones move to the other CPU in their list.
server 'for (c = 0; c < 256; c += 2) {
  vector(90000, int(c / 64), 256 + c)
  for (v = 0; v < 60; v++) vector(1000, 7, c + v % 2, "only " c "-" c + 1)
}'
check "hot vectors" 0
expect_line "7,808 vectors: 2,688 moved, 0 unplaced"
expect_line "Rate times distance: 403200000 before, 276480000 after"
