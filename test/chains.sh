#!/bin/sh
# Checks that the built program, $PROGRAM, plans full servers in about the time of an ordinary one,
# though each vector has to wait for the room that another leaves.
set -eu
scratch=$(mktemp -d)
trap 'rm -rf "$scratch"' EXIT
cd "$scratch"

# Prints a server of 1,024 CPUs and 16 vectors for each, less one. Each vector's home is the next
# node. The arguments are the number of nodes, how far below 6,250 a rate may be, and whether the
# vectors are listed from the first CPU or the last.
server() {
  awk -v nodes="$1" -v spread="$2" -v from="$3" '
  function draw(n) { seed = seed * 16807 % 2147483647; return seed % n }
  BEGIN {
    seed = 3
    for (a = 0; a < nodes; a++) {
      row = "node " a " distances"
      for (b = 0; b < nodes; b++) row = row " " (a == b ? 10 : 21)
      print row
    }
    for (c = 0; c < 1024; c++) print "cpu", c, "node", int(c * nodes / 1024), "capacity", 100000
    for (v = 1; v < 16384; v++) {
      c = int((from == "first" ? v : 16384 - v) / 16)
      home = (int(c * nodes / 1024) + 1) % nodes
      print "vector", "q" v, "rate", 6250 - draw(spread + 1), "home", home, "cpu", c
    }
  }'
}

# The CPUs of this one are half empty, so no vector waits. It sets the limit for this machine.
server 2 6249 first > topology
started=$(date +%s)
"$PROGRAM" --effort 0 topology > plan
limit=$((4 * ($(date +%s) - started) + 5))

for shape in "2 0 first" "2 0 last" "2 1 first" "2 5 last" "4 0 first" "8 2 last"; do
  server $shape > topology
  timeout "$limit" "$PROGRAM" --effort 0 topology > plan ||
    { echo "server $shape: planning failed, or took $limit s"; failed=1; }
  grep -q '^16,383 vectors: 16,383 moved, 0 unplaced$' plan ||
    { echo "server $shape: not every vector was moved"; failed=1; }
done

# With one more vector than there's room for, each that's sent back to its own CPU evicts another.
# Such a server is packed several times over, so it gets longer.
for shape in "2 0 first" "8 2 last"; do
  server $shape > topology
  printf 'vector %s rate 6250 home 0 cpu 5\n' x y >> topology
  code=0
  timeout $((3 * limit)) "$PROGRAM" --effort 0 topology > plan || code=$?
  [ "$code" = 1 ] || { echo "overfull $shape: planning failed, or took $((3 * limit)) s"; failed=1; }
  grep -q '^16,385 vectors: .* moved, 1 unplaced$' plan ||
    { echo "overfull $shape: not just one vector was left out"; failed=1; }
done

exit "${failed:-0}"
