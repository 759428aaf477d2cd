#!/bin/sh
# Checks that the built program, $PROGRAM, plans full servers in about the time of an ordinary one,
# though each vector has to wait for the room that another leaves.
set -eu
. "$(dirname "$0")/helpers/common.sh"

# Writes a server of 1,024 CPUs and 16 vectors for each, less one. Each vector's home is the next
# node. The arguments are the number of nodes, how far below 6,250 a rate may be, and whether the
# vectors are listed from the first CPU or the last.
full_server() {
  server 3 "nodes = $1; spread = $2; from = \"$3\""'
  nodes_and_cpus(nodes, 1024)
  for (v = 1; v < 16384; v++) {
    c = int((from == "first" ? v : 16384 - v) / 16)
    vector(6250 - draw(spread + 1), (int(c * nodes / 1024) + 1) % nodes, c)
  }'
}

# The CPUs of this one are half empty, so no vector waits. It sets the limit for this machine.
full_server 2 6249 first
set_limit 4 5 --effort 0

for shape in "2 0 first" "2 0 last" "2 1 first" "2 5 last" "4 0 first" "8 2 last"; do
  full_server $shape
  check "server $shape" 0 --effort 0
  expect_line "16,383 vectors: 16,383 moved, 0 unplaced"
done

# With one more vector than there's room for, each that's sent back to its own CPU evicts another.
# Such a server is packed several times over, so it gets longer.
limit=$((3 * limit))
for shape in "2 0 first" "8 2 last"; do
  full_server $shape
  printf 'vector %s rate 6250 home 0 cpu 5\n' x y >> topology
  check "overfull $shape" 1 --effort 0
  grep -q '^16,385 vectors: .* moved, 1 unplaced$' plan || refuse "not just one vector was left out"
done
