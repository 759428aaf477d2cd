#!/bin/sh
# Checks the plans for large servers that have quiet vectors, and how long they take.
set -eu
. "$(dirname "$0")/helpers/common.sh"

# This server sets the time limit for this machine, when it's planned without the option. With it,
# some of its CPUs can't hold all their quiet vectors.
server 5 'nodes_and_cpus(8, 512)
uneven_vectors()'
set_limit 8 10
check "most are quiet" 0 --min-rate 10000
check "all are quiet" 0 --min-rate 9223372036854775807

server 5 'nodes_and_cpus(8, 512)
for (v = 0; v < 8000; v++) vector(draw(14000), draw(8), draw(512))'
check "overfull" 1 --min-rate 10000

# Each vector's home is the next node, and just the large ones go there.
server 5 'nodes_and_cpus(8, 512)
for (v = 0; v < 8192; v++) vector(v % 16 < 4 ? 20000 : 100, (int(v / 1024) + 1) % 8, int(v / 16))'
check "next node" 0 --min-rate 1000
expect_line "8,192 vectors: 2,048 moved, 0 unplaced"
expect_line "Rate times distance: 873062400 before, 422502400 after"
went_home=$(awk '/^q/ && $2 == 20000 && $3 == int($5 / 64)' plan | wc -l)
[ "$went_home" -eq 2048 ] || refuse "$went_home large vectors went home"

# One CPU in 8 is crowded. Just its two smallest vectors fit elsewhere, and both have to leave.
server 5 'nodes_and_cpus(8, 512)
for (c = 0; c < 512; c++) {
  home = (int(c / 64) + 1) % 8
  for (v = 0; v < 16; v++) vector(c % 8 || v ? 6000 : 9000, home, c)
  if (c % 8 == 0) for (v = 0; v < 2; v++) vector(2000, home, c)
}'
check "crowded" 0 --min-rate 1000000000
expect_line "8,320 vectors: 128 moved, 0 unplaced"
