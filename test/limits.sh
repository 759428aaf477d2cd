#!/bin/sh
# Checks the plans for large servers that have limits, and how long they take.
set -eu
. "$(dirname "$0")/helpers/common.sh"

# A server with no limits sets the time limit for this machine.
server 4 'nodes_and_cpus(8, 512)
uneven_vectors()'
set_limit 8 10

# The busier vectors have to leave each node's first 32 CPUs to those that can only go there.
server 4 'nodes_and_cpus(8, 512)
for (n = 0; n < 8; n++) {
  for (c = 0; c < 64; c++) vector(10000, n, 64 * n + c, "fixed")
  for (v = 0; v < 448; v++) vector(6400, n, "none")
  for (v = 0; v < 448; v++) vector(6000, n, "none", "only " 64 * n "-" 64 * n + 31)
}'
check "half nodes" 0
expect_line "7,680 vectors: 7,168 moved, 0 unplaced"
expect_line "Rate times distance: 51200000 before, 495616000 after"

# Every CPU is full but the last, and its vectors can only move on to the next.
server 4 'nodes_and_cpus(8, 512)
for (v = 0; v < 16; v++) {
  vector(6250, 0, "none", "only 0")
  for (c = 0; c < 511; c++) vector(6250, 7 - int(c / 64), c, "only " c "-" c + 1)
}'
check "one long chain" 0 --effort 0

# Every CPU but one is full, and each vector waits for room on one of two CPUs at its home node.
server 4 'nodes_and_cpus(8, 512)
for (v = 1; v < 8192; v++) {
  c = int(v / 16)
  vector(6250, (int(c / 64) + 1) % 8, c, "only " c "," (c + 64) % 512 "," (c + 65) % 512)
}'
check "waiting" 0 --effort 0

# The vectors fill each CPU to 97%, but are then scattered. Most may only go back, or to one other.
server 4 'nodes_and_cpus(8, 512)
for (c = 0; c < 512; c++) {
  vector(5000, draw(8), c, "fixed")
  for (room = 92000; room > 0; room -= rate) {
    rate = 1 + draw(12000)
    if (rate > room) rate = room
    from = draw(512)
    home = (int(from / 64) + 1 + draw(7)) % 8
    vector(rate, home, from, draw(8) ? "only " c "," draw(512) : "")
  }
}'
check "scattered" 0

# Each node's first 16 CPUs hold its 256 smaller vectors exactly, so its 16 busier ones are the
# fewest that can be left out. Those that can go anywhere are busier still, and start on those CPUs.
server 4 'nodes_and_cpus(8, 512)
for (n = 0; n < 8; n++) {
  list = "only " 64 * n "-" 64 * n + 15
  for (v = 0; v < 272; v++) vector(v < 16 ? 9000 + draw(900) : 6250, n, "none", list)
  for (v = 0; v < 320; v++) vector(10000 + draw(4000), (n + 1) % 8, 64 * n + v % 16)
}'
check "overfull lists" 1
expect_at_most_unplaced 128

# This one needs about 101% of its capacity, and most of its vectors are outside their lists. So a
# careless choice of what to leave out closes CPU after CPU, until half of them are unplaced.
server 4 'nodes_and_cpus(8, 512)
for (v = 0; v < 8000; v++) {
  first = 64 * draw(8)
  vector(draw(12950), draw(8), draw(512), draw(5) < 3 ? "only " first "-" first + 63 : "")
}'
check "overfull server" 1
expect_at_most_unplaced 100

# Node 0's vectors need 4600 more than it has, and only node 5 could do without one of its CPUs.
server 4 'nodes_and_cpus(8, 512)
for (n = 0; n < 8; n++) {
  for (room = n == 0 ? 6404600 : n == 5 ? 6200000 : 6370000; room > 0; room -= rate) {
    rate = 1 + draw(12800)
    if (rate > room) rate = room
    vector(rate, n, draw(512), "only " 64 * n "-" 64 * n + 63)
  }
}'
check "one short node" 1
expect_at_most_unplaced 1

# Each hot vector can go home if 20 small ones move to the other CPU in their list.
server 4 'nodes_and_cpus(8, 512)
for (c = 0; c < 256; c += 2) {
  vector(90000, int(c / 64), 256 + c)
  for (v = 0; v < 60; v++) vector(1000, 7, c + v % 2, "only " c "-" c + 1)
}'
check "hot vectors" 0
expect_line "7,808 vectors: 2,688 moved, 0 unplaced"
expect_line "Rate times distance: 403200000 before, 276480000 after"
