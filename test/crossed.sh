#!/bin/sh
# Checks that the built program, $PROGRAM, plans a full server in about the time of an ordinary one.
set -eu

# 1,024 CPUs are full but for one place, and each vector is on the other socket.
awk 'BEGIN {
  print "node 0 distances 10 21"
  print "node 1 distances 21 10"
  for (c = 0; c < 1024; c++) print "cpu", c, "node", int(c / 512), "capacity", 100000
  for (v = 1; v < 16384; v++) print "vector", "q" v, "rate", 6250, "home", 1 - int(v / 8192), "cpu", int(v / 16)
}' > topology

timeout 30 "$PROGRAM" --effort 0 topology > plan || { echo "planning failed, or took 30 s"; exit 1; }
grep -q '^16,383 vectors: 16,383 moved, 0 unplaced$' plan
