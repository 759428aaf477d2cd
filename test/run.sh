#!/bin/sh
# Tests the output and exit codes of the built program, $PROGRAM.
set -eu
project=$(cd "$(dirname "$0")/.." && pwd)
. "$(dirname "$0")/helpers/common.sh"

# Runs a command, saves what it prints in the files out and err, and checks its exit code.
expect_exit() {
  expected_code=$1
  shift
  code=0
  "$@" > out 2> err || code=$?
  if [ "$code" != "$expected_code" ]; then
    echo "$*: expected exit code $expected_code, but got $code: $(cat err)"
    exit 1
  fi
}

expect_text() {
  grep -qF -- "$2" "$1" || { echo "expected '$2' in $1, but got: $(cat "$1")"; exit 1; }
}

cat > topology <<'END'
node 0 distances 10 21
node 1 distances 21 10
cpu 0 node 0 capacity 100
cpu 1 node 1 capacity 100
vector a rate 60 home 0 cpu 1
END
expect_exit 0 "$PROGRAM" topology
expect_text out 'Rate times distance: 1260 before, 600 after'

echo 'vector b rate 101 home 0 cpu 1' >> topology
expect_exit 1 "$PROGRAM" < topology
expect_text out '2 vectors: 1 moved, 1 unplaced'

if [ -w /dev/full ]; then
  expect_exit 3 sh -c '"$PROGRAM" topology > /dev/full'
  expect_text err 'the output is incomplete'
fi

expect_exit 2 "$PROGRAM" missing
expect_text err 'no such file or folder'

expect_exit 0 "$PROGRAM" --help
expect_text out usage
expect_text out '--min-rate N'

# README.md's first two blocks are the example's file and its plan.
readme_block() {
  awk -v wanted="$1" '/^```/ { fences++; next } fences == 2 * wanted - 1' "$project/README.md"
}
readme_block 1 | diff - "$project/examples/two-sockets.topology"
expect_exit 1 "$PROGRAM" "$project/examples/two-sockets.topology"
readme_block 2 | diff - out
