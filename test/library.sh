#!/bin/sh
# Adds the library to a new project, as its users would, and runs README.md's example there.
set -eu

library=$(cd "$(dirname "$0")/.." && pwd)
project=$(mktemp -d)
trap 'rm -rf "$project"' EXIT
cd "$project"

stet new . tool empty > /dev/null
stet add "$library" ops/irqplan
awk '/^```/ { is_code = $0 == "```stet"; next } is_code' "$library/README.md" > src/main.stet
printed=$(stet run src/main.stet)
[ "$printed" = "pin eth0-rx-0 to CPU 0" ] || { echo "the example printed: $printed"; exit 1; }

# The same vector with each limit, as README.md words them.
cp src/main.stet example
for limit in ':fixed' ':only(CpuList.new([CpuRange { first: 1, last: 5 }]))'; do
  case $limit in :only*) echo 'import ops/irqplan/cpu_list { CpuList, CpuRange }' ;; esac > src/main.stet
  sed "s/home: 0, cpu: 1 }/home: 0, cpu: 1, limit: $limit }/" example >> src/main.stet
  printed=$(stet run src/main.stet)
  [ "$printed" = "" ] || { echo "with $limit, the example printed: $printed"; exit 1; }
done

# And as a quiet vector.
sed "s/make_plan(topology)/make_plan(topology, min_rate: 60_001)/" example > src/main.stet
printed=$(stet run src/main.stet)
[ "$printed" = "" ] || { echo "with a min_rate, the example printed: $printed"; exit 1; }
