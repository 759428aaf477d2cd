// Why `descend` ends.
part of greedy

// Orders one vector's places as Score does, but by a single number that's never negative.
spec fn badness(topology: Topology, name: Str, to: CpuId?) -> Int {
  claim result >= 0

  vector = topology.vectors.get(name) else return 0
  if to is some(id) and topology.cpus.has(id) {
    distance = Int(topology.distance(vector.home, id))
    moves = Int(vector.cpu != id)
    if vector.rate > 0 { 2 * distance + moves } else { moves * (1 << 32) + distance }
  } else {
    1 << 34
  }
}

spec fn total_badness(topology: Topology, plan: Assignment) -> Int {
  claim result >= 0

  topology.vectors.keys().sum(name => badness(topology, name, cpu_of(plan, name)))
}

proof fn better_move_lowers_total(
  topology: Topology,
  before: Assignment,
  after: Assignment,
  moved: Str,
) {
  require topology.vectors.has(moved)
  require badness(topology, moved, cpu_of(after, moved))
    < badness(topology, moved, cpu_of(before, moved))
  require every name, _ in topology.vectors {
    name == moved or cpu_of(after, name) == cpu_of(before, name)
  }

  claim total_badness(topology, after) < total_badness(topology, before)

  spec names = topology.vectors.keys()
  if names.find_where(name => name == moved) is some(at) {
    sum_differs_at(
      names,
      at,
      name => badness(topology, name, cpu_of(after, name)),
      name => badness(topology, name, cpu_of(before, name)),
    )
  }
}
