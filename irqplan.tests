import ./src/tiny_topology { only, tiny_topology }

// --- Where single vectors go ---

test "an empty server needs nothing" {
  expect make_plan(tiny_topology([], []))
    == Plan { vectors: Map(), moves: Map(), unplaced: Map(), is_optimal: true }
}

test "a vector goes home if there's room, and otherwise to the nearest node with room" {
  plan =
    make_plan(tiny_topology([(0, 100), (1, 100), (2, 900)], [("a", 80, 0, 2), ("b", 70, 0, 2)]))
  expect plan.moves == Map.of_pairs([("a", 0), ("b", 1)])
}

test "a vector isn't moved to a CPU that's no nearer" {
  plan = make_plan(tiny_topology([(0, 100), (2, 900)], [("a", 100, 1, 0), ("idle", 0, 2, 0)]))
  expect plan.moves.is_empty()
}

test "a settled vector stays, even if a busier one would gain more from its place" {
  plan = make_plan(tiny_topology([(0, 100), (2, 100)], [("small", 10, 0, 0), ("large", 95, 0, 1)]))
  expect plan.moves.is_empty() and plan.unplaced.is_empty()
}

test "an overloaded CPU sheds only what it has to" {
  plan = make_plan(
    tiny_topology([(0, 100), (0, 100)], [("a", 30, 0, 0), ("b", 90, 0, 0), ("c", 30, 0, 0)])
  )
  expect plan.moves == Map.of_pairs([("b", 1)])
}

test "vectors leave a housekeeping CPU, and spread over the nearest others" {
  cpus = [(0, 100), (1, 900), (0, 100), (0, 100)]
  plan = make_plan(
    tiny_topology(cpus, [("a", 20, 0, 0), ("b", 10, 0, 0), ("idle", 0, 0, 0)], housekeeping: [0])
  )
  expect plan.moves == Map.of_pairs([("a", 2), ("b", 3), ("idle", 3)])
}

test "each unplaced vector has its reason" {
  vectors: List<(Str, Int, Int, Int?)> = [("a", 60, 0, 1), ("b", 100, 0, 0), ("c", 101, 0, 0)]
  expect make_plan(tiny_topology([(0, 900), (0, 100)], vectors, housekeeping: [0])).unplaced
    == Map.of_pairs([("b", Reason.no_room(40)), ("c", Reason.too_large(100))])
  expect make_plan(tiny_topology([(0, 900)], [("idle", 0, 0, 0)], housekeeping: [0])).unplaced
    == Map.of_pairs([("idle", Reason.no_usable_cpu)])
}

test "the largest rates don't overflow" {
  most = Int.max_value()
  plan = make_plan(
    tiny_topology([(0, most), (2, most)], [("a", most, 0, 1), ("b", most, 2, 1), ("c", most, 1, 1)])
  )
  expect plan.moves == Map.of_pairs([("a", 0)]) and plan.unplaced.keys() == ["c"]
}

// --- Moving several vectors, and choosing what to leave out ---

test "two vectors that block each other's home are swapped" {
  plan = make_plan(tiny_topology([(0, 100), (1, 100)], [("a", 90, 0, 1), ("b", 90, 1, 0)]))
  expect plan.moves == Map.of_pairs([("a", 0), ("b", 1)]) and plan.is_optimal
}

test "small vectors make way for a large one that fits nowhere else" {
  plan = make_plan(
    tiny_topology([(0, 100), (0, 50)], [("a", 20, 0, 0), ("b", 90, 0, 0), ("c", 20, 0, 0)])
  )
  expect plan.moves == Map.of_pairs([("a", 1), ("c", 1)]) and plan.unplaced.is_empty()
}

test "many small vectors go farther from home for a large one, but only if the total falls" {
  // Each step to the next node costs 10, so it pays if the small ones that leave add up to less.
  (capacity, moves) = each((100, 21), (80, 0))
  var topology = tiny_topology([(1, capacity), (2, 100)], [("large", 30, 1, 1)])
  for at in 0..min(capacity, 90) {
    topology.add_vector("{at}", Vector { rate: 1, home: 0, cpu: 0 })
  }

  expect make_plan(topology, 1).moves.size == moves
}

test "if not all fit, the fewest vectors are left out, and then the least rate" {
  vectors: List<(Str, Int, Int, Int?)> = [
    ("a", 100, 0, 0),
    ("b", 40, 0, 0),
    ("c", 45, 0, 0),
    ("d", 50, 0, 0),
  ]
  expect make_plan(tiny_topology([(0, 100)], vectors)).unplaced.keys() == ["a", "b"]
}

test "one large vector is left out, and not two small ones, even with no effort" {
  // Each of 20 CPUs has 300, and there's an empty one for each, which holds the 100 or two 50s.
  var topology = tiny_topology(List.filled(40, (0, 100)), [])
  for id in 0..20 {
    topology.add_vector("{id}: a", Vector { rate: 100, home: 1, cpu: id })
    for name in ["b", "c", "d", "e"] {
      topology.add_vector("{id}: {name}", Vector { rate: 50, home: 1, cpu: id })
    }
  }

  plan = make_plan(topology, 0)
  expect plan.unplaced.keys() == List.filled_by(20, id => "{id}: a")
}

test "a crowded server is packed afresh, if leaving vectors in place would strand others" {
  // Each CPU now has one small vector, and each large one needs a whole CPU.
  var topology = tiny_topology(List.filled(60, (0, 100)), [])
  for at in 0..60 {
    topology.add_vector("small {at}", Vector { rate: 50, home: 1, cpu: at })
  }

  for at in 0..30 {
    topology.add_vector("large {at}", Vector { rate: 100, home: 1 })
  }

  plan = make_plan(topology)
  expect plan.unplaced.is_empty()
}

test "a large vector is placed, though it takes the room that's left on many CPUs" {
  // Each CPU has 10 left. Four 25s fill a CPU, and so do two 30s and two 20s, which frees several.
  var topology = tiny_topology(List.filled(64, (0, 100)), [("large", 90, 1, none)])
  for id in 0..64 {
    for rate in [15, 20, 25, 30] {
      topology.add_vector("{id}: {rate}", Vector { rate, home: 1, cpu: id })
    }
  }

  plan = make_plan(topology)
  expect plan.unplaced.is_empty()

  // It takes the room of 9 CPUs, so most of the 64 can be left alone.
  expect plan.moves.size <= 16 * 4 + 1
}

test "on a full server that's too large to search whole, vectors are swapped home" {
  // Every vector is on the wrong node, and none can move alone. Packing them afresh fails too,
  // since it pairs the 45s.
  var topology = tiny_topology(List.filled_by(16, id => (id % 2, 100)), [])
  for id in 0..16 {
    for rate in [45, 30, 25] {
      topology.add_vector("{id}: {rate}", Vector { rate, home: 1 - id % 2, cpu: id })
    }
  }

  expect make_plan(topology, 0).moves.is_empty()
  plan = make_plan(topology)
  expect plan.vectors.all((_, vector) => vector.cpu is some(id) and id % 2 == vector.home)
  expect plan.is_optimal
}

// --- Limits ---

test "vectors with short lists are packed before those that can go anywhere, even with no effort" {
  // The 45s would fill the first 20 CPUs best, but the 30s need all of those.
  var topology = tiny_topology(List.filled_by(40, id => (0, if id < 20 { 90 } else { 100 })), [])
  for at in 0..40 {
    topology.add_vector("free {at}", Vector { rate: 45, home: 0 })
  }

  for at in 0..60 {
    topology.add_vector("kept {at}", Vector { rate: 30, home: 0, limit: only(0, 19) })
  }

  plan = make_plan(topology, 0)
  expect plan.unplaced.is_empty() and plan.is_optimal
}

test "a list that's overfull loses its busiest vectors, and no others, even with no effort" {
  // The first 10 CPUs hold the hundred 10s, or the 50s and half of the 10s.
  var topology = tiny_topology(List.filled(40, (0, 100)), [])
  for at in 0..25 {
    topology.add_vector("free {at}", Vector { rate: 90, home: 1 })
  }

  for at in 0..10 {
    topology.add_vector("50: {at}", Vector { rate: 50, home: 1, limit: only(0, 9) })
  }

  for at in 0..100 {
    topology.add_vector("10: {at}", Vector { rate: 10, home: 1, limit: only(0, 9) })
  }

  expect make_plan(topology, each(0, 1)).unplaced.keys() == List.filled_by(10, at => "50: {at}")
}

test "the vector that's left out isn't one whose CPU the others need" {
  // Each CPU's vectors have to move on to the next one, so closing any would strand them all. The
  // only way to make room for the one too many is to leave out the vector that's on no CPU.
  var topology = tiny_topology(List.filled(40, (0, 100)), [])
  topology.add_vector("new", Vector { rate: 10, home: 1, limit: only(0, 39) })
  for id in 0..40 {
    next = only((id + 1) % 40, (id + 1) % 40)
    for rate in [30, 70] {
      topology.add_vector("{id}: {rate}", Vector { rate, home: 1, cpu: id, limit: next })
    }
  }

  expect make_plan(topology, each(0, 1)).unplaced.keys() == ["new"]
}

test "closing a CPU that no vector may use is no reason to keep a large one" {
  // The first CPU holds the rates from 1 to 13.
  var topology = tiny_topology(List.filled(40, (0, 91)), [])
  for id in 1..40 {
    for rate in [id, 50] {
      topology.add_vector("{id}: {rate}", Vector { rate, home: 1, cpu: id, limit: only(0, 0) })
    }
  }

  expect make_plan(topology, 0).moves.size == 13
}

test "fixed vectors that overload their CPUs lose the fewest, and then the least rate" {
  var topology = tiny_topology(List.filled(20, (0, 100)), [])
  for id in 0..20 {
    for rate in [10, 25, 40, 45] {
      topology.add_vector("{id}: {rate}", Vector { rate, home: 1, cpu: id, limit: :fixed })
    }
  }

  expect make_plan(topology, each(0, 1)).unplaced
    == Map.of(List.filled_by(20, id => id), id => ("{id}: 25", Reason.fixed_overload))
}

test "fixed vectors that don't fit together have no priority over a CPU's other vectors" {
  var topology = tiny_topology([(0, 100)], [("other", 50, 1, 0)])
  topology.add_vector("a", Vector { rate: 60, home: 0, cpu: 0, limit: :fixed })
  topology.add_vector("b", Vector { rate: 45, home: 0, cpu: 0, limit: :fixed })
  expect make_plan(topology, min_rate: each(0, 51)).unplaced.keys() == ["a"]
}

// --- Quiet vectors ---

test "a vector below the least rate stays, and one at it doesn't" {
  topology = tiny_topology(
    [(0, 100_000), (1, 100_000), (1, 50_000)],
    [("rx", 60_000, 1, 0), ("tx", 1000, 0, 1), ("sata", 999, 1, 0)],
  )
  plan = make_plan(topology, each(0, default_effort), min_rate: 1000)
  expect plan.moves == Map.of_pairs([("rx", 1), ("tx", 0)]) and plan.is_optimal
  expect make_plan(topology, min_rate: each(0, 999)) == make_plan(topology)
}

test "a quiet vector still leaves a housekeeping CPU, and one that's outside its list" {
  var topology = tiny_topology([(0, 100), (0, 100), (1, 100)], [("a", 1, 1, 0)], housekeeping: [0])
  topology.add_vector("b", Vector { rate: 1, home: 1, cpu: 2, limit: only(0, 1) })
  plan = make_plan(topology, each(0, 1), min_rate: 10)
  expect plan.moves == Map.of_pairs([("a", 2), ("b", 1)]) and plan.is_optimal
}

test "a quiet vector makes way for a settled one, but the others that fit stay" {
  var topology =
    tiny_topology([(0, 100), (1, 100)], [("a", 6, 1, 0), ("b", 3, 1, 0), ("c", 2, 1, 0)])
  topology.add_vector(
    "settled",
    each(Vector { rate: 95, home: 0, cpu: 0 }, Vector { rate: 95, home: 1, cpu: 0, limit: :fixed }),
  )
  expect make_plan(topology, each(0, 1), min_rate: 10).moves == Map.of_pairs([("a", 1)])
}

test "quiet vectors that overload a CPU shed only what they have to, and not one that can't go" {
  var topology = tiny_topology([(0, 100), (1, 900)], [("a", 20, 1, 0), ("b", 30, 1, 0)])
  topology.add_vector("c", Vector { rate: 60, home: 1, cpu: 0, limit: only(0, 0) })
  plan = make_plan(topology, each(0, 1), min_rate: 100)
  expect plan.moves == Map.of_pairs([("b", 1)]) and plan.unplaced.is_empty()
}

test "the quiet vector that leaves a crowded CPU is one that fits elsewhere" {
  topology = tiny_topology([(0, 100), (1, 45)], [("a", 70, 1, 0), ("b", 40, 1, 0)])
  plan = make_plan(topology, min_rate: 100)
  expect plan.moves == Map.of_pairs([("b", 1)]) and plan.unplaced.is_empty() and plan.is_optimal
  expect not make_plan(topology, 0, min_rate: 100).is_optimal
}

test "two quiet vectors don't leave a crowded CPU where one will do, though they'd gain more" {
  topology = tiny_topology([(0, 70), (1, 100)], [("a", 50, 1, 0), ("b", 30, 1, 0), ("c", 30, 1, 0)])
  plan = make_plan(topology, min_rate: 100)
  expect plan.moves == Map.of_pairs([("a", 1)]) and not plan.is_optimal
}

test "quiet fixed vectors that overload their CPU lose the least rate, as others do" {
  var topology = tiny_topology([(0, 100)], [])
  for rate in [60, 70] {
    topology.add_vector("{rate}", Vector { rate, home: 0, cpu: 0, limit: :fixed })
  }

  expect make_plan(topology, min_rate: 100) == make_plan(topology)
}
