import ./tiny_topology { tiny_topology }

test "a vector at home is settled, even if a visitor overloads its CPU" {
  var placement =
    Placement.new(tiny_topology([(0, 100), (1, 100)], [("a", 100, 0, 0), ("b", 1, 1, 0)]))
  expect placement.must_stay("a") and not placement.must_stay("b")
  expect placement.vectors["a"].cpu == 0 and placement.vectors["b"].cpu is none
  expect not placement.move("a", 1) and not placement.move("a", none)
}

test "vectors that overload their home CPU together aren't settled" {
  placement = Placement.new(tiny_topology([(0, 100)], [("a", 60, 0, 0), ("b", 41, 0, 0)]))
  expect not placement.must_stay("a") and not placement.must_stay("b")
  expect placement.room[0] == 100
}

test "a housekeeping CPU neither keeps nor takes a vector, even an idle one" {
  var placement = Placement.new(tiny_topology([(0, 100)], [("idle", 0, 0, 0)], housekeeping: [0]))
  expect placement.vectors["idle"].cpu is none
  expect not placement.move("idle", 0) and not placement.move("idle", 7)
}

test "a CPU fills to its capacity exactly, and a move frees its room" {
  vectors: List<(Str, Int, Int, Int?)> = [("a", 60, 0, none), ("b", 40, 0, none), ("c", 1, 0, none)]
  var placement = Placement.new(tiny_topology([(0, 100), (1, 100)], vectors))
  expect placement.move("a", 0) and placement.move("b", 0) and not placement.move("c", 0)
  expect placement.move("b", 1) and placement.move("c", 0)
  expect placement.room == Map.of_pairs([(0, 39), (1, 60)])
}

test "a CPU with a vector left out only takes its own vectors and idle ones, until that's placed" {
  vectors: List<(Str, Int, Int, Int?)> = [
    ("out", 90, 1, 0),
    ("own", 20, 1, 0),
    ("new", 1, 0, none),
    ("idle", 0, 0, none),
  ]
  var placement = Placement.new(tiny_topology([(0, 100), (1, 100)], vectors))
  expect placement.leave_out("out") and not placement.move("new", 0)
  expect placement.move("own", 0) and placement.move("idle", 0)
  expect placement.move("out", 1) and placement.move("new", 0) and not placement.is_draft()
}

test "a vector can't be left out on a CPU that has taken a new busy one" {
  var placement =
    Placement.new(tiny_topology([(0, 100)], [("own", 90, 1, 0), ("new", 20, 0, none)]))
  expect placement.move("new", 0) and not placement.leave_out("own")
  expect placement.move("new", none) and placement.leave_out("own")
}

test "a held vector stays like a settled one, but is only held where it is, and if it fits" {
  vectors: List<(Str, Int, Int, Int?)> = [
    ("held", 60, 1, 0),
    ("too much", 41, 1, 0),
    ("new", 1, 0, none),
    ("on housekeeping", 1, 0, 2),
  ]
  var placement =
    Placement.new(tiny_topology([(0, 100), (1, 100), (0, 100)], vectors, housekeeping: [2]))
  expect placement.hold("held") and placement.must_stay("held") and placement.room[0] == 40
  expect not placement.move("held", 1) and not placement.move("held", none)

  before = copy placement
  for name in ["too much", "new", "on housekeeping"] { expect not placement.hold(name) }
  expect placement == before
}
