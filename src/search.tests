import ./tiny_topology { tiny_topology }

test "the search works around a held vector, and knows when that leaves nothing better" {
  topology =
    tiny_topology([(0, 100), (1, 100), (2, 100)], [("held", 10, 1, 0), ("large", 95, 0, 2)])
  var placement = Placement.new(topology)
  expect placement.hold("held") and place_lifted(edit placement, each(0, 1_000_000))
  expect placement.vectors["held"].cpu == 0 and placement.vectors["large"].cpu == 1
}
