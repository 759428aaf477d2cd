import ./placement { Placement }
import ./tiny_topology { only, tiny_topology }
import ../topology { Vector }

test "closing a CPU spills what its vectors' lists have no room for, whatever room there is elsewhere" {
  var topology = tiny_topology(List.filled(3, (0, 100)), [])
  for rate in [40, 50, 60] {
    topology.add_vector("{rate}", Vector { rate, home: 1, limit: only(0, 1) })
  }

  var placement = Placement.new(topology)
  expect placement.move("40", 0) and placement.move("50", 0) and placement.move("60", 1)
  var board = Board.new(placement)
  expect try_closing(edit board, 0) == 50 and board.hosts.map(host => host.room) == [10, 40, 100]
  expect try_closing(edit board, 2) == 0 and board.hosts.map(host => host.room) == [10, 40, 0]
}
