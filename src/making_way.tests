import random
import ./tiny_topology { only, tiny_topology }
import ./world { random_world }
import ../topology { Vector }

test "room is passed down a chain of any length" {
  var topology = tiny_topology(List.filled(50, (0, 100)), [])
  for id in 0..49 {
    topology.add_vector("{id}", Vector { rate: 100, home: 1, cpu: id, limit: only(id, id + 1) })
  }

  topology.add_vector("new", Vector { rate: 100, home: 1, limit: only(0, 0) })
  var placement = Placement.new(topology)
  for id in 0..49 { expect placement.move("{id}", id) }
  _ = make_way(edit placement)
  expect not placement.is_draft() and placement.vectors["48"].cpu == 49
}

test "several small vectors make way for a large one, but none moves if that's not enough" {
  spare = each(59, 60)
  var topology = tiny_topology([(0, 100), (0, spare)], [])
  for at in 0..10 {
    topology.add_vector("{at}", Vector { rate: 10, home: 1, cpu: 0 })
  }

  topology.add_vector("large", Vector { rate: 60, home: 1, limit: only(0, 0) })
  var placement = Placement.new(topology)
  for at in 0..10 { expect placement.move("{at}", 0) }
  _ = make_way(edit placement)
  expect placement.room.values() == if spare == 60 { [0, 0] } else { [0, 59] }
  expect placement.lifted.has("large") == (spare == 59)
}

test "making way costs no vector its place, and closes no CPU" (seed: u64) {
  var placement = Placement.new(random_world(seed, 12, 30, has_limits: true).to_topology())
  var rng = random.new(seed)
  for name in placement.lifted.keys() {
    if not placement.move(name, rng.choice(placement.room.keys())) and rng.below(4) == 0 {
      _ = placement.leave_out(name)
    }
  }

  before = copy placement
  _ = make_way(edit placement)
  expect before.vectors.all(
    (name, was) => was.cpu is none or placement.vectors[name].cpu is not none
  )
  expect placement.room.all((id, _) => before.is_closed(id) or not placement.is_closed(id))
}
