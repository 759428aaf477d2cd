import random
import ./world { random_world }

// So `descend` never needs a third pass, which is what keeps it quick on a full server.
test "handing on room leaves no vector that a single move would help" (seed: u64) {
  world = random_world(seed, 12, 30, has_limits: each(false, true))
  var placement = Placement.new(world.to_topology()), rng = random.new(seed)
  names = placement.vectors.keys().sorted_by(name => -placement.vectors[name].rate)
  for name in names { _ = placement.move(name, rng.choice(placement.room.keys())) }
  if each(false, true) {
    for name in placement.lifted.keys() { _ = placement.leave_out(name) }
  }

  hand_on_room(edit placement, names)
  expect names.all(name => better_cpu(placement, name) is none)
}
