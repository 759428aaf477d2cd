// Compares the planner with the model in world.tests.
import ./plan { make_plan }
import ./world { random_world }
import ./topology { Vector }

test "a small server gets the best plan that the rules allow" (seed: u64) {
  world = random_world(seed, 4, 6)
  plan = make_plan(world.to_topology())
  expect world.is_allowed(world.assignment(plan))
  expect world.rank(world.assignment(plan)) == world.best_rank() and plan.is_optimal
}

test "with no effort, a plan is only called optimal if it is" (seed: u64) {
  world = random_world(seed, 4, 6)
  plan = make_plan(world.to_topology(), 0)
  expect world.is_allowed(world.assignment(plan))
  expect not plan.is_optimal or world.rank(world.assignment(plan)) == world.best_rank()
}

test "an idle vector stays put or goes to a nearest CPU, at any effort" (seed: u64) {
  var world = random_world(seed, 8, 10)

  // Add one from each home node, on each CPU and on none.
  for home in 0..world.distances.size {
    world.vectors.push(Vector { rate: 0, home })
    for cpu in 0..world.cpus.size { world.vectors.push(Vector { rate: 0, home, cpu }) }
  }

  expect world.is_allowed(world.assignment(make_plan(world.to_topology(), each(0, 1))))
}

test "planning again after a plan is applied never makes things worse" {
  set_time_limit(120s)
  var world = random_world(u64(each(0..12)), 30, 60)
  applied = world.assignment(make_plan(world.to_topology(), 1))
  expect world.is_allowed(applied)
  for at, cpu in applied { world.vectors[at].cpu = cpu }

  again = world.assignment(make_plan(world.to_topology(), 0))
  expect world.is_allowed(again) and world.rank(again) <= world.rank(applied)
}
