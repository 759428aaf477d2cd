// Chooses the quiet vectors that stay where they are, and plans the others around them.
//
// They all stay, except on a CPU that isn't usable for them, or one that's *crowded*: its quiet
// vectors don't all fit beside its settled ones. There it holds some, until no more would fit.
part proofs/quiet

import ./crowding
import ./finished { Found, is_finished, preference }
import ./holding { can_hold, could_stay, full_hold_leaves_quiet_alone, hold_each, is_bare_for }
import ./placement { Placement, bare_room_is_spare }
import ./rival {
  Assignment, Rank, contested_fits_the_spare_room, cpu_of, is_best_plan, is_safe, keeps_all,
  kept_rate, leaves_quiet_alone, must_stay, rate_of, staying_rate, sum_le_by_one, total_rank,
}
import ./score { Score }
import ./search
import ./steps { starting_steps }
import ../topology { CpuId, Rate, Topology }

pub fn plan_around(topology: Topology, min_rate: Rate, max_steps: Int) -> Found {
  claim identical(result.placement.topology, topology) and is_finished(result.placement, min_rate)
  claim if result.is_best { is_best_plan(topology, min_rate, result.placement.vectors) }

  var placement = Placement.new(topology)
  spec start = placement
  names = could_stay(placement, min_rate)
  crowded = hold_each(edit placement, min_rate, names)
  spec full = placement
  is_best = search.plan(edit placement, max_steps)
  proof full_hold_leaves_quiet_alone(full, min_rate, placement)
  least = placement.score()
  if crowded.is_empty() {
    proof if is_best {
      choices_cover_every_rival(start, full, full, min_rate, crowded, [], least.rank())
    }

    return Found { placement, is_best }
  }

  // That was one way to choose. All the ways share one more stage's steps, if those are enough.
  undecided = names.filter(name => crowded.has(topology.vectors[name].cpu))
  steps_each = max_steps >> min(undecided.size, 63)
  can_try_each = steps_each >= starting_steps(topology)
  if not can_try_each and least.unplaced == 0 { return Found { placement, is_best: false } }

  var bare = Placement.new(topology)
  certain = names.filter(name => not crowded.has(topology.vectors[name].cpu))
  if not hold_each(edit bare, min_rate, certain).is_empty() {
    panic("a CPU that isn't crowded holds all its quiet vectors")
  }

  if not can_try_each {
    return Found {
      placement: choose_again(bare, min_rate, undecided, placement, max_steps),
      is_best: false,
    }
  }

  var choices = Choices { min_rate, steps_each, chosen: placement, least }
  is_complete = choices.try_each(bare, undecided)
  proof if is_complete {
    choices_cover_every_rival(start, full, bare, min_rate, crowded, undecided, choices.least.rank())
  }

  Found {
    is_best: is_complete and choices.chosen.score() == choices.least,
    placement: choices.chosen,
  }
}

// Tries one more way to hold some of the undecided vectors, which may leave out less than the first
// did, and returns the plan that's preferred. Finding it and planning it share one stage's steps.
fn choose_again(
  bare: Placement,
  min_rate: Rate,
  undecided: [Text],
  take first: Placement,
  max_steps: Int,
) -> Placement {
  proved require identical(bare.topology, first.topology) and is_bare_for(bare, min_rate)
  proved require is_finished(first, min_rate)
  proved require every name in undecided { 0 < rate_of(bare.topology, name) < min_rate }
  claim identical(result.topology, bare.topology) and is_finished(result, min_rate)

  var with_held = copy bare
  order = crowding.better_order(bare, first, undecided, max_steps / 2)
  _ = hold_each(edit with_held, min_rate, order)
  if with_held.held == first.held { return first }
  var choices = Choices { min_rate, steps_each: max_steps / 2, least: first.score(), chosen: first }

  _ = choices.try_one(with_held)
  choices.chosen
}

// The ways to choose that have been tried so far.
type Choices {
  min_rate: Rate,
  steps_each: Int,
  chosen: Placement,
  // The best score of any of them, which a plan that disturbs more quiet vectors may have.
  least: Score,
}
  claim is_finished(@chosen, @min_rate)

// Tries each way to hold some of the undecided vectors. Returns true if it found each one's best
// plan.
fn Choices.try_each(edit self, bare: Placement, undecided: [Text]) -> Bool {
  proved require identical(bare.topology, @chosen.topology) and is_bare_for(bare, @min_rate)
  proved require every name in undecided { 0 < rate_of(bare.topology, name) < @min_rate }
  claim identical(@chosen.topology, old @chosen.topology) and @min_rate == old @min_rate
  claim @least <= old @least
  claim if result { is_bound(bare, @min_rate, undecided, @least.rank()) }
  decreases undecided.size

  name = undecided.first() else return @try_one(bare)
  var with_held = copy bare

  // allow(deep-input): each level halves the steps, so there are fewer than 63.
  is_done_with = not with_held.hold(name) or @try_each(with_held, undecided[1..])
  spec with_first = @least.rank()
  is_done_without = @try_each(bare, undecided[1..])
  proof if is_done_with and is_done_without {
    both_ways_are_bounded(bare, with_held, @min_rate, undecided, with_first, @least.rank())
  }

  is_done_with and is_done_without
}

fn Choices.try_one(edit self, bare: Placement) -> Bool {
  proved require identical(bare.topology, @chosen.topology) and is_bare_for(bare, @min_rate)
  claim identical(@chosen.topology, old @chosen.topology) and @min_rate == old @min_rate
  claim @least <= old @least
  claim if result { is_bound(bare, @min_rate, [], @least.rank()) }

  if could_stay(bare, @min_rate).first() is some(name) {
    proof unfilled_has_no_rival(bare, @min_rate, name, @least.rank())
    return true
  }

  var placement = copy bare
  is_best = search.plan(edit placement, @steps_each)
  proof full_hold_leaves_quiet_alone(bare, @min_rate, placement)
  @least = min(@least, placement.score())
  if preference(placement) < preference(@chosen) { @chosen = placement }
  is_best
}
