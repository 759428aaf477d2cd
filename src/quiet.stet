// Chooses the quiet vectors that stay where they are, and plans the others around them.
//
// They all stay, except on a CPU that isn't usable for them, or one that's *crowded*: its quiet
// vectors don't all fit beside its settled ones. There it holds some, until no more would fit.
part proofs/quiet

import ./crowding
import ./finished { Found, is_finished, preference }
import ./holding { can_hold, could_stay, full_hold_leaves_quiet_alone, hold_each, is_bare_for }
import ./placement { Placement, bare_room_is_spare }
import ./rival {
  Assignment, Rank, contested_fits_the_spare_room, cpu_of, is_best_plan, is_safe, keeps_all,
  kept_rate, leaves_quiet_alone, must_stay, rate_of, staying_rate, sum_le_by_one, total_rank,
}
import ./score { Score }
import ./search
import ./steps { starting_steps }
import ../topology { CpuId, Rate, Topology }

// Searches around a first choice of the quiet vectors that stay. If a CPU is crowded there are
// other choices, and those that it tries share one more stage's steps.
pub fn choose_and_search(topology: Topology, min_rate: Rate, max_steps: Int) -> Found {
  claim identical(result.placement.topology, topology) and is_finished(result.placement, min_rate)
  claim if result.is_best { is_best_plan(topology, min_rate, result.placement.vectors) }

  var first = Placement.new(topology)
  spec start = first
  names = could_stay(first, min_rate)
  crowded = hold_each(edit first, min_rate, names)
  spec full = first
  is_best = search.place_lifted(edit first, max_steps)
  proof full_hold_leaves_quiet_alone(full, min_rate, first)

  certain = names.filter(name => not crowded.has(topology.vectors[name].cpu))
  undecided = names.filter(name => crowded.has(topology.vectors[name].cpu))
  steps_each = max_steps >> min(undecided.size, 63)
  if crowded.is_empty() {
    proof if is_best {
      choices_cover_every_rival(start, full, full, min_rate, crowded, [], rank_of(first))
    }

    Found { placement: first, is_best }
  } else if steps_each >= starting_steps(topology) {
    bare = hold_certain(topology, min_rate, certain)
    found = try_every_choice(first, bare, min_rate, undecided, steps_each)
    proof if found.is_best {
      choices_cover_every_rival(
        start,
        full,
        bare,
        min_rate,
        crowded,
        undecided,
        rank_of(found.placement),
      )
    }

    found
  } else {
    placement = try_one_more_choice(first, min_rate, certain, undecided, max_steps)
    Found { placement, is_best: false }
  }
}

// Returns a bare placement that holds these quiet vectors, none of which is on a crowded CPU.
fn hold_certain(topology: Topology, min_rate: Rate, certain: [Text]) -> Placement {
  proved require every name in certain { 0 < rate_of(topology, name) < min_rate }
  claim identical(result.topology, topology) and is_bare_for(result, min_rate)
  claim every name: Text { result.held.has(name) == certain.has(name) }

  var bare = Placement.new(topology)
  if not hold_each(edit bare, min_rate, certain).is_empty() {
    panic("a CPU that isn't crowded holds all its quiet vectors")
  }

  bare
}

// If the first plan leaves a vector out, this looks for a choice that may leave out less, and
// returns the plan that's preferred. Finding the choice and planning it each get half the steps.
fn try_one_more_choice(
  take first: Placement,
  min_rate: Rate,
  certain: [Text],
  undecided: [Text],
  max_steps: Int,
) -> Placement {
  proved require is_finished(first, min_rate)
  proved require every name in certain { 0 < rate_of(first.topology, name) < min_rate }
  proved require every name in undecided { 0 < rate_of(first.topology, name) < min_rate }
  claim identical(result.topology, first.topology) and is_finished(result, min_rate)

  if first.score().unplaced == 0 { return first }
  var second = hold_certain(first.topology, min_rate, certain)
  order = crowding.better_order(second, first, undecided, max_steps / 2)
  _ = hold_each(edit second, min_rate, order)

  // No rule relies on that order, so this holds any vector that it missed.
  missed = could_stay(second, min_rate)
  _ = hold_each(edit second, min_rate, missed)
  if second.held == first.held { return first }

  spec full = second
  _ = search.place_lifted(edit second, max_steps / 2)
  proof full_hold_leaves_quiet_alone(full, min_rate, second)
  if preference(second) < preference(first) { second } else { first }
}

// Plans each way for `bare` to hold some of the undecided vectors, and returns the plan that's
// preferred. Its `is_best` is only about those ways.
fn try_every_choice(
  take first: Placement,
  bare: Placement,
  min_rate: Rate,
  undecided: [Text],
  steps_each: Int,
) -> Found {
  proved require identical(bare.topology, first.topology) and is_bare_for(bare, min_rate)
  proved require is_finished(first, min_rate)
  proved require every name in undecided { 0 < rate_of(bare.topology, name) < min_rate }
  claim identical(result.placement.topology, bare.topology)
  claim is_finished(result.placement, min_rate)
  claim if result.is_best {
    is_bound(bare, min_rate, undecided, rank_of(result.placement))
  }

  var choices = Choices { min_rate, steps_each, least: first.score(), chosen: first }
  is_complete = choices.try_each(bare, undecided)
  Found {
    is_best: is_complete and choices.chosen.score() == choices.least,
    placement: choices.chosen,
  }
}

// The ways to choose that have been tried so far.
type Choices {
  min_rate: Rate,
  steps_each: Int,
  chosen: Placement,
  // The best score of any of them, which a plan that disturbs more quiet vectors may have.
  least: Score,
}
  claim is_finished(@chosen, @min_rate)

// Tries each way to hold some of the undecided vectors. Returns true if it found each one's best
// plan.
fn Choices.try_each(edit self, bare: Placement, undecided: [Text]) -> Bool {
  proved require identical(bare.topology, @chosen.topology) and is_bare_for(bare, @min_rate)
  proved require every name in undecided { 0 < rate_of(bare.topology, name) < @min_rate }
  claim identical(@chosen.topology, old @chosen.topology) and @min_rate == old @min_rate
  claim @least <= old @least
  claim if result { is_bound(bare, @min_rate, undecided, @least.rank()) }
  decreases undecided.size

  name = undecided.first() else return @try_one(bare)
  var one_more = copy bare

  // allow(deep-input): each level halves the steps, so there are fewer than 63.
  is_done_with = not one_more.hold(name) or @try_each(one_more, undecided[1..])
  spec with_first = @least.rank()
  is_done_without = @try_each(bare, undecided[1..])
  proof if is_done_with and is_done_without {
    both_ways_are_bounded(bare, one_more, @min_rate, undecided, with_first, @least.rank())
  }

  is_done_with and is_done_without
}

// Plans around just the vectors that `bare` holds, unless one more would fit, which the rules
// forbid.
fn Choices.try_one(edit self, bare: Placement) -> Bool {
  proved require identical(bare.topology, @chosen.topology) and is_bare_for(bare, @min_rate)
  claim identical(@chosen.topology, old @chosen.topology) and @min_rate == old @min_rate
  claim @least <= old @least
  claim if result { is_bound(bare, @min_rate, [], @least.rank()) }

  if could_stay(bare, @min_rate).first() is some(name) {
    proof unfilled_has_no_rival(bare, @min_rate, name, @least.rank())
    return true
  }

  var placement = copy bare
  is_best = search.place_lifted(edit placement, @steps_each)
  proof full_hold_leaves_quiet_alone(bare, @min_rate, placement)
  @least = min(@least, placement.score())
  if preference(placement) < preference(@chosen) { @chosen = placement }
  is_best
}
