// Chooses the quiet vectors that stay where they are, and plans the others around them.
//
// They all stay, except on a CPU that isn't usable for them, or one that's *crowded*: its quiet
// vectors don't all fit beside its settled ones. There it holds some, until no more would fit.
part proofs/quiet

import ./crowding
import ./greedy
import ./placement { Placement, bare_room_is_spare }
import ./rival {
  Assignment, Rank, contested_fits_the_spare_room, cpu_of, is_best_plan, is_quiet_on, is_safe,
  keeps_all, kept_load, kept_rate, leaves_quiet_alone, must_stay, rate_of, spare_room, staying_rate,
  sum_le_by_one, total_rank,
}
import ./score { Score }
import ./search
import ./steps { starting_steps }
import ../topology { CpuId, Rate, Topology }

// `is_best` says that no plan that leaves quiet vectors alone is better.
pub data Found { placement: Placement, is_best: Bool }

// Whether a placement is a plan that leaves quiet vectors alone, and that no single move of
// another vector improves.
pub spec fn is_finished(placement: Placement, min_rate: Int) -> Bool {
  not placement.is_draft()
    and holds_only_quiet(placement, min_rate)
    and leaves_quiet_alone(placement.topology, min_rate, placement.vectors)
    and every name, _ in placement.vectors { greedy.is_well_placed(placement, name) }
}

pub spec fn holds_only_quiet(placement: Placement, min_rate: Int) -> Bool {
  every name, vector in placement.topology.vectors {
    if placement.held.has(name) { 0 < vector.rate < min_rate }
  }
}

pub fn plan_around(topology: Topology, min_rate: Rate, max_steps: Int) -> Found {
  claim identical(result.placement.topology, topology) and is_finished(result.placement, min_rate)
  claim if result.is_best { is_best_plan(topology, min_rate, result.placement.vectors) }

  var placement = Placement.new(topology)
  spec start = placement
  names = could_stay(placement, min_rate)
  crowded = hold_each(edit placement, min_rate, names)
  spec full = placement
  is_best = search.plan(edit placement, max_steps)
  proof full_hold_leaves_quiet_alone(full, min_rate, placement)
  least = score_of(placement)
  if crowded.is_empty() {
    proof if is_best {
      choices_cover_every_rival(start, full, full, min_rate, crowded, [], least.rank())
    }

    return Found { placement, is_best }
  }

  // That was one way to choose. All the ways share one more stage's steps, if those are enough.
  undecided = names.filter(name => crowded.has(topology.vectors[name].cpu))
  steps_each = max_steps >> min(undecided.size, 63)
  can_try_each = steps_each >= starting_steps(topology)
  if not can_try_each and least.unplaced == 0 { return Found { placement, is_best: false } }

  var bare = Placement.new(topology)
  certain = names.filter(name => not crowded.has(topology.vectors[name].cpu))
  if not hold_each(edit bare, min_rate, certain).is_empty() {
    panic("a CPU that isn't crowded holds all its quiet vectors")
  }

  if not can_try_each {
    return Found {
      placement: choose_again(bare, min_rate, undecided, placement, max_steps),
      is_best: false,
    }
  }

  var choices = Choices { min_rate, steps_each, chosen: placement, least }
  is_complete = choices.try_each(bare, undecided)
  proof if is_complete {
    choices_cover_every_rival(start, full, bare, min_rate, crowded, undecided, choices.least.rank())
  }

  Found {
    is_best: is_complete and score_of(choices.chosen) == choices.least,
    placement: choices.chosen,
  }
}

// Tries one more way to hold some of the undecided vectors, which may leave out less than the first
// did, and returns the plan that's preferred. Finding it and planning it share one stage's steps.
fn choose_again(
  bare: Placement,
  min_rate: Rate,
  undecided: [Text],
  take first: Placement,
  max_steps: Int,
) -> Placement {
  proved require identical(bare.topology, first.topology) and is_bare_for(bare, min_rate)
  proved require is_finished(first, min_rate)
  proved require every name in undecided { 0 < rate_of(bare.topology, name) < min_rate }
  claim identical(result.topology, bare.topology) and is_finished(result, min_rate)

  var holding = copy bare
  order = crowding.better_order(bare, first, undecided, max_steps / 2)
  _ = hold_each(edit holding, min_rate, order)
  if holding.held == first.held { return first }
  var choices = Choices {
    min_rate,
    steps_each: max_steps / 2,
    least: score_of(first),
    chosen: first,
  }

  _ = choices.try_one(holding)
  choices.chosen
}

// Makes these moves, which have to keep the rules with every other vector where it is now, and then
// any single moves that help. A move to none leaves a vector out. `bare` has only the settled
// vectors placed.
pub fn plan_with_moves(bare: Placement, min_rate: Rate, moves: Map<Text, CpuId?>) -> Placement {
  proved require bare.is_bare() and bare.held.is_empty()
  claim identical(result.topology, bare.topology) and is_finished(result, min_rate)

  var placement = copy bare
  names = could_stay(bare, min_rate).sorted_by(name => moves.has(name))
  _ = hold_each(edit placement, min_rate, names)
  spec full = placement
  for name in placement.lifted.keys() {
    to = if moves.has(name) { moves[name] } else { bare.topology.vectors[name].cpu }
    _ = if to is none { placement.leave_out(name) } else { placement.move(name, to) }
  }

  if placement.is_draft() { panic("the moves keep the rules") }
  greedy.descend(edit placement)
  proof full_hold_leaves_quiet_alone(full, min_rate, placement)
  placement
}

// Holds each of these quiet vectors in turn, and returns the CPUs that had no room left for one.
fn hold_each(edit bare: Placement, min_rate: Rate, names: [Text]) -> Set<CpuId?> {
  proved require is_bare_for(bare, min_rate)
  proved require every name in names { 0 < rate_of(bare.topology, name) < min_rate }
  claim identical(bare.topology, old bare.topology) and is_bare_for(bare, min_rate)
  claim every name: Text {
    not bare.held.has(name) or (old bare.held).has(name) or names.has(name)
  }

  claim every name in names {
    bare.held.has(name) or result.has(cpu_of(bare.topology.vectors, name))
  }

  claim every name: Text {
    if can_hold(bare, min_rate, name) { can_hold(old bare, min_rate, name) and not names.has(name) }
  }

  var crowded = Set<CpuId?>()
  for at, name in names {
    invariant identical(bare.topology, old bare.topology) and is_bare_for(bare, min_rate)
    invariant every held: Text {
      not bare.held.has(held) or (old bare.held).has(held) or names.has(held)
    }

    invariant every done in names[..at] {
      bare.held.has(done) or crowded.has(cpu_of(bare.topology.vectors, done))
    }

    invariant every other: Text {
      if can_hold(bare, min_rate, other) {
        can_hold(old bare, min_rate, other) and not names[..at].has(other)
      }
    }

    if not bare.hold(name) { crowded.add(bare.topology.vectors[name].cpu) }
  }

  crowded
}

// The lifted quiet vectors that their own CPUs have room for, in the order that they get to stay:
// any that have no other CPU to go to, and then the quietest, so that few have to leave. An idle
// vector needs no holding, since it's in nobody's way and gains nothing by moving.
fn could_stay(bare: Placement, min_rate: Rate) -> List<Text> {
  claim every name: Text { result.has(name) == can_hold(bare, min_rate, name) }

  bare.lifted.keys()
    .filter(name => {
      vector = bare.topology.vectors[name]
      0 < vector.rate < min_rate and vector.cpu is some(id) and bare.has_room(id, vector)
    })
    .sorted_by(name => (bare.lists.cpus_for(name).size > 1, bare.vectors[name].rate))
}

// The ways to choose that have been tried so far.
type Choices {
  min_rate: Rate,
  steps_each: Int,
  chosen: Placement,
  // The best score of any of them, which a plan that disturbs more quiet vectors may have.
  least: Score,
}
  claim is_finished(@chosen, @min_rate)

// Tries each way to hold some of the undecided vectors. Returns true if it found each one's best
// plan.
fn Choices.try_each(edit self, bare: Placement, undecided: [Text]) -> Bool {
  proved require identical(bare.topology, @chosen.topology) and is_bare_for(bare, @min_rate)
  proved require every name in undecided { 0 < rate_of(bare.topology, name) < @min_rate }
  claim identical(@chosen.topology, old @chosen.topology) and @min_rate == old @min_rate
  claim @least <= old @least
  claim if result { is_bound(bare, @min_rate, undecided, @least.rank()) }
  decreases undecided.size

  name = undecided.first() else return @try_one(bare)
  var holding = copy bare

  // allow(deep-input): each level halves the steps, so there are fewer than 63.
  is_done_with = not holding.hold(name) or @try_each(holding, undecided[1..])
  spec with_first = @least.rank()
  is_done_without = @try_each(bare, undecided[1..])
  proof if is_done_with and is_done_without {
    both_ways_are_bounded(bare, holding, @min_rate, undecided, with_first, @least.rank())
  }

  is_done_with and is_done_without
}

fn Choices.try_one(edit self, bare: Placement) -> Bool {
  proved require identical(bare.topology, @chosen.topology) and is_bare_for(bare, @min_rate)
  claim identical(@chosen.topology, old @chosen.topology) and @min_rate == old @min_rate
  claim @least <= old @least
  claim if result { is_bound(bare, @min_rate, [], @least.rank()) }

  if could_stay(bare, @min_rate).first() is some(name) {
    proof unfilled_has_no_rival(bare, @min_rate, name, @least.rank())
    return true
  }

  var placement = copy bare
  is_best = search.plan(edit placement, @steps_each)
  proof full_hold_leaves_quiet_alone(bare, @min_rate, placement)
  @least = min(@least, score_of(placement))
  if preference(placement) < preference(@chosen) { @chosen = placement }
  is_best
}

// Lower is better. A gain in distance is no reason to disturb one more quiet vector.
pub fn preference(placement: Placement) -> (Int, i128, Int, Score) {
  score = score_of(placement)
  (score.unplaced, score.unplaced_rate, -placement.held.size, score)
}

pub fn score_of(placement: Placement) -> Score {
  claim result.rank()
    == total_rank(placement.topology, placement.topology.vectors.keys(), placement.vectors)

  placement.score_of(placement.vectors.keys())
}
