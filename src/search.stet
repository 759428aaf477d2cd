// Looks for the best placement. That's NP-hard, so the search is limited to a number of steps. It
// doesn't use the clock, so the same topology always gets the same plan.
import random
import ./exact { Group }
import ./greedy
import ./groups { Sampler }
import ./making_way { descend_and_make_way }
import ./nearer { bring_nearer }
import ./overfull
import ./placement { Placement, bare_room_is_spare, placement_is_safe }
import ./rival {
  best_for_all, contested, ideal_is_best, is_best_for, is_contested, is_ideal, rank_in, spare_room,
}
import ./score { Score }

// With more vectors to place than this, a search of every arrangement would hardly ever finish.
const max_whole_vectors = 32
const max_group_steps = 4_000
const max_fruitless_passes = 200

// Groups that only tidy up after other moves get one part in this many of a stage's steps.
const tidying_share = 10

// Work outside the branch and bound is counted too, at about what it costs.
const steps_to_draw_a_group = 200
const steps_to_index_a_vector = 10

// Places the lifted vectors, or leaves them out. Returns true if no placement that keeps the held
// vectors is better than the one that it leaves.
pub fn place_lifted(edit placement: Placement, max_steps: Int) -> Bool {
  claim identical(placement.topology, old placement.topology)
  claim identical(placement.held, old placement.held)
  claim not placement.is_draft()
  claim every name, _ in placement.vectors { greedy.is_well_placed(placement, name) }
  claim if result {
    is_best_for(
      placement.topology,
      placement.held,
      placement.topology.vectors.keys(),
      placement.vectors,
    )
  }

  is_best = fit_or_leave_out(edit placement, max_steps)

  // A search that ran out of steps may have left an easy gain.
  spec searched = placement.vectors
  greedy.descend(edit placement)
  spec topology = placement.topology
  proof placement_is_safe(placement)
  prove every name, vector in topology.vectors {
    if vector.rate == 0 and not placement.must_stay(name) {
      is_ideal(topology, placement.held, name, rank_in(topology, placement.vectors, name))
    }
  } by {
    well_placed_idle_is_ideal(placement, name)
  }

  proof if is_best {
    best_for_all(topology, placement.held, searched, placement.vectors)
  }

  is_best
}

proof fn well_placed_idle_is_ideal(placement: Placement, name: Str) {
  require placement.vectors.has(name), greedy.is_well_placed(placement, name)

  spec topology = placement.topology
  claim if topology.vectors[name].rate == 0 and not placement.must_stay(name) {
    is_ideal(topology, placement.held, name, rank_in(topology, placement.vectors, name))
  }
}

// Looks for a place for every lifted vector, or else starts again by choosing which to leave out.
// Returns true if no plan is better for the contested vectors.
fn fit_or_leave_out(edit placement: Placement, max_steps: Int) -> Bool {
  claim identical(placement.topology, old placement.topology)
  claim identical(placement.held, old placement.held)
  claim not placement.is_draft()
  claim if result {
    is_best_for(
      placement.topology,
      placement.held,
      contested(placement.topology, placement.held),
      placement.vectors,
    )
  }

  // Most servers fit, so the first search is for a place for every vector. It works on a draft, in
  // which a vector that has none yet is in nobody's way.
  overfull.leave_out_hopeless(edit placement)
  bare = copy placement
  start_greedily(edit placement)
  if overfull.might_fit(bare) {
    is_best = rearrange_contested(edit placement, max_steps)

    // With limits, the vectors that found no place may be far from the fewest.
    if is_best or not placement.lists.has_limits() {
      for name in placement.lifted.keys() { _ = placement.leave_out(name) }
    }

    // A vector that's still lifted can't be left out, since the draft has given its room away.
    if not placement.is_draft() { return is_best }
  }

  placement = overfull.choose_left_out(bare, placement, max_steps)
  rearrange_contested(edit placement, max_steps)
}

// Improves on a greedy start by moving several vectors at once. Returns true if no plan is better
// for the contested vectors than the placement that it leaves.
fn rearrange_contested(edit placement: Placement, max_steps: Int) -> Bool {
  claim identical(placement.topology, old placement.topology)
  claim identical(placement.held, old placement.held)
  claim (old placement).is_draft() or not placement.is_draft()
  claim if result {
    is_best_for(
      placement.topology,
      placement.held,
      contested(placement.topology, placement.held),
      placement.vectors,
    )
  }

  // An idle vector takes no room, so it's already in its best place.
  names = placement.contested()

  // Gathering room moves more vectors than the groups do, so it waits until they've failed.
  var are_all_ideal = improve_groups(edit placement, names, max_steps)
  if not are_all_ideal and greedy.gather_room(edit placement) {
    greedy.descend(edit placement)
    are_all_ideal = improve_groups(edit placement, names, max_steps)
  }

  // So does making way for a vector that has more in its way than a group holds.
  if not are_all_ideal and bring_nearer(edit placement, max_steps) {
    greedy.descend(edit placement)
    are_all_ideal = improve_groups(edit placement, names, max_steps / tidying_share)
  }

  if are_all_ideal {
    proof ideal_is_best(placement.topology, placement.held, placement.vectors)
    return true
  }

  if names.size > max_whole_vectors { return false }
  whole = Group { names, cpus: placement.room.keys() }
  prove exact.is_whole(placement.topology, placement.held, whole)
  exact.rearrange(edit placement, whole, max_steps).is_complete
}

// Starting from the current CPUs moves the least, and means that a plan is never worse than a
// current placement that keeps the rules. Starting afresh does better on a crowded server.
fn start_greedily(edit placement: Placement) {
  claim identical(placement.topology, old placement.topology)
  claim identical(placement.held, old placement.held)

  var packed = copy placement
  greedy.pack(edit packed, avoids_moves: true)
  descend_and_make_way(edit packed)
  greedy.keep_current(edit placement)
  descend_and_make_way(edit placement)
  if packed.score() < placement.score() { placement = packed }
}

// Rearranges a small group around each vector that could do better, pass after pass. Returns true
// if it ends with no such vector, so that no plan is better.
fn improve_groups(edit placement: Placement, names: [Text], max_steps: Int) -> Bool {
  proved require names == contested(placement.topology, placement.held)
  claim identical(placement.topology, old placement.topology)
  claim (old placement).is_draft() or not placement.is_draft()
  claim if result {
    every name in names {
      is_ideal(
        placement.topology,
        placement.held,
        name,
        rank_in(placement.topology, placement.vectors, name),
      )
    }
  }

  ideal = ideal_scores(placement, names)
  var rng = random.new(0), steps = 0, fruitless_passes = 0
  loop {
    decreases max(max_steps - steps + 1, 0)

    var wanting = names.filter(name => score_now(placement, name) > ideal[name])
    if wanting.is_empty() { return true }
    if fruitless_passes == max_fruitless_passes { return false }
    fruitless_passes += 1
    rng.shuffle(edit wanting)
    sampler = Sampler.new(placement, names)
    steps += names.size * steps_to_index_a_vector
    for name in wanting {
      if steps > max_steps { return false }
      outcome = exact.rearrange(
        edit placement,
        sampler.group_around(placement, name, edit rng),
        max_group_steps,
      )
      steps += steps_to_draw_a_group + outcome.steps
      if outcome.has_improved { fruitless_passes = 0 }
    }
  }
}

// The score that each vector could have if only those that must stay were in its way.
fn ideal_scores(placement: Placement, names: [Text]) -> Map<Text, Score> {
  proved require names == contested(placement.topology, placement.held)
  claim every name, score in result {
    is_ideal(placement.topology, placement.held, name, score.rank())
  }

  bare = with_lifted(placement, names)
  Map.of(names, name => (name, ideal_score(bare, name)))
}

fn with_lifted(placement: Placement, names: [Text]) -> Placement {
  proved require names == contested(placement.topology, placement.held)
  claim identical(result.topology, placement.topology) and identical(result.held, placement.held)
  claim every id, room in result.room {
    room == spare_room(result.topology, result.held, id) and not result.is_closed(id)
  }

  var bare = copy placement
  for at, name in names {
    invariant every done in names[..at] { bare.lifted.has(done) }

    _ = bare.move(name, none)
  }

  proof lifting_frees_the_spare_room(bare, names)
  bare
}

proof fn lifting_frees_the_spare_room(bare: Placement, names: [Text]) {
  require names == contested(bare.topology, bare.held),
    every name in names { bare.lifted.has(name) }
  claim every id, room in bare.room {
    room == spare_room(bare.topology, bare.held, id) and not bare.is_closed(id)
  }

  prove every name, _ in bare.topology.vectors {
    if is_contested(bare.topology, bare.held, name) { names.has(name) and bare.lifted.has(name) }
  }

  prove every id, room in bare.room { room == spare_room(bare.topology, bare.held, id) } by {
    bare_room_is_spare(bare, id)
  }

  prove every id, _ in bare.room { not bare.is_closed(id) } by {
    if bare.is_closed(id) {
      prove is_contested(bare.topology, bare.held, bare.left_out[id].key_at(0))
    }
  }
}

fn ideal_score(bare: Placement, name: Str) -> Score {
  proved require every id, room in bare.room {
    room == spare_room(bare.topology, bare.held, id) and not bare.is_closed(id)
  }

  claim is_ideal(bare.topology, bare.held, name, result.rank())

  vector = bare.topology.vectors[name]
  prove every id, room in bare.room {
    room < vector.rate or not vector.allows(id) or bare.has_room(id, vector)
  }

  Score.of(bare.topology, vector, greedy.tightest_cpu(bare, name))
}

fn score_now(placement: Placement, name: Str) -> Score {
  claim result.rank() == rank_in(placement.topology, placement.vectors, name)

  Score.of(placement.topology, placement.topology.vectors[name], placement.vectors[name].cpu)
}
