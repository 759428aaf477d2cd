// Looks for the best placement. That's NP-hard, so the search is limited to a number of steps. It
// doesn't use the clock, so the same topology always gets the same plan.
import ./exact { Group }
import ./greedy
import ./placement { Placement }
import ./score { Score }

// With more vectors to place than this, a search of every arrangement would hardly ever finish.
const max_whole_vectors = 32
const max_whole_steps = 20_000_000

// Returns true if no placement is better than the one that it leaves.
pub fn optimize(edit placement: Placement) -> Bool {
  claim identical(placement.topology, old placement.topology)

  // Starting from the current CPUs moves the least, and means that a plan is never worse than a
  // current placement that keeps the rules. Starting afresh does better on a crowded server.
  var packed = copy placement
  greedy.pack(edit packed)
  greedy.descend(edit packed)
  greedy.keep_current(edit placement)
  greedy.descend(edit placement)
  if total_score(packed) < total_score(placement) { placement = packed }

  // An idle vector takes no room, so it's already in its best place.
  names = placement.vectors.keys()
    .filter(name => placement.vectors[name].rate > 0 and not placement.is_settled(name))
  names.size <= max_whole_vectors
    and exact.rearrange(
      edit placement,
      Group { names, cpus: placement.room.keys() },
      max_whole_steps,
    ).is_complete
}

fn total_score(placement: Placement) -> Score {
  var total = Score {}
  for name, vector in placement.topology.vectors {
    total = total.plus(Score.of(placement.topology, vector, placement.vectors[name].cpu))
  }

  total
}
