// Makes a plan in more than one way, where the search alone may fall short, and keeps the one
// that's preferred. From `make_plan` down, each of these calls the next:
//
//   plan_with_fallback          plans again with no effort, if any vector is unplaced
//   search_or_repair            compares the search's plan with a repair (repair.stet)
//   quiet.choose_and_search     holds the quiet vectors that stay, in one way or several
//   search.place_lifted         places all the others, and ends with any single moves that help
//   search.fit_or_leave_out     makes a greedy start, and chooses what to leave out if it has to
//   search.rearrange_contested  improves on that start, by moving several vectors at once
import ./finished { Found, is_finished, preference }
import ./placement { Placement, placement_is_safe }
import ./quiet
import ./repair { try_repair }
import ./rival { is_best_plan }
import ../topology { Rate, Topology }

// The plan for these steps, or else the one that takes none, if that's preferred.
pub fn plan_with_fallback(topology: Topology, min_rate: Rate, max_steps: Int) -> Found {
  claim identical(result.placement.topology, topology) and is_finished(result.placement, min_rate)
  claim if result.is_best { is_best_plan(topology, min_rate, result.placement.vectors) }
  claim max_steps != 0 or search_or_repair(topology, min_rate, 0) returns _
  claim if search_or_repair(topology, min_rate, 0) returns quickest {
    result.placement.unplaced() <= quickest.placement.unplaced()
      and (max_steps != 0 or result.placement.unplaced() == quickest.placement.unplaced())
  }

  found = search_or_repair(topology, min_rate, max_steps)
  proof if found.is_best { best_leaves_out_fewest(found.placement, min_rate) }
  if found.is_best or max_steps == 0 or found.placement.score().unplaced == 0 { return found }

  // The choice of what to leave out is greedy, so a better draft can lead to a worse choice.
  quick = search_or_repair(topology, min_rate, 0)
  if preference(quick.placement) < preference(found.placement) { quick } else { found }
}

// The searched plan, or else a repair of the current placement, if that's preferred.
pub fn search_or_repair(topology: Topology, min_rate: Rate, max_steps: Int) -> Found {
  claim identical(result.placement.topology, topology) and is_finished(result.placement, min_rate)
  claim if result.is_best { is_best_plan(topology, min_rate, result.placement.vectors) }

  found = quiet.choose_and_search(topology, min_rate, max_steps)
  if found.is_best { return found }
  repaired = try_repair(topology, min_rate) else return found
  if preference(found.placement) <= preference(repaired) { return found }
  Found { placement: repaired, is_best: false }
}

proof fn best_leaves_out_fewest(best: Placement, min_rate: Int) {
  require is_best_plan(best.topology, min_rate, best.vectors)
  claim every other: Placement {
    if identical(other.topology, best.topology) and is_finished(other, min_rate) {
      best.unplaced() <= other.unplaced()
    }
  } by {
    if not other.is_draft() { placement_is_safe(other) }
  }
}
