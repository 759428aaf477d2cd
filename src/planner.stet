// Makes a plan in more than one way, where the search alone may fall short, and keeps the one
// that's preferred.
import ./finished { Found, is_finished, preference }
import ./placement { Placement, placement_is_safe }
import ./quiet
import ./repair { try_repair }
import ./rival { is_best_plan }
import ../topology { Rate, Topology }

pub fn plan(topology: Topology, min_rate: Rate, max_steps: Int) -> Found {
  claim identical(result.placement.topology, topology) and is_finished(result.placement, min_rate)
  claim if result.is_best { is_best_plan(topology, min_rate, result.placement.vectors) }
  claim max_steps != 0 or plan_once(topology, min_rate, 0) returns _
  claim if plan_once(topology, min_rate, 0) returns quickest {
    result.placement.unplaced() <= quickest.placement.unplaced()
      and (max_steps != 0 or result.placement.unplaced() == quickest.placement.unplaced())
  }

  found = plan_once(topology, min_rate, max_steps)
  proof if found.is_best { best_leaves_out_fewest(found.placement, min_rate) }
  if found.is_best or max_steps == 0 or found.placement.score().unplaced == 0 { return found }

  // The choice of what to leave out is greedy, so a better draft can lead to a worse choice.
  quick = plan_once(topology, min_rate, 0)
  if preference(quick.placement) < preference(found.placement) { quick } else { found }
}

// The searched plan, or else a repair of the current placement, if that's preferred.
pub fn plan_once(topology: Topology, min_rate: Rate, max_steps: Int) -> Found {
  claim identical(result.placement.topology, topology) and is_finished(result.placement, min_rate)
  claim if result.is_best { is_best_plan(topology, min_rate, result.placement.vectors) }

  found = quiet.plan_around(topology, min_rate, max_steps)
  if found.is_best { return found }
  repaired = try_repair(topology, min_rate) else return found
  if preference(found.placement) <= preference(repaired) { return found }
  Found { placement: repaired, is_best: false }
}

proof fn best_leaves_out_fewest(best: Placement, min_rate: Int) {
  require is_best_plan(best.topology, min_rate, best.vectors)
  claim every other: Placement {
    if identical(other.topology, best.topology) and is_finished(other, min_rate) {
      best.unplaced() <= other.unplaced()
    }
  } by {
    if not other.is_draft() { placement_is_safe(other) }
  }
}
