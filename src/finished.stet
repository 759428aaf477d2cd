// What each way of planning returns, and how two such plans are compared.
import ./greedy
import ./holding { holds_only_quiet }
import ./placement { Placement }
import ./rival { leaves_quiet_alone }
import ./score { Score }

// `is_best` says that no plan that leaves quiet vectors alone is better.
pub data Found { placement: Placement, is_best: Bool }

// Whether a placement is a plan that leaves quiet vectors alone, and that no single move of
// another vector improves.
pub spec fn is_finished(placement: Placement, min_rate: Int) -> Bool {
  not placement.is_draft()
    and holds_only_quiet(placement, min_rate)
    and leaves_quiet_alone(placement.topology, min_rate, placement.vectors)
    and every name, _ in placement.vectors { greedy.is_well_placed(placement, name) }
}

// Lower is better. A gain in distance is no reason to disturb one more quiet vector.
pub fn preference(placement: Placement) -> (Int, i128, Int, Score) {
  score = placement.score()
  (score.unplaced, score.unplaced_rate, -placement.held.size, score)
}
