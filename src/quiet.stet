// Chooses the quiet vectors that stay where they are, and plans the others around them.
//
// They all stay, except on a CPU that isn't usable for them, or one that's *crowded*: its quiet
// vectors don't all fit beside its settled ones.
import ./placement { Placement, placement_is_safe }
import ./rival { is_best_plan, leaves_quiet_alone }
import ./greedy
import ./search
import ../topology { Rate, Topology }

// `is_best` says that no plan that leaves quiet vectors alone is better.
pub data Found { placement: Placement, is_best: Bool }

pub fn plan_around(topology: Topology, min_rate: Rate, max_steps: Int) -> Found {
  claim identical(result.placement.topology, topology) and not result.placement.is_draft()
  claim every name, _ in topology.vectors { greedy.is_well_placed(result.placement, name) }
  claim leaves_quiet_alone(topology, min_rate, result.placement.vectors)
  claim if result.is_best { is_best_plan(topology, min_rate, result.placement.vectors) }

  var placement = Placement.new(topology)
  var is_any_crowded = false
  for name in quiet_names(placement, min_rate) {
    if not placement.hold(name) { is_any_crowded = true }
  }

  is_best = search.plan(edit placement, max_steps)
  Found { placement, is_best: is_best and not is_any_crowded }
}

// The lifted quiet vectors whose CPUs are usable for them, in the order that they get to stay: any
// that have no other CPU to go to, and then the quietest, so that few have to leave. An idle vector
// needs no holding, since it's in nobody's way and gains nothing by moving.
fn quiet_names(bare: Placement, min_rate: Rate) -> List<Text> {
  bare.lifted.keys()
    .filter(name => {
      vector = bare.topology.vectors[name]
      0 < vector.rate < min_rate
        and vector.cpu is some(id)
        and bare.topology.is_usable_for(vector, id)
    })
    .sorted_by(name => (bare.lists.cpus_for(name).size > 1, bare.vectors[name].rate))
}
