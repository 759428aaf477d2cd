// Chooses the quiet vectors that stay where they are, and plans the others around them.
//
// They all stay, except on a CPU that isn't usable for them, or one that's *crowded*: its quiet
// vectors don't all fit beside its settled ones. There it holds some, until no more would fit.
import ./greedy
import ./placement { Placement, placement_is_safe }
import ./rival { is_best_plan, leaves_quiet_alone }
import ./score { Score }
import ./search
import ../topology { CpuId, Rate, Topology }

// What a search costs before it counts any steps, for each vector, and again for each CPU.
const starting_steps_per_vector = 500
const starting_steps_per_pair = 10

// `is_best` says that no plan that leaves quiet vectors alone is better.
pub data Found { placement: Placement, is_best: Bool }

pub fn plan_around(topology: Topology, min_rate: Rate, max_steps: Int) -> Found {
  claim identical(result.placement.topology, topology) and not result.placement.is_draft()
  claim every name, _ in topology.vectors { greedy.is_well_placed(result.placement, name) }
  claim leaves_quiet_alone(topology, min_rate, result.placement.vectors)
  claim if result.is_best { is_best_plan(topology, min_rate, result.placement.vectors) }

  var placement = Placement.new(topology), crowded = Set<CpuId?>()
  names = could_stay(placement, min_rate)
  for name in names {
    if not placement.hold(name) { crowded.add(topology.vectors[name].cpu) }
  }

  is_best = search.plan(edit placement, max_steps)
  if crowded.is_empty() { return Found { placement, is_best } }

  // That was one way to choose. All the ways share one more stage's steps, if those are enough.
  undecided = names.filter(name => crowded.has(topology.vectors[name].cpu))
  steps_each = max_steps >> min(undecided.size, 63)
  if steps_each < starting_steps(topology) { return Found { placement, is_best: false } }

  var bare = Placement.new(topology)
  for name in names {
    if not crowded.has(topology.vectors[name].cpu) and not bare.hold(name) {
      panic("a CPU that isn't crowded holds all its quiet vectors")
    }
  }

  var choices = Choices { min_rate, steps_each, least: score_of(placement), chosen: placement }
  is_complete = choices.try_each(bare, undecided)
  Found {
    is_best: is_complete and score_of(choices.chosen) == choices.least,
    placement: choices.chosen,
  }
}

// The lifted quiet vectors that their own CPUs have room for, in the order that they get to stay:
// any that have no other CPU to go to, and then the quietest, so that few have to leave. An idle
// vector needs no holding, since it's in nobody's way and gains nothing by moving.
fn could_stay(bare: Placement, min_rate: Rate) -> List<Text> {
  bare.lifted.keys()
    .filter(name => {
      vector = bare.topology.vectors[name]
      0 < vector.rate < min_rate and vector.cpu is some(id) and bare.has_room(id, vector)
    })
    .sorted_by(name => (bare.lists.cpus_for(name).size > 1, bare.vectors[name].rate))
}

fn starting_steps(topology: Topology) -> Int {
  topology.vectors.size * (starting_steps_per_vector + starting_steps_per_pair * topology.cpus.size)
}

// The ways to choose that have been tried so far.
type Choices {
  min_rate: Rate,
  steps_each: Int,
  chosen: Placement,
  // The best score of any of them, which a plan that disturbs more quiet vectors may have.
  least: Score,
}

// Tries each way to hold some of the undecided vectors. Returns true if it found each one's best
// plan.
fn Choices.try_each(edit self, bare: Placement, undecided: [Text]) -> Bool {
  decreases undecided.size

  name = undecided.first() else return @try_one(bare)
  var holding = copy bare

  // allow(deep-input): each level halves the steps, so there are fewer than 63.
  is_done_with = not holding.hold(name) or @try_each(holding, undecided[1..])
  is_done_without = @try_each(bare, undecided[1..])
  is_done_with and is_done_without
}

fn Choices.try_one(edit self, bare: Placement) -> Bool {
  if not could_stay(bare, @min_rate).is_empty() { return true }
  var placement = copy bare
  is_best = search.plan(edit placement, @steps_each)
  @least = min(@least, score_of(placement))
  if preference(placement) < preference(@chosen) { @chosen = placement }
  is_best
}

// Lower is better. A gain in distance is no reason to disturb one more quiet vector.
fn preference(placement: Placement) -> (Int, i128, Int, Score) {
  score = score_of(placement)
  (score.unplaced, score.unplaced_rate, -placement.held.size, score)
}

fn score_of(placement: Placement) -> Score { placement.score_of(placement.vectors.keys()) }
