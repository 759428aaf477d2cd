// Looks for a good order in which the quiet vectors of crowded CPUs get to stay, when there are too
// many ways to choose for a search of each.
//
// It judges an order by a quick packing of the vectors that would then have to leave. That's only
// an estimate, so the order is a proposal, and no rule relies on it.
import random
import ./placement { Placement }
import ./slots { Slots }

// It stops once it has tried this many changes for each quiet vector, and found nothing better.
const fruitless_changes_each = 200

// A packing's work is counted at about what it costs, beside the steps of a search.
const steps_per_piece = 2
const slots_per_step = 8

// `bare` holds the quiet vectors that are certain to stay, and `plan` is what came of holding the
// undecided ones in the order that they're given.
pub fn better_order(
  bare: Placement,
  plan: Placement,
  undecided: [Text],
  max_steps: Int,
) -> List<Text> {
  claim every name in result { undecided.has(name) }

  sketch = Sketch.new(bare, plan, undecided)
  var order = List.filled_by(undecided.size, at => at), best = sketch.try_order(order)
  var rng = random.new(0), fruitless = 0
  for _ in 0..max_steps / (best.steps + 1) {
    if fruitless > fruitless_changes_each * order.size { break }
    changed = sketch.change(order, best.stuck, edit rng)
    packing = sketch.try_order(changed)
    fruitless = if packing.cost < best.cost { 0 } else { fruitless + 1 }
    if packing.cost <= best.cost { (order, best) = (changed, packing) }
  }

  order.map(at => undecided[at])
}

// The part of a plan that the order affects. It's a packing problem, with a piece for each of
// these vectors and a bin for each slot.
type Sketch {
  // The undecided vectors, and then the others that the plan left out or put on a crowded CPU.
  pieces: List<Piece>,
  // The pieces' positions, with those that have the fewest slots first, and then the busiest.
  by_urgency: List<Int>,
  lists: List<List<Size>>,
  bins: List<Bin>,
}

// `own` is the slot that it started on, even if that's outside its list.
type Piece { rate: Int, list: Size, own: Size? }

// `room` is what the vectors that must stay leave. `taken` is the part of it that others have in
// the plan, which may be able to make way.
type Bin { room: Int, taken: Int = 0, is_closed: Bool = false }

// Lower is better, and an earlier field outweighs all the later ones. A piece is in doubt if it
// only fits where others make way.
data Cost { unplaced: Int = 0, in_doubt: Int = 0, unplaced_rate: i128 = 0, disturbed: Int = 0 }

Cost is Ordered

// `stuck` has the undecided vectors that found no free room.
type Packing { cost: Cost = Cost {}, stuck: List<Int> = [], steps: Int }

fn Sketch.new(bare: Placement, plan: Placement, undecided: [Text]) -> Sketch {
  vectors = bare.topology.vectors
  slots = Slots.new(bare)
  crowded = Set.of(undecided.map(name => vectors[name].cpu))
  var names = Set.of(undecided), bins = bare.room.values().map(room => Bin { room })
  for name in bare.lifted {
    if names.has(name) or vectors[name].rate == 0 { continue }
    if plan.vectors[name].cpu is some(id) and not crowded.has(id) {
      bins[slots.slot_of(id)].taken += vectors[name].rate
    } else {
      names.add(name)
    }
  }

  lists: List<List<Size>> = bare.lists.distinct.map(cpus => cpus.map(id => slots.slot_of(id)))
  pieces = names.keys().map(name => Piece {
    rate: vectors[name].rate,
    list: bare.lists.position(name),
    own: slots.find(vectors[name].cpu),
  })

  by_urgency = List
    .filled_by(pieces.size, at => at)
    .sorted_by(at => (lists[pieces[at].list].size, -pieces[at].rate))
  Sketch { pieces, by_urgency, lists, bins }
}

// Sends one piece to the front or the back of an order. Half the time it's a stuck one that goes to
// the front, perhaps with the busier ones of its CPU, so that smaller ones leave in its place.
fn Sketch.change(self, order: [Int], stuck: [Int], edit rng: random.Rng) -> List<Int> {
  if rng.below(2) == 0 and rng.choice(stuck) is some(first) {
    own = order.filter(at => @pieces[at].own == @pieces[first].own)
    least_rate = if rng.below(2) == 0 { rng.choice(own).map(at => @pieces[at].rate) } else { none }
    busier = Set.of(own.filter(at => least_rate is some(least) and @pieces[at].rate >= least))
    return order.sorted_by(at => (at != first, not busier.has(at)))
  }

  chosen = rng.below(order.size)
  others = order.filter(at => at != chosen)
  if rng.below(2) == 0 { [chosen] + others } else { others + [chosen] }
}

// Keeps the undecided pieces that fit, in this order, and packs all the other pieces.
fn Sketch.try_order(self, order: [Int]) -> Packing {
  var bins = copy @bins, stays = List.filled(@pieces.size, false)
  var packing = Packing { steps: steps_per_piece * @pieces.size + bins.size / slots_per_step }
  for at in order {
    piece = @pieces[at]
    edit bin = bins[piece.own else panic("an undecided vector is on a usable CPU")]
    stays[at] = piece.rate <= bin.room
    if stays[at] { bin.room -= piece.rate } else { packing.cost.disturbed += 1 }
  }

  for at in @by_urgency {
    if stays[at] { continue }
    piece = @pieces[at]
    packing.steps += @lists[piece.list].size / slots_per_step
    slot = tightest(bins, piece, @lists[piece.list])
    is_sure = slot is some(to) and piece.rate <= bins[to].room - bins[to].taken
    if not is_sure and at < order.size { packing.stuck.push(at) }
    if slot is some(to) {
      bins[to].room -= piece.rate
      packing.cost.in_doubt += Int(not is_sure)
    } else {
      packing.cost.unplaced += 1
      packing.cost.unplaced_rate += piece.rate
      if piece.own is some(own) { bins[own].is_closed = true }
    }
  }

  packing
}

// The slot whose free room a piece fills best, or else the one on which the least has to make way.
fn tightest(bins: [Bin], piece: Piece, list: [Size]) -> Size? {
  var best: Size? = none, best_rank = (true, 0)
  for slot in list {
    bin = bins[slot]
    if piece.rate > bin.room or (bin.is_closed and piece.own != slot) { continue }
    left = bin.room - piece.rate - bin.taken
    rank = (left < 0, left.abs())
    if best is none or rank < best_rank { (best, best_rank) = (slot, rank) }
  }

  best
}
