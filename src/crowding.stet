// Looks for a good order in which the quiet vectors of crowded CPUs get to stay, when there are too
// many ways to choose for a search of each.
//
// It judges an order by a quick packing of the vectors that would then have to leave. That's only
// an estimate, so the order is a proposal, and no rule relies on it.
import random
import ./placement { Placement }
import ../topology { CpuId }

// It stops once it has tried this many changes for each quiet vector, and found nothing better.
const fruitless_changes_each = 200

// A packing's work is counted at about what it costs, beside the steps of a search.
const steps_per_guest = 2
const slots_per_step = 8

// `bare` holds the quiet vectors that are certain to stay, and `plan` is what came of holding the
// undecided ones in the order that they're given.
pub fn better_order(
  bare: Placement,
  plan: Placement,
  undecided: [Text],
  max_steps: Int,
) -> List<Text> {
  claim every name in result { undecided.has(name) }

  sketch = Sketch.new(bare, plan, undecided)
  var order = List.filled_by(undecided.size, at => at), best = sketch.try_order(order)
  var rng = random.new(0), fruitless = 0
  for _ in 0..max_steps / (best.steps + 1) {
    if fruitless > fruitless_changes_each * order.size { break }
    changed = sketch.change(order, best.stuck, edit rng)
    packing = sketch.try_order(changed)
    fruitless = if packing.cost < best.cost { 0 } else { fruitless + 1 }
    if packing.cost <= best.cost { (order, best) = (changed, packing) }
  }

  order.map(at => undecided[at])
}

// The part of a plan that the order affects. A usable CPU goes by its position, which is
// its *slot*.
type Sketch {
  // The undecided vectors, and then the others that the plan left out or put on a crowded CPU.
  guests: List<Guest>,
  // The guests' positions, with those that have the fewest slots first, and then the busiest.
  by_urgency: List<Int>,
  lists: List<List<Size>>,
  hosts: List<Host>,
}

type Guest { rate: Int, list: Size, own: Size? }

// `room` is what the vectors that must stay leave. `taken` is the part of it that others have in
// the plan, which may be able to make way.
type Host { room: Int, taken: Int = 0, is_closed: Bool = false }

// Lower is better, and an earlier field outweighs all the later ones. A guest is in doubt if it
// only fits where others make way.
data Cost { unplaced: Int = 0, in_doubt: Int = 0, unplaced_rate: i128 = 0, disturbed: Int = 0 }

Cost is Ordered

// `stuck` has the undecided vectors that found no free room.
type Packing { cost: Cost = Cost {}, stuck: List<Int> = [], steps: Int }

fn Sketch.new(bare: Placement, plan: Placement, undecided: [Text]) -> Sketch {
  vectors = bare.topology.vectors
  var slots = Map<CpuId, Size>()
  for slot, id in bare.room.keys() { slots[id] = slot }
  crowded = Set.of(undecided.map(name => vectors[name].cpu))
  var names = Set.of(undecided), hosts = bare.room.values().map(room => Host { room })
  for name in bare.lifted {
    if names.has(name) or vectors[name].rate == 0 { continue }
    if plan.vectors[name].cpu is some(id) and not crowded.has(id) {
      hosts[slots[id]].taken += vectors[name].rate
    } else {
      names.add(name)
    }
  }

  lists: List<List<Size>> = bare.lists.distinct.map(cpus => cpus.map(id => slots[id]))
  guests = names.keys().map(name => Guest {
    rate: vectors[name].rate,
    list: bare.lists.position(name),
    own: if vectors[name].cpu is some(id) { slots.get(id) } else { none },
  })

  by_urgency = List
    .filled_by(guests.size, at => at)
    .sorted_by(at => (lists[guests[at].list].size, -guests[at].rate))
  Sketch { guests, by_urgency, lists, hosts }
}

// Sends one guest to the front or the back of an order. Half the time it's a stuck one that goes to
// the front, perhaps with the busier ones of its CPU, so that smaller ones leave in its place.
fn Sketch.change(self, order: [Int], stuck: [Int], edit rng: random.Rng) -> List<Int> {
  if rng.below(2) == 0 and rng.choice(stuck) is some(first) {
    own = order.filter(at => @guests[at].own == @guests[first].own)
    least_rate = if rng.below(2) == 0 { rng.choice(own).map(at => @guests[at].rate) } else { none }
    busier = Set.of(own.filter(at => least_rate is some(least) and @guests[at].rate >= least))
    return order.sorted_by(at => (at != first, not busier.has(at)))
  }

  chosen = rng.below(order.size)
  others = order.filter(at => at != chosen)
  if rng.below(2) == 0 { [chosen] + others } else { others + [chosen] }
}

// Keeps the undecided guests that fit, in this order, and packs all the other guests.
fn Sketch.try_order(self, order: [Int]) -> Packing {
  var hosts = copy @hosts, stays = List.filled(@guests.size, false)
  var packing = Packing { steps: steps_per_guest * @guests.size + hosts.size / slots_per_step }
  for at in order {
    guest = @guests[at]
    edit host = hosts[guest.own else panic("an undecided vector is on a usable CPU")]
    stays[at] = guest.rate <= host.room
    if stays[at] { host.room -= guest.rate } else { packing.cost.disturbed += 1 }
  }

  for at in @by_urgency {
    if stays[at] { continue }
    guest = @guests[at]
    packing.steps += @lists[guest.list].size / slots_per_step
    slot = tightest(hosts, guest, @lists[guest.list])
    is_sure = slot is some(to) and guest.rate <= hosts[to].room - hosts[to].taken
    if not is_sure and at < order.size { packing.stuck.push(at) }
    if slot is some(to) {
      hosts[to].room -= guest.rate
      packing.cost.in_doubt += Int(not is_sure)
    } else {
      packing.cost.unplaced += 1
      packing.cost.unplaced_rate += guest.rate
      if guest.own is some(own) { hosts[own].is_closed = true }
    }
  }

  packing
}

// The slot whose free room a guest fills best, or else the one on which the least has to make way.
fn tightest(hosts: [Host], guest: Guest, list: [Size]) -> Size? {
  var best: Size? = none, best_rank = (true, 0)
  for slot in list {
    host = hosts[slot]
    if guest.rate > host.room or (host.is_closed and guest.own != slot) { continue }
    left = host.room - guest.rate - host.taken
    rank = (left < 0, left.abs())
    if best is none or rank < best_rank { (best, best_rank) = (slot, rank) }
  }

  best
}
