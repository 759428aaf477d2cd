// Chooses which vectors to leave out of a server that has limits.
//
// Such a server may be short of room on just some CPUs, its *bottleneck*, and then it only helps to
// leave out a vector that's *confined* to those. That can also do harm, since it closes the
// vector's own CPU. The room there is wasted, unless the vectors that may stay fill it. Its
// arrivals *spill* if their lists have no other room for them. And any vector for which it was the
// last open CPU is *stranded*, and closes another.
import random
import ./board { Board }
import ./closing { try_closing }
import ./greedy
import ./making_way { make_way }
import ./placement { Placement }
import ../topology { CpuId }

// Each round makes up a quarter of the shortfall, since the bottleneck shrinks as it's relieved.
const parts_of_shortfall = 4
const max_rounds = 100

// A loss that the next few rounds don't make up for only grows.
const max_rounds_at_a_loss = 20

// A stranded vector counts as this many left out, for those that it may strand in turn.
const cost_of_stranding = 4

// The contested vectors, busiest first, by the CPU that they started on.
type Owners = Map<CpuId?, List<Text>>

// Leaves out vectors until a draft's others all have places, or every choice costs more room than
// it frees, and returns how many rounds that took. `bare` is what the draft was made from. Attempt
// 0 always makes the choice that looks best, and each other one passes over some of those.
pub fn relieve(edit draft: Placement, bare: Placement, attempt: u64) -> Size {
  claim identical(draft.topology, old draft.topology)

  relieve_in_rounds(edit draft, bare, attempt, max_rounds, bundle => bundle.relief > 0)
}

// Goes on from where `relieve` stopped, and accepts a loss, since later choices may make up for it.
pub fn relieve_at_a_loss(edit draft: Placement, bare: Placement, attempt: u64) -> Size {
  claim identical(draft.topology, old draft.topology)

  relieve_in_rounds(edit draft, bare, attempt, max_rounds_at_a_loss, _ => true)
}

fn relieve_in_rounds(
  edit draft: Placement,
  bare: Placement,
  attempt: u64,
  rounds: Size,
  may_leave_out: fn(Bundle) -> Bool,
) -> Size {
  claim identical(draft.topology, old draft.topology)

  vectors = bare.topology.vectors
  owners: Owners =
    bare.contested().sorted_by(name => -vectors[name].rate).group_by(name => vectors[name].cpu)
  var least_count = 1, last_shortfall: i128? = none, rng = random.new(attempt)
  for round in 0..rounds {
    full = make_way(edit draft)
    bottleneck = Bottleneck.new(full, draft)
    if bottleneck.shortfall == 0 { return round }
    stranded = draft.lifted.keys().filter(name => is_stranded(draft, name))
    for name in stranded { force_out(edit draft, owners, name) }
    if stranded.is_empty() {
      // If the room that the last round freed was no use, this one frees more.
      is_stuck = last_shortfall is some(last) and bottleneck.shortfall >= last
      least_count = if is_stuck { min(2 * least_count, vectors.size) } else { 1 }
      last_shortfall = bottleneck.shortfall
      var bundles = bottleneck.bundles(draft, bare, owners)
      bundles.retain(may_leave_out)
      if bundles.is_empty() { return round }
      if attempt > 0 { pass_over_some(edit bundles, edit rng) }
      leave_out_first(edit draft, owners, bundles, least_count, bottleneck)
    }

    greedy.pack(edit draft, avoids_moves: true)
  }

  rounds
}

// Drops the bundles of about half the CPUs, but never all.
fn pass_over_some(edit bundles: List<Bundle>, edit rng: random.Rng) {
  cpus = Set.of(bundles.map(bundle => bundle.cpu))
  kept = Set.of(cpus.keys().filter(_ => rng.below(2) == 0))
  if not kept.is_empty() { bundles.retain(bundle => kept.has(bundle.cpu)) }
}

// Leaves out at least `least_count` bundles, and enough to make up a part of the shortfall. One
// that spills makes a new bottleneck, so it's only left out alone, when no other is worth as much.
fn leave_out_first(
  edit draft: Placement,
  owners: Owners,
  bundles: [Bundle],
  least_count: Int,
  bottleneck: Bottleneck,
) {
  claim identical(draft.topology, old draft.topology)

  var relief = i128(0), count = 0, stranded = count_stranded(draft, owners)
  var board = Board.new(draft), spilling = List<Bundle>()
  for bundle in bundles {
    if count >= least_count and relief * parts_of_shortfall >= bottleneck.shortfall { return }
    if count > 0 and bundle.relief <= 0 { return }
    if spilling.any(other => other.worth() > bundle.worth()) { break }
    if spilling.any(other => other.cpu == bundle.cpu) { continue }

    // The CPUs that this round has closed may have made this one the last for more vectors.
    if (stranded.get(bundle.cpu) else 0) > bundle.stranded { continue }
    closes_cpu = bundle.cpu is some(id) and draft.room.has(id) and not draft.is_closed(id)

    // Within the bottleneck, the room that closing a CPU costs is in the relief already.
    if closes_cpu and bundle.cpu is some(id) and not bottleneck.cpus.has(id) {
      spill = try_closing(edit board, id)
      if spill > 0 {
        spilling.push(Bundle { ..bundle, relief: bundle.relief - spill })
        continue
      }
    }

    for name in bundle.names { force_out(edit draft, owners, name) }
    if closes_cpu { stranded = count_stranded(draft, owners) }
    relief += bundle.relief
    count += 1
  }

  if count == 0 and spilling.max_by(bundle => bundle.worth()) is some(best) {
    for name in best.names { force_out(edit draft, owners, name) }
  }
}

// Leaves a vector out. Its CPU's arrivals are lifted, and so are the vectors that may stay there,
// so that those can fill it afresh.
fn force_out(edit draft: Placement, owners: Owners, name: Str) {
  claim identical(draft.topology, old draft.topology)

  cpu = draft.topology.vectors[name].cpu
  if cpu is some(id) and draft.room.has(id) {
    for arrival in draft.arrivals[id].keys() { _ = draft.move(arrival, none) }
    for own in owners[cpu] {
      if draft.vectors[own].cpu is not none and draft.usable_own_cpu(own) is not none {
        _ = draft.move(own, none)
      }
    }
  }

  if not draft.move(name, none) or not draft.leave_out(name) {
    panic("it's contested, and its CPU has no arrivals left")
  }
}

fn is_left_out(draft: Placement, name: Str) -> Bool {
  draft.vectors[name].cpu is none and not draft.lifted.has(name)
}

fn is_stranded(draft: Placement, name: Str) -> Bool {
  draft.vectors[name].rate > 0
    and draft.usable_own_cpu(name) is none
    and draft.lists.cpus_for(name).all(id => draft.is_closed(id))
}

// How many vectors it would strand to close each open CPU.
fn count_stranded(draft: Placement, owners: Owners) -> Map<CpuId?, Int> {
  last_open = draft.lists.distinct.map(cpus => {
    first = cpus.find_where(id => not draft.is_closed(id))
    if first is some(at) and cpus[at + 1..].all(id => draft.is_closed(id)) {
      cpus.get(at)
    } else {
      none
    }
  })

  var counts = Map<CpuId?, Int>()
  for _, names in owners {
    for name in names {
      id = last_open[draft.lists.position(name)] else continue
      if draft.usable_own_cpu(name) is none and not is_left_out(draft, name) {
        counts.increment(id)
      }
    }
  }

  counts
}

type Bottleneck {
  cpus: Set<CpuId>,
  // For each distinct list, whether all its open CPUs are among those.
  has_list: List<Bool>,
  // The load of the lifted vectors.
  shortfall: i128,
  room_elsewhere: i128,
}

fn Bottleneck.new(take cpus: Set<CpuId>, draft: Placement) -> Bottleneck {
  has_list = draft.lists.distinct.map(list => list.all(id => cpus.has(id) or draft.is_closed(id)))
  shortfall = draft.lifted.keys().sum(name => i128(draft.vectors[name].rate))
  room_elsewhere =
    draft.room.keys().filter(id => not cpus.has(id)).sum(id => i128(draft.open_room(id)))
  Bottleneck { cpus, has_list, shortfall, room_elsewhere }
}

fn Bottleneck.confines(self, draft: Placement, name: Str) -> Bool {
  is_elsewhere = draft.vectors[name].cpu is some(id) and not @cpus.has(id)
  @has_list[draft.lists.position(name)] and not is_elsewhere
}

// Vectors of one CPU, with the load that leaving them all out would spare the bottleneck, and the
// number of others that it would strand.
type Bundle { cpu: CpuId?, names: List<Text>, relief: i128, stranded: Int = 0 }

fn Bundle.cost(self) -> Int { @names.size + cost_of_stranding * @stranded }

fn Bundle.worth(self) -> i128 { @relief / @cost() }

// The bundles that could be left out, best first. A lifted vector wins a tie, since leaving out
// another only helps if a chain can use its room.
fn Bottleneck.bundles(self, draft: Placement, bare: Placement, owners: Owners) -> List<Bundle> {
  stranded = count_stranded(draft, owners)
  var bundles = List<Bundle>()
  for cpu, names in owners {
    own = names.filter(name => not is_left_out(draft, name))
    (gains, waste) = @gains_and_waste(draft, bare, cpu, own)

    // The first bundle pays for closing the CPU, so it takes as many as make that most worthwhile.
    var best = Bundle { cpu, names: [], relief: -waste, stranded: stranded.get(cpu) else 0 }
    var total = -waste, count = 0
    for at, (gain, _) in gains {
      total += gain
      relief = min(total, @shortfall)
      if count == 0 or relief * (count + best.cost()) > best.relief * (at + 1 + best.cost()) {
        (best.relief, count) = (relief, at + 1)
      }
    }

    if count == 0 { continue }
    best.names = gains[..count].map(((_, name)) => name)
    average = best.worth()
    bundles.push(best)
    for (gain, name) in gains[count..] {
      bundles.push(Bundle { cpu, names: [name], relief: min(gain, average) })
    }
  }

  bundles.sorted_by(
    bundle => (-bundle.worth(), not bundle.names.any(name => draft.lifted.has(name)))
  )
}

// What leaving out each of a CPU's own vectors would spare the bottleneck, most first, and what
// closing that CPU would cost it.
fn Bottleneck.gains_and_waste(
  self,
  draft: Placement,
  bare: Placement,
  cpu: CpuId?,
  own: [Text],
) -> (List<(i128, Text)>, i128) {
  confined = own.filter(name => @confines(draft, name))
  var excess = i128(0), waste = i128(0)
  if cpu is some(id) and draft.room.has(id) {
    staying = (if @cpus.has(id) { confined[..] } else { own }).filter(
      name => draft.usable_own_cpu(name) is not none
    )
    excess = staying.sum(name => i128(draft.vectors[name].rate)) - bare.room[id]
    if not draft.is_closed(id) { waste = max(-excess, 0) }

    // Outside the bottleneck, only room that's in use is missed, and less the more is to spare.
    if not @cpus.has(id) {
      waste = max(waste - draft.room[id], 0) / max(@room_elsewhere / @shortfall, 1)
    }
  }

  // A vector that may stay only spares what its CPU has to shed, so the last to go is the smallest
  // that's enough.
  var gains: List<(i128, Text)> = confined
    .filter(name => draft.usable_own_cpu(name) is none)
    .map(name => (i128(draft.vectors[name].rate), name))
  candidates = confined.filter(name => draft.usable_own_cpu(name) is not none)
  for at, name in candidates {
    if excess <= 0 { break }
    if candidates.get(at + 1) is some(next) and draft.vectors[next].rate >= excess { continue }
    gain = min(i128(draft.vectors[name].rate), excess)
    gains.push((gain, name))
    excess -= gain
  }

  (gains.sorted_by(((gain, _)) => -gain), waste)
}
