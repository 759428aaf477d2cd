// Chooses which vectors to leave out of a server that can't take them all.
part proofs/overfull

import ./bottleneck
import ./greedy
import ./making_way { descend_and_make_way }
import ./placement { Placement }
import ./rival { arrives_on }
import ./steps { starting_steps }
import ../topology { CpuId }

const max_attempts: u64 = 200

// This many rounds of relieving a bottleneck cost about as much as starting a search.
const rounds_per_start = 10

// Leaves out each vector that's too large for every CPU of its list, even beside just those that
// must stay. That closes its CPU before anything is moved there.
pub fn leave_out_hopeless(edit bare: Placement) {
  claim identical(bare.topology, old bare.topology)

  most_room = bare.room.values().max() else return
  for name in bare.lifted.keys() {
    vector = bare.topology.vectors[name]
    is_hopeless = if vector.limit is none {
      vector.rate > most_room
    } else {
      not bare.lists.cpus_for(name).any(id => bare.has_room(id, vector))
    }

    if is_hopeless { _ = bare.leave_out(name) }
  }
}

// Whether the open CPUs' room, if it could be pooled, would hold the lifted vectors that have
// nowhere else to go.
pub fn might_fit(bare: Placement) -> Bool {
  var spare = i128(0)
  for id, room in bare.room {
    if not bare.is_closed(id) { spare += room }
  }

  for name in bare.lifted {
    vector = bare.topology.vectors[name]
    if not (vector.cpu is some(id) and bare.is_closed(id)) { spare -= vector.rate }
  }

  spare >= 0
}

// Returns the best of a few greedy placements. `draft` is what came of trying to place all of
// `bare`'s lifted vectors.
pub fn choose_left_out(bare: Placement, take draft: Placement, max_steps: Int) -> Placement {
  proved require identical(draft.topology, bare.topology)
  proved require identical(draft.held, bare.held)
  claim identical(result.topology, bare.topology) and not result.is_draft()
  claim identical(result.held, bare.held)

  var best = copy bare
  greedy.keep_current(edit best)
  finish(edit best)
  if bare.lists.has_limits() {
    keep_best_relieved(edit best, bare, draft, max_steps)
  } else {
    keep_if_better(edit best, draft)
    keep_best_bisected(edit best, bare)
  }

  best
}

// For a server with no limits, where any CPU's room is as good as another's. This bisects for how
// few vectors have to be left out before all the others can be packed.
fn keep_best_bisected(edit best: Placement, bare: Placement) {
  proved require identical(bare.topology, best.topology)
  proved require identical(bare.held, best.held)
  claim identical(best.topology, old best.topology)
  claim identical(best.held, old best.held)
  claim (old best).is_draft() or not best.is_draft()

  candidates = by_relief(bare)
  var low = 0, high = candidates.size
  while low <= high {
    decreases high - low + 1

    count = (low + high) / 2
    packed = pack_without(bare, candidates[..count], avoids_moves: false)
    if packed.is_draft() { low = count + 1 } else { high = count - 1 }
    keep_if_better(edit best, packed)
  }

  keep_if_better(edit best, pack_without(bare, candidates.first_items(low), avoids_moves: true))
}

// For a server with limits, which may be short of room on just some CPUs. One wrong choice of a CPU
// to close can strand many vectors, so this makes as many attempts as the steps allow, unless one
// vector was enough.
fn keep_best_relieved(edit best: Placement, bare: Placement, draft: Placement, max_steps: Int) {
  proved require identical(draft.topology, best.topology)
  proved require identical(draft.held, best.held)
  claim identical(best.topology, old best.topology)
  claim identical(best.held, old best.held)
  claim (old best).is_draft() or not best.is_draft()

  var steps = 0
  for attempt in 0..max_attempts {
    var relieved = copy draft
    var rounds = bottleneck.relieve(edit relieved, bare, attempt)

    // At a dead end, either stopping or going on can strand far more vectors than the other, so
    // both are tried. Effort 0 only stops. It's meant to be quick, and every other effort pays for
    // it too, as its fallback when a vector is unplaced.
    if relieved.is_draft() and max_steps > 0 {
      keep_if_better(edit best, relieved)
      rounds += bottleneck.relieve_at_a_loss(edit relieved, bare, attempt)
    }

    keep_if_better(edit best, relieved)
    if bare.lifted.count(name => best.vectors[name].cpu is none) <= 1 { return }

    // The next attempt would take about as long as this one.
    taken = starting_steps(bare.topology) / rounds_per_start * (rounds_per_start + rounds)
    steps += taken
    if steps + taken >= max_steps { return }
  }
}

fn pack_without(bare: Placement, left_out: [Text], avoids_moves: Bool) -> Placement {
  claim identical(result.topology, bare.topology)
  claim identical(result.held, bare.held)

  var packed = copy bare
  for name in left_out { _ = packed.leave_out(name) }
  greedy.pack(edit packed, avoids_moves)
  packed
}

fn keep_if_better(edit best: Placement, take draft: Placement) {
  proved require identical(draft.topology, best.topology)
  proved require identical(draft.held, best.held)
  claim identical(best.topology, old best.topology)
  claim identical(best.held, old best.held)
  claim (old best).is_draft() or not best.is_draft()

  var finished = draft
  finish(edit finished)
  if finished.score() < best.score() { best = finished }
}

// The lifted vectors that are worth leaving out, by how much load that spares the other CPUs. It's
// never more than the vector's own CPU has to shed, since what else it frees there is closed.
fn by_relief(bare: Placement) -> List<Text> {
  topology = bare.topology
  names = bare.lifted.keys().sorted_by(name => -topology.vectors[name].rate)
  var excess = Map.of(bare.room.keys(), id => (id, -i128(bare.room[id])))
  for name in names {
    vector = topology.vectors[name]
    if vector.cpu is some(id) and edit excess.get(id) is some(load) { load += vector.rate }
  }

  var reliefs = List<(i128, Text)>()
  for name in names {
    vector = topology.vectors[name]
    var relief = i128(vector.rate)
    if vector.cpu is some(id) and edit excess.get(id) is some(load) {
      relief = min(relief, load)
      load -= relief
    }

    if relief > 0 { reliefs.push((relief, name)) }
  }

  reliefs.sorted_by(((relief, _)) => -relief).map(((_, name)) => name)
}

// Turns a draft into a placement that has no vector lifted.
fn finish(edit placement: Placement) {
  claim identical(placement.topology, old placement.topology)
  claim not placement.is_draft()

  while placement.is_draft() {
    decreases count_loose(placement)

    name = copy placement.lifted.key_at(0)
    spec before = placement
    send_back(edit placement, name)
    proof fewer_are_loose(before, placement, name)
  }

  descend_and_make_way(edit placement)
}

// Puts a lifted vector back on its own CPU, or else leaves it out there. The arrivals that are in
// its way go wherever there's room, or are lifted in turn.
fn send_back(edit placement: Placement, name: Str) {
  require placement.lifted.has(name)
  claim identical(placement.topology, old placement.topology)
  claim not is_loose(placement, name) and loosens_none(old placement, placement)

  own = placement.topology.vectors[name].cpu
  is_busy = placement.topology.vectors[name].rate > 0
  evicted = if is_busy and own is some(id) { evict_for(edit placement, name, id) } else { [] }
  is_back = own is not none and placement.move(name, own)
  if not is_back and not placement.leave_out(name) { panic("its CPU has no arrivals left") }
  for arrival in evicted {
    invariant not is_loose(placement, name) and loosens_none(old placement, placement)

    _ = placement.move(arrival, greedy.tightest_cpu(placement, arrival))
  }
}

// Lifts a CPU's arrivals until it has room for a vector, or has none left, and returns them.
fn evict_for(edit placement: Placement, name: Str, id: CpuId) -> List<Text> {
  require placement.lifted.has(name)
  claim identical(placement.topology, old placement.topology)
  claim loosens_none(old placement, placement)
  claim every arrival in result { arrival != name and is_loose(old placement, arrival) }

  vector = placement.topology.vectors[name]
  var arrivals = (placement.arrivals.get(id) else return []).keys(), evicted = List<Text>()
  while not arrivals.is_empty() and not placement.has_room(id, vector) {
    invariant loosens_none(old placement, placement)
    invariant every arrival in arrivals { arrival != name and is_loose(old placement, arrival) }
    invariant every arrival in evicted { arrival != name and is_loose(old placement, arrival) }
    decreases arrivals.size

    // It's best if one is enough, and if that one can be left out without evicting any more.
    needed = vector.rate - placement.room[id]
    at = arrivals.find_min_by(arrival => {
      rate = placement.vectors[arrival].rate
      (rate < needed, not placement.can_leave_out(arrival), (rate - needed).abs())
    }) else panic("the list isn't empty")

    arrival = arrivals.remove(at)
    if not placement.move(arrival, none) { panic("an arrival is contested") }
    evicted.push(arrival)
  }

  evicted
}
