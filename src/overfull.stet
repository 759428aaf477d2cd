// Chooses which vectors to leave out of a server that can't take them all.
import ./greedy
import ./placement { Placement }
import ../topology { CpuId }

// Leaves out each vector that's too busy for every CPU, even beside just the settled ones. That
// closes its CPU before anything is moved there.
pub fn leave_out_hopeless(edit bare: Placement) {
  claim identical(bare.topology, old bare.topology)

  most_room = bare.room.values().max() else return
  for name in bare.lifted.keys() {
    if bare.vectors[name].rate > most_room { _ = bare.leave_out(name) }
  }
}

// Replaces a draft with the best of a few greedy placements that have no vector lifted. `bare` has
// only the settled vectors placed.
pub fn start(edit draft: Placement, bare: Placement) {
  proved require identical(draft.topology, bare.topology)
  claim identical(draft.topology, old draft.topology)
  claim not draft.is_draft()

  finish(edit draft)
  var kept = copy bare
  greedy.keep_current(edit kept)
  finish(edit kept)
  names = draft.vectors.keys()
  if kept.score_of(names) <= draft.score_of(names) { draft = kept }
}

fn finish(edit placement: Placement) {
  claim identical(placement.topology, old placement.topology)
  claim not placement.is_draft()

  while placement.is_draft() { send_back(edit placement, copy placement.lifted.key_at(0)) }
  greedy.descend(edit placement)
}

// Puts a lifted vector back on its own CPU, or else leaves it out there. The arrivals that are in
// the way go wherever there's room, or are lifted in turn.
fn send_back(edit placement: Placement, name: Str) {
  claim identical(placement.topology, old placement.topology)

  vector = placement.topology.vectors[name]
  var evicted = List<Text>()
  while vector.cpu is some(id) and placement.has_arrivals(id) {
    if placement.has_room(id, vector) { break }
    arrival = arrival_to_evict(placement, id, vector.rate - placement.room[id])
    if not placement.move(arrival, none) { panic("an arrival isn't settled") }
    evicted.push(arrival)
  }

  is_back = vector.cpu is some(id) and placement.move(name, id)
  if not is_back and not placement.leave_out(name) { panic("its CPU has no arrivals left") }
  for arrival in evicted {
    _ = placement.move(arrival, greedy.tightest_cpu(placement, arrival, avoids_moves: true))
  }
}

// Prefers one that frees enough room by itself, and then one that can be left out without evicting
// any more.
fn arrival_to_evict(placement: Placement, id: CpuId, needed: Int) -> Text {
  arrivals = placement.arrivals[id].keys()
  arrivals.min_by(name => {
    rate = placement.vectors[name].rate
    (rate < needed, not placement.can_leave_out(name), (rate - needed).abs())
  }) else panic("the CPU has an arrival")
}
