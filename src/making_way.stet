// Finds room for the vectors that have no CPU, by moving others out of their way.
import ./board { Board }
import ./greedy
import ./placement { Placement }
import ../topology { CpuId }

// Improves a placement by single moves, and by chains if the server has limits. Without any, a
// vector can use room wherever it is, so there's little need to make way.
pub fn descend_and_make_way(edit placement: Placement) {
  claim identical(placement.topology, old placement.topology)
  claim (old placement).is_draft() or not placement.is_draft()

  greedy.descend(edit placement)
  if placement.lists.has_limits() and placement.vectors.any((_, vector) => vector.cpu is none) {
    _ = make_way(edit placement)
    greedy.descend(edit placement)
  }
}

// Gives places to as many as it can of the busy vectors that have none, or in a draft to the lifted
// ones, smallest first. No vector loses its place, and no CPU is closed. Returns the CPUs that it
// found no way to make room on.
pub fn make_way(edit placement: Placement) -> Set<CpuId> {
  claim identical(placement.topology, old placement.topology)
  claim (old placement).is_draft() or not placement.is_draft()

  var board = Board.new(placement)
  var is_worth_clearing = List.filled(board.hosts.size, true)
  for at in 0..board.guests.size {
    is_wanted = board.guests[at].slot is none
      and (not placement.is_draft() or placement.lifted.has(board.guests[at].name))
    if is_wanted and not board.place(at, :tightest) {
      clear_for(edit board, at, edit is_worth_clearing)
    }
  }

  board.apply(edit placement)
  var full = Set<CpuId>()
  for slot, id in board.slots.cpus {
    if board.hopes.is_full(slot) { full.add(id) }
  }

  full
}

// Places a guest that needs more room than any one chain frees, by moving several off one slot,
// largest first. A slot where that fails isn't worth clearing again, since later guests are larger.
fn clear_for(edit board: Board, first: Size, edit is_worth_clearing: [Bool]) {
  slots = board.slots_for(first).filter(slot => is_worth_clearing[slot])
  for slot in slots.sorted_by(slot => -board.hosts[slot].room) {
    start = board.history.size
    in_the_way = board.hosts[slot].guests.sorted().reversed()
    board.move(first, slot)
    if board.evict(slot, in_the_way, :tightest) { return }
    board.undo(start)
    is_worth_clearing[slot] = false
  }
}
