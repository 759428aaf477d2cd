// Brings a vector nearer home by moving any number of others out of its way.
import ./board { Board, Hopes }
import ./placement { Placement }

// Tries once for each vector, starting with those that have the most to gain, until the steps run
// out. Returns true if that lowered the total, and otherwise changes nothing.
pub fn bring_nearer(edit placement: Placement, max_steps: Int) -> Bool {
  claim identical(placement.topology, old placement.topology)
  claim identical(placement.held, old placement.held)
  claim (old placement).is_draft() or not placement.is_draft()

  if max_steps == 0 { return false }
  var board = Board.new(placement)
  gains = List.filled_by(board.guests.size, guest => (most_gain(board, guest), guest))
  for (gain, guest) in reverse gains.sorted() {
    if gain == 0 or board.steps >= max_steps { break }
    move_nearer(edit board, guest, max_steps)
  }

  board.apply(edit placement)
  board.cost < 0
}

// What a guest that has a place would save on the nearest slot of its list.
fn most_gain(board: Board, guest: Size) -> i128 {
  now = board.guests[guest].slot else return 0
  nearest = board.slots_for(guest).min_by(slot => board.distance(guest, slot))
  board.cost_at(guest, now) - board.cost_at(guest, nearest)
}

// Moves a guest to the nearer slot that lowers the total most, by the fewest moves, if any does.
fn move_nearer(edit board: Board, guest: Size, max_steps: Int) {
  (start, cost_now) = (board.history.size, board.cost_at(guest, board.guests[guest].slot))
  var best = List<(Size, Size?)>(), best_rank = (board.cost, start)
  for slot in board.slots_for(guest).filter(slot => board.cost_at(guest, slot) < cost_now) {
    if board.steps >= max_steps { break }
    if push_in(edit board, guest, slot) and (board.cost, board.history.size) < best_rank {
      best = board.history[start..].map(((moved, _)) => (moved, board.guests[moved].slot))
      best_rank = (board.cost, board.history.size)
    }

    board.undo(start)
  }

  for (moved, to) in best { board.move(moved, to) }
}

// Puts a guest on a slot, and moves others off it until it fits. Returns false if it still doesn't,
// and then the moves have to be undone.
fn push_in(edit board: Board, first: Size, slot: Size) -> Bool {
  in_the_way = copy board.hosts[slot].guests
  board.steps += 1 + in_the_way.size
  most_room = board.hosts[slot].room + in_the_way.sum(guest => board.guests[guest].rate)
  if most_room < board.guests[first].rate { return false }
  board.move(first, slot)

  // That frees room, so earlier failures say nothing now. But no chain may take this place back.
  board.hopes = Hopes.new(board.hosts.size, board.lists.size)
  board.hopes.rule_out(slot)
  board.steps += board.hosts.size
    + board.lists.size
    + in_the_way.sum(guest => board.slots_for(guest).size)

  // Those that lose the least by leaving go first, and then the busiest, so that few have to.
  losses = in_the_way.map(guest => (detour(board, guest, slot), -board.guests[guest].rate, guest))
  board.evict(slot, losses.sorted().map(((_, _, guest)) => guest), :nearest)
}

// How much farther it is to the nearest slot that has room for a guest, and whether there's none,
// so that it needs a chain.
fn detour(board: Board, guest: Size, from: Size) -> (Int, Bool) {
  nearest = board.slots_for(guest)
      .filter(slot => board.guests[guest].rate <= board.hosts[slot].room)
      .min_by(slot => board.distance(guest, slot))
    else return (0, true)
  (board.distance(guest, nearest) - board.distance(guest, from), false)
}
