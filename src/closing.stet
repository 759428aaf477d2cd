// Sees whether a CPU can be closed, before a vector is left out on it.
import ./board { Board }
import ../topology { CpuId }

// Closes a usable CPU on the board, if its arrivals all find other places. Otherwise it changes
// nothing, and returns the load of those that don't.
pub fn try_closing(edit board: Board, id: CpuId) -> Int {
  slot = board.slots.slot_of(id)
  (start, hopes) = (board.history.size, copy board.hopes)
  arrivals = board.hosts[slot].guests.sorted().filter(guest => board.guests[guest].own != slot)
  for guest in arrivals { board.move(guest, none) }

  // Its own vectors may come back, which frees room elsewhere.
  for at in reverse 0..board.guests.size {
    guest = board.guests[at]
    is_away = guest.own == slot and guest.slot is some(now) and now != slot
    if is_away and guest.rate <= board.hosts[slot].room { board.move(at, slot) }
  }

  wasted = board.hosts[slot].room
  board.set_room(slot, 0)
  board.hopes.rule_out(slot)
  var spill = 0
  for guest in reverse arrivals {
    if not board.place(guest, :tightest) { spill += board.guests[guest].rate }
  }

  if spill > 0 {
    board.set_room(slot, wasted)
    board.undo(start)
    board.hopes = hopes
  }

  spill
}
