// Brings a vector nearer home by moving any number of others out of its way.
part of chains

// Tries once for each vector, starting with those that have the most to gain, until the steps run
// out. Returns true if that lowered the total, and otherwise changes nothing.
pub fn bring_nearer(edit placement: Placement, max_steps: Int) -> Bool {
  claim identical(placement.topology, old placement.topology)
  claim identical(placement.held, old placement.held)
  claim (old placement).is_draft() or not placement.is_draft()

  if max_steps == 0 { return false }
  var board = Board.new(placement)
  gains = List.filled_by(board.guests.size, guest => (board.most_gain(guest), guest))
  for (gain, guest) in reverse gains.sorted() {
    if gain == 0 or board.steps >= max_steps { break }
    board.bring_nearer(guest, max_steps)
  }

  board.apply(edit placement)
  board.cost < 0
}

// What a guest that has a place would save on the nearest slot of its list.
fn Board.most_gain(self, guest: Size) -> i128 {
  now = @guests[guest].slot else return 0
  nearest = @lists[@guests[guest].list].min_by(slot => @distance(guest, slot))
  @cost_at(guest, now) - @cost_at(guest, nearest)
}

// Moves a guest to the nearer slot that lowers the total most, by the fewest moves, if any does.
fn Board.bring_nearer(edit self, guest: Size, max_steps: Int) {
  (start, cost_now) = (@history.size, @cost_at(guest, @guests[guest].slot))
  var best = List<(Size, Size?)>(), best_rank = (@cost, start)
  for slot in @lists[@guests[guest].list].filter(slot => @cost_at(guest, slot) < cost_now) {
    if @steps >= max_steps { break }
    if @push_in(guest, slot) and (@cost, @history.size) < best_rank {
      best = @history[start..].map(((moved, _)) => (moved, @guests[moved].slot))
      best_rank = (@cost, @history.size)
    }

    @undo(start)
  }

  for (moved, to) in best { @move(moved, to) }
}

// Puts a guest on a slot, and moves others off it until it fits. Returns false if it still doesn't,
// and then the moves have to be undone.
fn Board.push_in(edit self, first: Size, slot: Size) -> Bool {
  in_the_way = copy @hosts[slot].guests
  @steps += 1 + in_the_way.size
  most_room = @hosts[slot].room + in_the_way.sum(guest => @guests[guest].rate)
  if most_room < @guests[first].rate { return false }
  @move(first, slot)

  // That frees room, so earlier failures say nothing now. But no chain may take this place back.
  @hopes = Hopes.new(@hosts.size, @lists.size)
  @hopes.hosts[slot] = 0
  @steps += @hosts.size + @lists.size + in_the_way.sum(guest => @lists[@guests[guest].list].size)

  // Those that lose the least by leaving go first, and then the busiest, so that few have to.
  losses = in_the_way.map(guest => (@detour(guest, slot), -@guests[guest].rate, guest))
  @evict(slot, losses.sorted().map(((_, _, guest)) => guest), :nearest)
}

// How much farther it is to the nearest slot that has room for a guest, and whether there's none,
// so that it needs a chain.
fn Board.detour(self, guest: Size, from: Size) -> (Int, Bool) {
  nearest = @lists[@guests[guest].list]
      .filter(slot => @guests[guest].rate <= @hosts[slot].room)
      .min_by(slot => @distance(guest, slot))
    else return (0, true)
  (@distance(guest, nearest) - @distance(guest, from), false)
}
