// Why a search that's complete has missed nothing.
part of exact

spec fn fits_in(room: [Int], choice: Choice, rate: Int) -> Bool {
  slot = choice.slot else return true
  slot < room.size and rate <= room[slot]
}

spec fn room_after(room: [Int], choice: Choice, rate: Int) -> [Int] {
  if choice.slot is some(slot) and slot < room.size {
    room.with_item_at(slot, room[slot] - rate)
  } else {
    room
  }
}

spec fn is_within(room: [Int], limits: [Int]) -> Bool {
  room.size == limits.size and every slot in 0..room.size { room[slot] <= limits[slot] }
}

// Whether every way to fit the items from `at` on into `room` brings `so_far` up to `best` or more.
// This is the search without its pruning.
spec fn cannot_beat(items: [Item], at: Int, room: [Int], so_far: Rank, best: Rank) -> Bool {
  decreases items.size - at

  if at < 0 or at >= items.size { return best.is_at_most(so_far) }
  every choice in items[at].choices {
    if fits_in(room, choice, items[at].rate) {
      cannot_beat(
        items,
        at + 1,
        room_after(room, choice, items[at].rate),
        so_far.plus(choice.score.rank()),
        best,
      )
    }
  }
}

// The same, for just the ways that give item `at` this choice.
spec fn is_ruled_out(
  items: [Item],
  at: Int,
  choice: Choice,
  room: [Int],
  so_far: Rank,
  best: Rank,
) -> Bool {
  0 <= at < items.size
    and if fits_in(room, choice, items[at].rate) {
      cannot_beat(
        items,
        at + 1,
        room_after(room, choice, items[at].rate),
        so_far.plus(choice.score.rank()),
        best,
      )
    }
}

proof fn better_is_not_beaten(
  items: [Item],
  at: Int,
  room: [Int],
  so_far: Rank,
  best: Rank,
  better: Rank,
) {
  require cannot_beat(items, at, room, so_far, best), better.is_at_most(best)
  claim cannot_beat(items, at, room, so_far, better)
  decreases items.size - at

  if 0 <= at < items.size {
    prove every choice in items[at].choices {
      if fits_in(room, choice, items[at].rate) {
        cannot_beat(
          items,
          at + 1,
          room_after(room, choice, items[at].rate),
          so_far.plus(choice.score.rank()),
          better,
        )
      }
    } by {
      better_is_not_beaten(
        items,
        at + 1,
        room_after(room, choice, items[at].rate),
        so_far.plus(choice.score.rank()),
        best,
        better,
      )
    }
  }
}

spec fn first_fit(item: Item, room: [Int]) -> Rank {
  choice = item.choices.first_where(choice => fits_in(room, choice, item.rate)) else return Rank {}
  choice.score.rank()
}

spec fn first_fits(items: [Item], at: Int, room: [Int]) -> Rank {
  decreases items.size - at

  if at < 0 or at >= items.size { return Rank {} }
  first_fit(items[at], room).plus(first_fits(items, at + 1, room))
}

// Room only shrinks as items are placed, so none can do better than its first choice that fits now.
proof fn pruning_is_safe(
  items: [Item],
  at: Int,
  room: [Int],
  limits: [Int],
  so_far: Rank,
  best: Rank,
) {
  require is_within(room, limits), best.is_at_most(so_far.plus(first_fits(items, at, limits)))
  claim cannot_beat(items, at, room, so_far, best)
  decreases items.size - at

  if 0 <= at < items.size {
    spec item = items[at]
    prove every choice in item.choices {
      if fits_in(room, choice, item.rate) {
        cannot_beat(
          items,
          at + 1,
          room_after(room, choice, item.rate),
          so_far.plus(choice.score.rank()),
          best,
        )
      }
    } by {
      prove fits_in(limits, choice, item.rate)
      prove first_fit(item, limits).is_at_most(choice.score.rank())
      pruning_is_safe(
        items,
        at + 1,
        room_after(room, choice, item.rate),
        limits,
        so_far.plus(choice.score.rank()),
        best,
      )
    }
  }
}

spec fn are_ruled_out(
  items: [Item],
  at: Int,
  count: Int,
  room: [Int],
  so_far: Rank,
  best: Rank,
) -> Bool {
  0 <= at < items.size and every index, choice in items[at].choices {
    index >= count or is_ruled_out(items, at, choice, room, so_far, best)
  }
}

proof fn one_more_is_ruled_out(
  items: [Item],
  at: Int,
  index: Int,
  room: [Int],
  so_far: Rank,
  best: Rank,
  better: Rank,
) {
  require are_ruled_out(items, at, index, room, so_far, best), better.is_at_most(best)
  require 0 <= index < items[at].choices.size
  require is_ruled_out(items, at, items[at].choices[index], room, so_far, better)
  claim are_ruled_out(items, at, index + 1, room, so_far, better)

  spec item = items[at]
  prove every earlier, choice in item.choices {
    if earlier < index and fits_in(room, choice, item.rate) {
      is_ruled_out(items, at, choice, room, so_far, better)
    }
  } by {
    better_is_not_beaten(
      items,
      at + 1,
      room_after(room, choice, item.rate),
      so_far.plus(choice.score.rank()),
      best,
      better,
    )
  }
}

proof fn later_choices_are_no_better(
  items: [Item],
  at: Int,
  index: Int,
  room: [Int],
  so_far: Rank,
  best: Rank,
) {
  require are_ruled_out(items, at, index, room, so_far, best)
  require 0 <= index < items[at].choices.size
  require best.is_at_most(
    so_far.plus(first_fits(items, at + 1, room)).plus(items[at].choices[index].score.rank())
  )
  claim cannot_beat(items, at, room, so_far, best)

  spec item = items[at]
  prove every later, choice in item.choices {
    if later >= index { is_ruled_out(items, at, choice, room, so_far, best) }
  } by {
    prove item.choices[index].score.rank().is_at_most(choice.score.rank())
    pruning_is_safe(
      items,
      at + 1,
      room_after(room, choice, item.rate),
      room,
      so_far.plus(choice.score.rank()),
      best,
    )
  }
}
