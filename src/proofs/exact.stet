// Why a search that's complete has missed nothing.
part of exact

spec fn fits_in(room: [Int], choice: Choice, rate: Int) -> Bool {
  slot = choice.slot else return true
  slot < room.size and rate <= room[slot]
}

spec fn room_after(room: [Int], choice: Choice, rate: Int) -> [Int] {
  if choice.slot is some(slot) and slot < room.size {
    room.with_item_at(slot, room[slot] - rate)
  } else {
    room
  }
}

spec fn is_within(room: [Int], limits: [Int]) -> Bool {
  room.size == limits.size and every slot in 0..room.size { room[slot] <= limits[slot] }
}

// Whether every way to fit the items from `at` on into `room` brings `so_far` up to `best` or more.
// This is the search without its pruning.
spec fn cannot_beat(items: [Item], at: Int, room: [Int], so_far: Rank, best: Rank) -> Bool {
  decreases items.size - at

  if at < 0 or at >= items.size { return best.is_at_most(so_far) }
  every choice in items[at].choices {
    if fits_in(room, choice, items[at].rate) {
      cannot_beat(
        items,
        at + 1,
        room_after(room, choice, items[at].rate),
        so_far.plus(choice.score.rank()),
        best,
      )
    }
  }
}

// The same, for just the ways that give item `at` this choice.
spec fn is_ruled_out(
  items: [Item],
  at: Int,
  choice: Choice,
  room: [Int],
  so_far: Rank,
  best: Rank,
) -> Bool {
  0 <= at < items.size
    and if fits_in(room, choice, items[at].rate) {
      cannot_beat(
        items,
        at + 1,
        room_after(room, choice, items[at].rate),
        so_far.plus(choice.score.rank()),
        best,
      )
    }
}

proof fn better_is_not_beaten(
  items: [Item],
  at: Int,
  room: [Int],
  so_far: Rank,
  best: Rank,
  better: Rank,
) {
  require cannot_beat(items, at, room, so_far, best), better.is_at_most(best)
  claim cannot_beat(items, at, room, so_far, better)
  decreases items.size - at

  if 0 <= at < items.size {
    prove every choice in items[at].choices {
      if fits_in(room, choice, items[at].rate) {
        cannot_beat(
          items,
          at + 1,
          room_after(room, choice, items[at].rate),
          so_far.plus(choice.score.rank()),
          better,
        )
      }
    } by {
      better_is_not_beaten(
        items,
        at + 1,
        room_after(room, choice, items[at].rate),
        so_far.plus(choice.score.rank()),
        best,
        better,
      )
    }
  }
}

spec fn first_fit(item: Item, room: [Int]) -> Rank {
  choice = item.choices.first_where(choice => fits_in(room, choice, item.rate)) else return Rank {}
  choice.score.rank()
}

spec fn first_fits(items: [Item], at: Int, room: [Int]) -> Rank {
  decreases items.size - at

  if at < 0 or at >= items.size { return Rank {} }
  first_fit(items[at], room).plus(first_fits(items, at + 1, room))
}

// Room only shrinks as items are placed, so none can do better than its first choice that fits now.
proof fn pruning_is_safe(
  items: [Item],
  at: Int,
  room: [Int],
  limits: [Int],
  so_far: Rank,
  best: Rank,
) {
  require is_within(room, limits), best.is_at_most(so_far.plus(first_fits(items, at, limits)))
  claim cannot_beat(items, at, room, so_far, best)
  decreases items.size - at

  if 0 <= at < items.size {
    spec item = items[at]
    prove every choice in item.choices {
      if fits_in(room, choice, item.rate) {
        cannot_beat(
          items,
          at + 1,
          room_after(room, choice, item.rate),
          so_far.plus(choice.score.rank()),
          best,
        )
      }
    } by {
      // This choice fits the limits too, and choices are sorted, so the first that fits is as good.
      prove first_fit(item, limits).is_at_most(choice.score.rank())
      pruning_is_safe(
        items,
        at + 1,
        room_after(room, choice, item.rate),
        limits,
        so_far.plus(choice.score.rank()),
        best,
      )
    }
  }
}

spec fn are_ruled_out(
  items: [Item],
  at: Int,
  count: Int,
  room: [Int],
  so_far: Rank,
  best: Rank,
) -> Bool {
  0 <= at < items.size and every index, choice in items[at].choices {
    index >= count or is_ruled_out(items, at, choice, room, so_far, best)
  }
}

proof fn one_more_is_ruled_out(
  items: [Item],
  at: Int,
  index: Int,
  room: [Int],
  so_far: Rank,
  best: Rank,
  better: Rank,
) {
  require are_ruled_out(items, at, index, room, so_far, best), better.is_at_most(best)
  require 0 <= index < items[at].choices.size
  require is_ruled_out(items, at, items[at].choices[index], room, so_far, better)
  claim are_ruled_out(items, at, index + 1, room, so_far, better)

  spec item = items[at]
  prove every earlier, choice in item.choices {
    if earlier < index and fits_in(room, choice, item.rate) {
      is_ruled_out(items, at, choice, room, so_far, better)
    }
  } by {
    better_is_not_beaten(
      items,
      at + 1,
      room_after(room, choice, item.rate),
      so_far.plus(choice.score.rank()),
      best,
      better,
    )
  }
}

proof fn later_choices_are_no_better(
  items: [Item],
  at: Int,
  index: Int,
  room: [Int],
  so_far: Rank,
  best: Rank,
) {
  require are_ruled_out(items, at, index, room, so_far, best)
  require 0 <= index < items[at].choices.size
  require best.is_at_most(
    so_far.plus(first_fits(items, at + 1, room)).plus(items[at].choices[index].score.rank())
  )
  claim cannot_beat(items, at, room, so_far, best)

  spec item = items[at]
  prove every later, choice in item.choices {
    if later >= index { is_ruled_out(items, at, choice, room, so_far, best) }
  } by {
    pruning_is_safe(
      items,
      at + 1,
      room_after(room, choice, item.rate),
      room,
      so_far.plus(choice.score.rank()),
      best,
    )
  }
}

spec fn offers(choices: [Choice], slot: Slot, rank: Rank) -> Bool {
  any choice in choices { choice.slot == slot and choice.score.rank() == rank }
}

// Whether an item can be left out, or go to any CPU that has room, at the vector's true rank.
spec fn has_every_choice(
  item: Item,
  topology: Topology,
  vector: Vector,
  cpus: [CpuId],
  room: [Int],
) -> Bool {
  item.rate == vector.rate
    and offers(item.choices, none, rank_at(topology, vector, none))
    and every slot, id in cpus {
      slot < room.size
        and if vector.rate <= room[slot] {
          offers(item.choices, slot, rank_at(topology, vector, id))
        }
    }
}

spec fn are_items_for(
  items: [Item],
  topology: Topology,
  names: [Text],
  cpus: [CpuId],
  room: [Int],
) -> Bool {
  items.size == names.size and every at, name in names {
    topology.vectors.get(name) is some(vector)
      and has_every_choice(items[at], topology, vector, cpus, room)
  }
}

spec fn is_room_without(room: [Int], placement: Placement, names: [Text], cpus: [CpuId]) -> Bool {
  room.size == cpus.size and every id: CpuId {
    if cpus.find(id) is some(slot) {
      placement.room.get(id) is some(left)
        and room[slot] == left + load_of(placement.topology, names, placement.vectors, id)
    }
  }
}

spec fn fits_rival(
  room: [Int],
  topology: Topology,
  names: [Text],
  cpus: [CpuId],
  rival: Assignment,
) -> Bool {
  room.size == cpus.size and every id: CpuId {
    if cpus.find(id) is some(slot) { load_of(topology, names, rival, id) <= room[slot] }
  }
}

// A rival that fits is one of the ways that the search ruled out.
proof fn rival_was_ruled_out(
  topology: Topology,
  names: [Text],
  cpus: [CpuId],
  rival: Assignment,
  items: [Item],
  limits: [Int],
  at: Int,
  room: [Int],
  so_far: Rank,
  best: Rank,
) {
  require 0 <= at <= names.size, are_items_for(items, topology, names, cpus, limits)
  require every name in names {
    if cpu_of(rival, name) is some(id) { cpus.has(id) }
  }

  require is_within(room, limits), fits_rival(room, topology, names[at..], cpus, rival)
  require cannot_beat(items, at, room, so_far, best)
  claim best.is_at_most(so_far.plus(total_rank(topology, names[at..], rival)))
  decreases names.size - at

  if at == names.size { return }
  spec vector = topology.vectors[names[at]]
  spec to = cpu_of(rival, names[at])
  spec slot: Slot = if to is some(id) { cpus.find(id) } else { none }
  spec rank = rank_at(topology, vector, to)
  total_of_first_and_rest(topology, names[at..], rival)
  prove every id: CpuId {
    load_of(topology, names[at..], rival, id)
      == load_of(topology, names[at + 1..], rival, id) + if to == id { vector.rate } else { 0 }
  }

  prove has_every_choice(items[at], topology, vector, cpus, limits)
  prove if slot is some(taken) { vector.rate <= room[taken] }
  prove offers(items[at].choices, slot, rank)
  if items[at].choices.first_where(choice => choice.slot == slot and choice.score.rank() == rank)
      is some(choice) {
    spec left = room_after(room, choice, vector.rate)
    prove fits_in(room, choice, vector.rate)
    prove fits_rival(left, topology, names[at + 1..], cpus, rival)
    rival_was_ruled_out(
      topology,
      names,
      cpus,
      rival,
      items,
      limits,
      at + 1,
      left,
      so_far.plus(rank),
      best,
    )
  }
}

proof fn safe_rival_fits(
  placement: Placement,
  group: Group,
  names: [Text],
  room: [Int],
  rival: Assignment,
) {
  require is_whole(placement.topology, group), is_permutation(names, group.names)
  require is_room_without(room, placement, names, group.cpus), is_safe(placement.topology, rival)
  claim fits_rival(room, placement.topology, names, group.cpus, rival)

  spec topology = placement.topology
  order_is_ignored(topology, names, group.names, rival)
  order_is_ignored(topology, names, group.names, placement.vectors)
  prove every id: CpuId {
    if group.cpus.find(id) is some(slot) { load_of(topology, names, rival, id) <= room[slot] }
  } by {
    load_by_names(placement, id)
    contested_share_the_spare_room(topology, rival, id)
    contested_share_the_spare_room(topology, placement.vectors, id)
  }
}

proof fn no_rival_is_better(
  placement: Placement,
  group: Group,
  names: [Text],
  items: [Item],
  room: [Int],
  best: Rank,
) {
  require is_whole(placement.topology, group), is_permutation(names, group.names)
  require is_room_without(room, placement, names, group.cpus)
  require are_items_for(items, placement.topology, names, group.cpus, room)
  require cannot_beat(items, 0, room, Rank {}, best)
  claim every rival: Assignment {
    if is_safe(placement.topology, rival) {
      best.is_at_most(total_rank(placement.topology, group.names, rival))
    }
  } by {
    spec topology = placement.topology
    safe_rival_fits(placement, group, names, room, rival)
    rival_was_ruled_out(topology, names, group.cpus, rival, items, room, 0, room, Rank {}, best)
    order_is_ignored(topology, names, group.names, rival)
  }
}
