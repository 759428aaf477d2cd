// Why a search that's complete has missed nothing.
part of exact

spec fn fits_in(spaces: [Space], item: Item, choice: Choice) -> Bool {
  if choice.slot is some(slot) {
    return slot < spaces.size
      and item.rate <= spaces[slot].room
      and (not spaces[slot].is_closed or item.own == slot)
  }

  match item.if_unplaced {
    :harmless => true
    :closes(slot) => slot < spaces.size and not spaces[slot].has_arrivals
    :forbidden => false
  }
}

spec fn spaces_after(spaces: [Space], item: Item, choice: Choice) -> [Space] {
  if choice.slot is some(slot) {
    if slot >= spaces.size or spaces[slot].room < item.rate { return spaces }
    space = spaces[slot]
    has_arrivals = space.has_arrivals or item.own != slot
    spaces.with_item_at(slot, Space { ..space, room: space.room - item.rate, has_arrivals })
  } else if item.if_unplaced is :closes(slot) and slot < spaces.size {
    spaces.with_item_at(slot, Space { ..spaces[slot], is_closed: true })
  } else {
    spaces
  }
}

// Whether each space allows no more than its limit does.
spec fn is_within(spaces: [Space], limits: [Space]) -> Bool {
  spaces.size == limits.size and every slot in 0..spaces.size {
    spaces[slot].room <= limits[slot].room
      and (spaces[slot].has_arrivals or not limits[slot].has_arrivals)
      and (spaces[slot].is_closed or not limits[slot].is_closed)
  }
}

// Whether every way to fit the items from `at` on into `spaces` brings `so_far` up to `best` or
// more. This is the search without its pruning.
spec fn cannot_beat(items: [Item], at: Int, spaces: [Space], so_far: Rank, best: Rank) -> Bool {
  decreases items.size - at

  if at < 0 or at >= items.size { return best.is_at_most(so_far) }
  every choice in items[at].choices {
    if fits_in(spaces, items[at], choice) {
      cannot_beat(
        items,
        at + 1,
        spaces_after(spaces, items[at], choice),
        so_far.plus(choice.score.rank()),
        best,
      )
    }
  }
}

// The same, for just the ways that give item `at` this choice.
spec fn is_ruled_out(
  items: [Item],
  at: Int,
  choice: Choice,
  spaces: [Space],
  so_far: Rank,
  best: Rank,
) -> Bool {
  0 <= at < items.size
    and if fits_in(spaces, items[at], choice) {
      cannot_beat(
        items,
        at + 1,
        spaces_after(spaces, items[at], choice),
        so_far.plus(choice.score.rank()),
        best,
      )
    }
}

proof fn better_is_not_beaten(
  items: [Item],
  at: Int,
  spaces: [Space],
  so_far: Rank,
  best: Rank,
  better: Rank,
) {
  require cannot_beat(items, at, spaces, so_far, best), better.is_at_most(best)
  claim cannot_beat(items, at, spaces, so_far, better)
  decreases items.size - at

  if 0 <= at < items.size {
    prove every choice in items[at].choices {
      if fits_in(spaces, items[at], choice) {
        cannot_beat(
          items,
          at + 1,
          spaces_after(spaces, items[at], choice),
          so_far.plus(choice.score.rank()),
          better,
        )
      }
    } by {
      better_is_not_beaten(
        items,
        at + 1,
        spaces_after(spaces, items[at], choice),
        so_far.plus(choice.score.rank()),
        best,
        better,
      )
    }
  }
}

spec fn first_fit(item: Item, spaces: [Space]) -> Rank {
  choice =
    item.choices.first_where(choice => fits_in(spaces, item, choice)) else return dead_end.rank()
  choice.score.rank()
}

spec fn first_fits(items: [Item], at: Int, spaces: [Space]) -> Rank {
  decreases items.size - at

  if at < 0 or at >= items.size { return Rank {} }
  first_fit(items[at], spaces).plus(first_fits(items, at + 1, spaces))
}

// Room only shrinks as items are placed, so none can do better than its first choice that fits now.
proof fn pruning_is_safe(
  items: [Item],
  at: Int,
  spaces: [Space],
  limits: [Space],
  so_far: Rank,
  best: Rank,
) {
  require is_within(spaces, limits), best.is_at_most(so_far.plus(first_fits(items, at, limits)))
  claim cannot_beat(items, at, spaces, so_far, best)
  decreases items.size - at

  if 0 <= at < items.size {
    spec item = items[at]
    prove every choice in item.choices {
      if fits_in(spaces, item, choice) {
        cannot_beat(
          items,
          at + 1,
          spaces_after(spaces, item, choice),
          so_far.plus(choice.score.rank()),
          best,
        )
      }
    } by {
      // This choice fits the limits too, and choices are sorted, so the first that fits is as good.
      prove first_fit(item, limits).is_at_most(choice.score.rank())
      pruning_is_safe(
        items,
        at + 1,
        spaces_after(spaces, item, choice),
        limits,
        so_far.plus(choice.score.rank()),
        best,
      )
    }
  }
}

spec fn are_ruled_out(
  items: [Item],
  at: Int,
  count: Int,
  spaces: [Space],
  so_far: Rank,
  best: Rank,
) -> Bool {
  0 <= at < items.size and every index, choice in items[at].choices {
    index >= count or is_ruled_out(items, at, choice, spaces, so_far, best)
  }
}

proof fn one_more_is_ruled_out(
  items: [Item],
  at: Int,
  index: Int,
  spaces: [Space],
  so_far: Rank,
  best: Rank,
  better: Rank,
) {
  require are_ruled_out(items, at, index, spaces, so_far, best), better.is_at_most(best)
  require 0 <= index < items[at].choices.size
  require is_ruled_out(items, at, items[at].choices[index], spaces, so_far, better)
  claim are_ruled_out(items, at, index + 1, spaces, so_far, better)

  spec item = items[at]
  prove every earlier, choice in item.choices {
    if earlier < index and fits_in(spaces, item, choice) {
      is_ruled_out(items, at, choice, spaces, so_far, better)
    }
  } by {
    better_is_not_beaten(
      items,
      at + 1,
      spaces_after(spaces, item, choice),
      so_far.plus(choice.score.rank()),
      best,
      better,
    )
  }
}

proof fn later_choices_are_no_better(
  items: [Item],
  at: Int,
  index: Int,
  spaces: [Space],
  so_far: Rank,
  best: Rank,
) {
  require are_ruled_out(items, at, index, spaces, so_far, best)
  require 0 <= index < items[at].choices.size
  require best.is_at_most(
    so_far.plus(first_fits(items, at + 1, spaces)).plus(items[at].choices[index].score.rank())
  )
  claim cannot_beat(items, at, spaces, so_far, best)

  spec item = items[at]
  prove every later, choice in item.choices {
    if later >= index { is_ruled_out(items, at, choice, spaces, so_far, best) }
  } by {
    pruning_is_safe(
      items,
      at + 1,
      spaces_after(spaces, item, choice),
      spaces,
      so_far.plus(choice.score.rank()),
      best,
    )
  }
}

spec fn offers(choices: [Choice], slot: Slot, rank: Rank) -> Bool {
  any choice in choices { choice.slot == slot and choice.score.rank() == rank }
}

// Whether leaving a vector out closes no CPU but its own, and is only forbidden in a partial group.
spec fn is_closing_for(
  closing: Closing,
  topology: Topology,
  vector: Vector,
  cpus: [CpuId],
  own: Slot,
) -> Bool {
  own == (if vector.cpu is some(id) { cpus.find(id) } else { none }) and match closing {
    :harmless => true
    :closes(slot) => own == slot
    :forbidden => vector.cpu is some(id) and topology.is_usable(id) and not cpus.has(id)
  }
}

// Whether an item can be left out, or go to any CPU of its list that has room, at the vector's true
// rank.
spec fn has_every_choice(
  item: Item,
  topology: Topology,
  vector: Vector,
  cpus: [CpuId],
  spaces: [Space],
) -> Bool {
  item.rate == vector.rate
    and is_closing_for(item.if_unplaced, topology, vector, cpus, item.own)
    and offers(item.choices, none, rank_at(topology, vector, none))
    and every slot, id in cpus {
      slot < spaces.size
        and if vector.rate <= spaces[slot].room and vector.allows(id) {
          offers(item.choices, slot, rank_at(topology, vector, id))
        }
    }
}

spec fn are_items_for(
  items: [Item],
  topology: Topology,
  names: [Text],
  cpus: [CpuId],
  spaces: [Space],
) -> Bool {
  items.size == names.size and every at, name in names {
    topology.vectors.get(name) is some(vector)
      and has_every_choice(items[at], topology, vector, cpus, spaces)
  }
}

spec fn is_room_without(room: [Int], placement: Placement, names: [Text], cpus: [CpuId]) -> Bool {
  room.size == cpus.size and every id: CpuId {
    if cpus.find(id) is some(slot) {
      placement.room.get(id) is some(left)
        and room[slot] == left + load_of(placement.topology, names, placement.vectors, id)
    }
  }
}

spec fn are_spaces_without(
  spaces: [Space],
  placement: Placement,
  names: [Text],
  cpus: [CpuId],
) -> Bool {
  spaces.size == cpus.size and every id: CpuId {
    if cpus.find(id) is some(slot) {
      placement.room.get(id) is some(left)
        and spaces[slot].room == left + load_of(placement.topology, names, placement.vectors, id)
        and (not spaces[slot].has_arrivals
          or any name in placement.arrivals[id] { not names.has(name) })
        and (not spaces[slot].is_closed
          or any name in placement.left_out[id] { not names.has(name) })
    }
  }
}

spec fn fits_rival(
  spaces: [Space],
  topology: Topology,
  names: [Text],
  cpus: [CpuId],
  rival: Assignment,
) -> Bool {
  spaces.size == cpus.size and every id: CpuId {
    if cpus.find(id) is some(slot) {
      load_of(topology, names, rival, id) <= spaces[slot].room
        and if is_closed_in(topology, rival, id) {
          not spaces[slot].has_arrivals
        } else {
          not spaces[slot].is_closed
        }
    }
  }
}

// A rival that fits is one of the ways that the search ruled out.
proof fn rival_was_ruled_out(
  topology: Topology,
  held: Set<Text>,
  names: [Text],
  cpus: [CpuId],
  rival: Assignment,
  items: [Item],
  limits: [Space],
  at: Int,
  spaces: [Space],
  so_far: Rank,
  best: Rank,
) {
  require 0 <= at <= names.size, are_items_for(items, topology, names, cpus, limits)
  require is_safe(topology, rival), every name in names { is_contested(topology, held, name) }
  require every id: CpuId { cpus.has(id) == topology.is_usable(id) }

  require is_within(spaces, limits), fits_rival(spaces, topology, names[at..], cpus, rival)
  require cannot_beat(items, at, spaces, so_far, best)
  claim best.is_at_most(so_far.plus(total_rank(topology, names[at..], rival)))
  decreases names.size - at

  if at == names.size { return }
  spec vector = topology.vectors[names[at]]
  spec to = cpu_of(rival, names[at])
  spec slot: Slot = if to is some(id) { cpus.find(id) } else { none }
  spec rank = rank_at(topology, vector, to)
  total_of_first_and_rest(topology, names[at..], rival)
  prove every id: CpuId {
    load_of(topology, names[at..], rival, id)
      == load_of(topology, names[at + 1..], rival, id) + if to == id { vector.rate } else { 0 }
  }

  prove has_every_choice(items[at], topology, vector, cpus, limits)
  prove if slot is some(taken) { vector.rate <= spaces[taken].room }
  prove offers(items[at].choices, slot, rank)

  // The rival closes the CPU of a vector that it leaves out, and brings none to a closed one.
  prove if to is none and vector.cpu is some(id) {
    is_left_on(topology, rival, names[at], id) and is_closed_in(topology, rival, id)
  }

  prove if to is some(id) and vector.cpu != id { not is_closed_in(topology, rival, id) }
  if items[at].choices.first_where(choice => choice.slot == slot and choice.score.rank() == rank)
      is some(choice) {
    spec left = spaces_after(spaces, items[at], choice)
    prove fits_in(spaces, items[at], choice)
    prove fits_rival(left, topology, names[at + 1..], cpus, rival)
    rival_was_ruled_out(
      topology,
      held,
      names,
      cpus,
      rival,
      items,
      limits,
      at + 1,
      left,
      so_far.plus(rank),
      best,
    )
  }
}

proof fn safe_rival_fits(
  placement: Placement,
  group: Group,
  names: [Text],
  spaces: [Space],
  rival: Assignment,
) {
  require is_whole(placement.topology, placement.held, group), is_permutation(names, group.names)
  require are_spaces_without(spaces, placement, names, group.cpus),
    is_safe(placement.topology, rival)
  require keeps_all(placement.topology, placement.held, rival)
  claim fits_rival(spaces, placement.topology, names, group.cpus, rival)

  spec topology = placement.topology
  order_is_ignored(topology, names, group.names, rival)
  order_is_ignored(topology, names, group.names, placement.vectors)
  prove every name, _ in topology.vectors {
    if is_contested(topology, placement.held, name) { names.has(name) }
  }

  prove every _, arrivals in placement.arrivals {
    every name in arrivals { names.has(name) }
  }

  prove every _, left_out in placement.left_out {
    every name in left_out { names.has(name) }
  }

  prove every id: CpuId {
    if group.cpus.find(id) is some(slot) {
      load_of(topology, names, rival, id) <= spaces[slot].room
    }
  } by {
    load_by_names(placement, id)
    contested_share_the_spare_room(topology, placement.held, rival, id)
    contested_share_the_spare_room(topology, placement.held, placement.vectors, id)
  }
}

proof fn no_rival_is_better(
  placement: Placement,
  group: Group,
  names: [Text],
  items: [Item],
  spaces: [Space],
  best: Rank,
) {
  require is_whole(placement.topology, placement.held, group), is_permutation(names, group.names)
  require are_spaces_without(spaces, placement, names, group.cpus)
  require are_items_for(items, placement.topology, names, group.cpus, spaces)
  require cannot_beat(items, 0, spaces, Rank {}, best)
  claim every rival: Assignment {
    if is_safe(placement.topology, rival) and keeps_all(placement.topology, placement.held, rival) {
      best.is_at_most(total_rank(placement.topology, group.names, rival))
    }
  } by {
    spec topology = placement.topology
    safe_rival_fits(placement, group, names, spaces, rival)
    rival_was_ruled_out(
      topology,
      placement.held,
      names,
      group.cpus,
      rival,
      items,
      spaces,
      0,
      spaces,
      Rank {},
      best,
    )
    order_is_ignored(topology, names, group.names, rival)
  }
}
