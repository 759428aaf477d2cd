// Finds the best way to arrange a few vectors on some CPUs, by branch and bound.
part proofs/exact

import ./placement { Placement, load_by_names }
import ./rival {
  Assignment, Rank, contested, contested_share_the_spare_room, cpu_of, is_best_for, is_safe,
  load_of, order_is_ignored, rank_at, total_of_first_and_rest, total_rank,
}
import ./score { Score }
import ../topology { CpuId, Rate, Topology, Vector }

// Vectors that aren't settled, and usable CPUs that they may be put on. Neither list has repeats.
pub data Group { names: List<Text>, cpus: List<CpuId> }

// Whether a group has every vector that there's a choice about, and every usable CPU.
pub spec fn is_whole(topology: Topology, group: Group) -> Bool {
  group.names == contested(topology)
    and every id: CpuId { group.cpus.has(id) == topology.is_usable(id) }
}

// `is_complete` says that no arrangement of the group beats the one that it now has.
pub data Outcome { has_improved: Bool, is_complete: Bool, steps: Int }

// Gives a group the best arrangement that's found within about `max_steps`, if that beats the one
// that it has. Every other vector stays where it is.
pub fn rearrange(edit placement: Placement, group: Group, max_steps: Int) -> Outcome {
  claim identical(placement.topology, old placement.topology)
  claim result.steps >= 0
  claim if result.is_complete and is_whole(placement.topology, group) {
    is_best_for(placement.topology, group.names, placement.vectors)
  }

  // The busiest vectors have the fewest places to go, so trying them first prunes the most.
  names = group.names.sorted_by(name => -placement.vectors[name].rate)
  var search = Search.new(placement, names, group.cpus, max_steps)
  search.extend(Score {})
  proof if search.steps <= max_steps and is_whole(placement.topology, group) {
    no_rival_is_better(placement, group, names, search.items, search.room, search.best_score.rank())
  }

  if search.best is some(slots) {
    apply(edit placement, names, slots.map(slot => slot.map(at => group.cpus[at])))
    if placement.score_of(names) != search.best_score {
      panic("an arrangement has the score that the search gave it")
    }
  }

  // No rival beats the search's best score, and that's the score that the placement has.
  prove total_rank(placement.topology, names, placement.vectors) == search.best_score.rank()
  proof order_is_ignored(placement.topology, names, group.names, placement.vectors)

  Outcome {
    has_improved: search.best is not none,
    is_complete: search.steps <= max_steps,
    steps: search.steps,
  }
}

fn apply(edit placement: Placement, names: [Text], cpus: [CpuId?]) {
  claim identical(placement.topology, old placement.topology)

  for name in names {
    if not placement.move(name, none) { panic("a group has no settled vector") }
  }

  for at, name in names {
    if not placement.move(name, cpus[at]) { panic("the search keeps within each CPU's room") }
  }
}

// A CPU's position in the group, or none for no CPU.
type Slot = Size?

type Choice { slot: Slot, score: Score }

// A vector's choices go from best to worst, so the last is to leave it unplaced.
type Item { rate: Rate, choices: List<Choice> }
  claim every i in 0..@choices.size {
    every j in i..@choices.size { @choices[i].score <= @choices[j].score }
  }

// `slots` has each position in `cpus`, and settles the order of equal choices.
fn Item.new(topology: Topology, vector: Vector, cpus: [CpuId], room: [Int], slots: [Int]) -> Item {
  claim if every slot in 0..cpus.size { slots.has(slot) } {
    has_every_choice(result, topology, vector, cpus, room)
  }

  var choices = List<Choice>()
  for at, slot in slots {
    invariant every done in slots[..at] {
      0 <= done < room.size
        and if vector.rate <= room[done] {
          done < cpus.size and offers(choices, done, rank_at(topology, vector, cpus[done]))
        }
    }

    if vector.rate <= room[slot] {
      choices.push(Choice { slot, score: Score.of(topology, vector, cpus[slot]) })
    }
  }

  choices.push(Choice { slot: none, score: Score.of(topology, vector, none) })
  choices.sort_with((a, b) => a.score < b.score)
  Item { rate: vector.rate, choices }
}

type Search {
  items: List<Item>,
  // For each slot, the room that's left beside the items that have been chosen for so far.
  room: List<Int>,
  chosen: List<Slot> = [],
  // This is none until an arrangement beats the one that the group started with.
  best: List<Slot>? = none,
  best_score: Score,
  steps: Int = 0,
  max_steps: Int,
}

fn Search.new(placement: Placement, names: [Text], cpus: [CpuId], max_steps: Int) -> Search {
  claim result.chosen.is_empty() and result.max_steps == max_steps
  claim result.best_score.rank() == total_rank(placement.topology, names, placement.vectors)
  claim is_room_without(result.room, placement, names, cpus)
  claim are_items_for(result.items, placement.topology, names, cpus, result.room)

  topology = placement.topology
  room = room_without(placement, names, cpus)

  // Among equal choices the CPU with the most room comes first, which spreads the load.
  slots = List.filled_by(cpus.size, slot => slot).sorted_by(slot => -room[slot])
  prove every slot in 0..cpus.size { slots.has(slot) }
  items = names.map(name => Item.new(topology, topology.vectors[name], cpus, room, slots))
  best_score = placement.score_of(names)
  Search { items, room, best_score, max_steps, steps: names.size * cpus.size }
}

// The room that each CPU would have if these vectors were taken off it.
fn room_without(placement: Placement, names: [Text], cpus: [CpuId]) -> List<Int> {
  claim is_room_without(result, placement, names, cpus)

  var room: List<Int> = cpus.map(id => placement.room[id])
  for at, name in names {
    invariant is_room_without(room, placement, names[..at], cpus)

    planned = placement.vectors[name]
    if planned.cpu is some(id) and cpus.find(id) is some(slot) { room[slot] += planned.rate }
  }

  room
}

// Tries each way to place the remaining items. `score` is that of the ones that are already chosen.
fn Search.extend(edit self, score: Score) {
  claim identical(@items, old @items) and @room == old @room and @chosen == old @chosen
  claim @max_steps == old @max_steps and @steps >= old @steps
  claim @best_score <= old @best_score
  claim if @best is none { (old @best) is none and @best_score == old @best_score }

  // Unless it ran out of steps, no way to place them is better than the best that it has.
  claim @steps > @max_steps
    or cannot_beat(@items, @chosen.size, @room, score.rank(), @best_score.rank())
  decreases max(@items.size - @chosen.size, 0)

  at = @chosen.size
  if at == @items.size {
    if score < @best_score { (@best, @best_score) = (@chosen, score) }
    return
  }

  rate = @items[at].rate
  bound = score.plus(@lower_bound(at + 1))
  @steps += @items.size - at
  for index in 0..@items[at].choices.size {
    invariant identical(@items, old @items) and @room == old @room and @chosen == old @chosen
    invariant @steps > @max_steps
      or are_ruled_out(@items, at, index, @room, score.rank(), @best_score.rank())

    choice = @items[at].choices[index]
    @steps += 1
    if @steps > @max_steps { return }
    if bound.plus(choice.score) >= @best_score {
      proof later_choices_are_no_better(@items, at, index, @room, score.rank(), @best_score.rank())
      return
    }

    if not @fits(choice, rate) { continue }

    spec best_before = @best_score.rank()
    if choice.slot is some(slot) { @room[slot] -= rate }
    @chosen.push(choice.slot)

    // allow(deep-input): there's one level for each vector of a group, which has at most 32.
    @extend(score.plus(choice.score))
    _ = @chosen.pop()
    if choice.slot is some(slot) { @room[slot] += rate }
    proof if @steps <= @max_steps {
      one_more_is_ruled_out(@items, at, index, @room, score.rank(), best_before, @best_score.rank())
    }
  }
}

// The score of the items from `first` on, if each had its best choice that still fits.
fn Search.lower_bound(self, first: Size) -> Score {
  claim result.rank() == first_fits(@items, first, @room)

  var total = Score {}
  for at, item in @items[first..] {
    invariant total.rank().plus(first_fits(@items, first + at, @room))
      == first_fits(@items, first, @room)

    best =
      item.choices.first_where(choice => @fits(choice, item.rate)) else panic("no CPU always fits")
    total = total.plus(best.score)
  }

  total
}

fn Search.fits(self, choice: Choice, rate: Rate) -> Bool {
  claim result == fits_in(@room, choice, rate)

  slot = choice.slot else return true
  rate <= @room[slot]
}
