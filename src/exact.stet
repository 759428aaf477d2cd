// Finds the best way to arrange a few vectors on some CPUs, by branch and bound.
part proofs/exact

import ./placement { Placement, load_by_names }
import ./rival {
  Assignment, Rank, contested, contested_share_the_spare_room, cpu_of, is_best_for, is_closed_in,
  is_contested, is_left_on, is_safe, keeps_all, load_of, order_is_ignored, rank_at,
  total_of_first_and_rest, total_rank,
}
import ./score { Score }
import ../topology { CpuId, Rate, Topology, Vector }

// Contested vectors, and usable CPUs that they may be put on. Neither list has repeats.
pub data Group { names: List<Text>, cpus: List<CpuId> }

// Whether a group has every vector that there's a choice about, and every usable CPU.
pub spec fn is_whole(topology: Topology, held: Set<Text>, group: Group) -> Bool {
  group.names == contested(topology, held)
    and every id: CpuId { group.cpus.has(id) == topology.is_usable(id) }
}

// `is_complete` says that no arrangement of the group beats the one that it now has.
pub data Outcome { has_improved: Bool, is_complete: Bool, steps: Int }

// Gives a group the best arrangement that's found within about `max_steps`, if that beats the one
// that it has. Every other vector stays where it is. In a draft, a vector that gets no place is
// only lifted, unless it was left out already.
pub fn rearrange(edit placement: Placement, group: Group, max_steps: Int) -> Outcome {
  claim identical(placement.topology, old placement.topology)
  claim result.steps >= 0
  claim (old placement).is_draft() or not placement.is_draft()
  claim if result.is_complete and is_whole(placement.topology, placement.held, group) {
    is_best_for(placement.topology, placement.held, group.names, placement.vectors)
  }

  // The busiest vectors have the fewest places to go, so trying them first prunes the most.
  names = group.names.sorted_by(name => -placement.vectors[name].rate)
  var search = Search.new(placement, names, group.cpus, max_steps)
  search.extend(Score {})
  proof if search.steps <= max_steps and is_whole(placement.topology, placement.held, group) {
    no_rival_is_better(
      placement,
      group,
      names,
      search.items,
      search.spaces,
      search.best_score.rank(),
    )
  }

  if search.best is some(slots) {
    apply(edit placement, names, slots.map(slot => slot.map(at => group.cpus[at])))
    if placement.score_of(names) != search.best_score {
      panic("an arrangement has the score that the search gave it")
    }
  }

  // No rival beats the search's best score, and that's the score that the placement has.
  prove total_rank(placement.topology, names, placement.vectors) == search.best_score.rank()
  proof order_is_ignored(placement.topology, names, group.names, placement.vectors)

  Outcome {
    has_improved: search.best is not none,
    is_complete: search.steps <= max_steps,
    steps: search.steps,
  }
}

fn apply(edit placement: Placement, names: [Text], cpus: [CpuId?]) {
  claim identical(placement.topology, old placement.topology)
  claim (old placement).is_draft() or not placement.is_draft()

  are_final: List<Bool> = names.map(name => would_be_left_out(placement, name))
  for name in names {
    invariant (old placement).is_draft() or every lifted in placement.lifted { names.has(lifted) }

    if not placement.move(name, none) { panic("a group has only contested vectors") }
  }

  for at, name in names {
    invariant (old placement).is_draft()
      or every lifted in placement.lifted { names[at..].has(lifted) }

    is_done = if cpus[at] is none and are_final[at] {
      placement.leave_out(name)
    } else {
      placement.move(name, cpus[at])
    }

    if not is_done { panic("the search keeps within each CPU's room") }
  }
}

// Whether a vector that gets no place is left out, and not just lifted.
fn would_be_left_out(placement: Placement, name: Str) -> Bool {
  not placement.is_draft()
    or (placement.vectors[name].cpu is none and not placement.lifted.has(name))
}

// A CPU's position in the group, or none for no CPU.
type Slot = Size?

type Choice { slot: Slot, score: Score }

// What leaving a vector unplaced does to its own CPU. It's forbidden if that CPU is outside the
// group, and has arrivals.
type Closing = harmless | closes(Size) | forbidden

// A CPU of the group, with the items that have been chosen for so far.
data Space { room: Int, has_arrivals: Bool, is_closed: Bool }

// A vector's choices go from best to worst, so the last is to leave it unplaced.
type Item {
  rate: Rate,
  choices: List<Choice>,
  // The vector's own CPU, if that's in the group.
  own: Slot,
  if_unplaced: Closing,
}
  claim every i in 0..@choices.size {
    every j in i..@choices.size { @choices[i].score <= @choices[j].score }
  }

// `slots` has each position in `cpus`, and settles the order of equal choices.
fn Item.new(placement: Placement, name: Str, cpus: [CpuId], spaces: [Space], slots: [Int]) -> Item {
  claim if every slot in 0..cpus.size { slots.has(slot) } {
    has_every_choice(result, placement.topology, placement.topology.vectors[name], cpus, spaces)
  }

  topology = placement.topology
  vector = topology.vectors[name]
  var choices = List<Choice>()
  choices.reserve(slots.size + 1)
  for at, slot in slots {
    invariant every done in slots[..at] {
      0 <= done < spaces.size
        and if vector.rate <= spaces[done].room {
          done < cpus.size
            and if vector.allows(cpus[done]) {
              offers(choices, done, rank_at(topology, vector, cpus[done]))
            }
        }
    }

    if vector.rate <= spaces[slot].room and vector.allows(cpus[slot]) {
      choices.push(Choice { slot, score: Score.of(topology, vector, cpus[slot]) })
    }
  }

  choices.push(Choice { slot: none, score: Score.of(topology, vector, none) })
  choices.sort_with((a, b) => a.score < b.score)
  prove every slot in slots {
    0 <= slot < spaces.size
      and if vector.rate <= spaces[slot].room {
        slot < cpus.size
          and if vector.allows(cpus[slot]) {
            offers(choices, slot, rank_at(topology, vector, cpus[slot]))
          }
      }
  }

  own: Slot = if vector.cpu is some(id) { cpus.find(id) } else { none }
  if_unplaced = closing_for(placement, name, vector, own)
  prove is_closing_for(if_unplaced, topology, vector, cpus, own)
  prove offers(choices, none, rank_at(topology, vector, none))
  Item { rate: vector.rate, choices, own, if_unplaced }
}

fn closing_for(placement: Placement, name: Str, vector: Vector, own: Slot) -> Closing {
  if not would_be_left_out(placement, name) { return :harmless }
  if own is some(slot) { return :closes(slot) }
  if vector.cpu is some(id) and placement.has_arrivals(id) { :forbidden } else { :harmless }
}

type Search {
  items: List<Item>,
  spaces: List<Space>,
  chosen: List<Slot> = [],
  // This is none until an arrangement beats the one that the group started with.
  best: List<Slot>? = none,
  best_score: Score,
  steps: Int = 0,
  max_steps: Int,
}

fn Search.new(placement: Placement, names: [Text], cpus: [CpuId], max_steps: Int) -> Search {
  claim result.chosen.is_empty() and result.max_steps == max_steps
  claim result.best_score.rank() == total_rank(placement.topology, names, placement.vectors)
  claim are_spaces_without(result.spaces, placement, names, cpus)
  claim are_items_for(result.items, placement.topology, names, cpus, result.spaces)

  room = room_without(placement, names, cpus)
  best_score = placement.score_of(names)

  // Arrivals only stop a vector from being left out, which is no gain for a group that's all
  // placed.
  spaces = List.filled_by(cpus.size, slot => Space {
    room: room[slot],
    has_arrivals: best_score.unplaced > 0
      and placement.arrivals[cpus[slot]].any(name => not names.has(name)),
    is_closed: placement.left_out[cpus[slot]].any(name => not names.has(name)),
  })

  // Among equal choices the CPU with the most room comes first, which spreads the load.
  slots = List.filled_by(cpus.size, slot => slot).sorted_by(slot => -room[slot])
  prove every slot in 0..cpus.size { slots.has(slot) }
  items = names.map(name => Item.new(placement, name, cpus, spaces, slots))
  Search { items, spaces, best_score, max_steps, steps: names.size * cpus.size }
}

// The room that each CPU would have if these vectors were taken off it.
fn room_without(placement: Placement, names: [Text], cpus: [CpuId]) -> List<Int> {
  claim is_room_without(result, placement, names, cpus)

  var room: List<Int> = cpus.map(id => placement.room[id])
  for at, name in names {
    invariant is_room_without(room, placement, names[..at], cpus)

    planned = placement.vectors[name]
    if planned.cpu is some(id) and cpus.find(id) is some(slot) { room[slot] += planned.rate }
  }

  room
}

// Tries each way to place the remaining items. `score` is that of the ones that are already chosen.
fn Search.extend(edit self, score: Score) {
  claim identical(@items, old @items) and @spaces == old @spaces and @chosen == old @chosen
  claim @max_steps == old @max_steps and @steps >= old @steps
  claim @best_score <= old @best_score
  claim if @best is none { (old @best) is none and @best_score == old @best_score }

  // Unless it ran out of steps, no way to place them is better than the best that it has.
  claim @steps > @max_steps
    or cannot_beat(@items, @chosen.size, @spaces, score.rank(), @best_score.rank())
  decreases max(@items.size - @chosen.size, 0)

  at = @chosen.size
  if at == @items.size {
    if score < @best_score { (@best, @best_score) = (@chosen, score) }
    return
  }

  bound = score.plus(@lower_bound(at + 1))
  @steps += @items.size - at
  for index in 0..@items[at].choices.size {
    invariant identical(@items, old @items) and @spaces == old @spaces and @chosen == old @chosen
    invariant @steps > @max_steps
      or are_ruled_out(@items, at, index, @spaces, score.rank(), @best_score.rank())

    choice = @items[at].choices[index]
    @steps += 1
    if @steps > @max_steps { return }
    if bound.plus(choice.score) >= @best_score {
      proof later_choices_are_no_better(
        @items,
        at,
        index,
        @spaces,
        score.rank(),
        @best_score.rank(),
      )
      return
    }

    if not @fits(@items[at], choice) { continue }

    spec best_before = @best_score.rank()
    changed = @take_space(at, choice)
    @chosen.push(choice.slot)

    // allow(deep-input): there's one level for each vector of a group, which has at most 32.
    @extend(score.plus(choice.score))
    _ = @chosen.pop()
    if changed is some((slot, space)) { @spaces[slot] = space }
    proof if @steps <= @max_steps {
      one_more_is_ruled_out(
        @items,
        at,
        index,
        @spaces,
        score.rank(),
        best_before,
        @best_score.rank(),
      )
    }
  }
}

// The score of the items from `first` on, if each had its best choice that still fits.
fn Search.lower_bound(self, first: Size) -> Score {
  claim result.rank() == first_fits(@items, first, @spaces)

  var total = Score {}
  for at, item in @items[first..] {
    invariant total.rank().plus(first_fits(@items, first + at, @spaces))
      == first_fits(@items, first, @spaces)

    best = item.choices.first_where(choice => @fits(item, choice))?.score else dead_end
    total = total.plus(best)
  }

  total
}

// The score of an item that has no choice left, which is worse than any arrangement's.
const dead_end = Score { unplaced: 1 << 32 }

fn Search.fits(self, item: Item, choice: Choice) -> Bool {
  claim result == fits_in(@spaces, item, choice)

  if choice.slot is some(slot) {
    return item.rate <= @spaces[slot].room and (not @spaces[slot].is_closed or item.own == slot)
  }

  match item.if_unplaced {
    :harmless => true
    :closes(slot) => not @spaces[slot].has_arrivals
    :forbidden => false
  }
}

// Makes a choice for an item. If that changes a space, it returns its slot and what it was before.
fn Search.take_space(edit self, at: Size, choice: Choice) -> (Size, Space)? {
  item = @items[at]
  if choice.slot is some(slot) {
    before = @spaces[slot]
    @spaces[slot].room -= item.rate
    if item.own != slot { @spaces[slot].has_arrivals = true }
    return (slot, before)
  }

  :closes(slot) = item.if_unplaced else return none
  before = @spaces[slot]
  @spaces[slot].is_closed = true
  (slot, before)
}
