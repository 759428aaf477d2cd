// Finds room for a vector by moving others out of its way: it takes one's place, that one takes
// another's, and so on, until one finds a CPU that has room.
part nearer

import ./greedy
import ./placement { Placement }
import ./slots { Slots }
import ../topology { CpuId, Distance }

// Improves a placement by single moves, and by chains if the server has limits. Without any, a
// vector can use room wherever it is, so there's little need to make way.
pub fn descend_and_make_way(edit placement: Placement) {
  claim identical(placement.topology, old placement.topology)
  claim (old placement).is_draft() or not placement.is_draft()

  greedy.descend(edit placement)
  if placement.lists.has_limits() and placement.vectors.any((_, vector) => vector.cpu is none) {
    _ = make_way(edit placement)
    greedy.descend(edit placement)
  }
}

// Gives places to as many as it can of the busy vectors that have none, or in a draft to the lifted
// ones, smallest first. No vector loses its place, and no CPU is closed. Returns the CPUs that it
// found no way to make room on.
pub fn make_way(edit placement: Placement) -> Set<CpuId> {
  claim identical(placement.topology, old placement.topology)
  claim (old placement).is_draft() or not placement.is_draft()

  var board = Board.new(placement)
  for at in 0..board.guests.size {
    is_wanted = board.guests[at].slot is none
      and (not placement.is_draft() or placement.lifted.has(board.guests[at].name))
    if is_wanted and not board.place(at, :tightest) { board.clear_for(at) }
  }

  board.apply(edit placement)
  var full = Set<CpuId>()
  for slot, id in board.slots.cpus {
    if board.hopes.hosts[slot] < Int.max_value() { full.add(id) }
  }

  full
}

// Makes a board's moves in the placement that it was made from.
fn Board.apply(self, edit placement: Placement) {
  claim identical(placement.topology, old placement.topology)
  claim (old placement).is_draft() or not placement.is_draft()

  cpus = @slots.cpus
  var names = List<Text>(), to = List<CpuId>()
  for guest in @guests {
    slot = guest.slot else continue
    if placement.vectors[guest.name].cpu == cpus[slot] { continue }
    names.push(guest.name)
    to.push(cpus[slot])
  }

  move_together(edit placement, names, to)
}

fn move_together(edit placement: Placement, names: [Text], cpus: [CpuId]) {
  claim identical(placement.topology, old placement.topology)
  claim (old placement).is_draft() or not placement.is_draft()

  for name in names {
    invariant (old placement).is_draft() or every lifted in placement.lifted { names.has(lifted) }

    if not placement.move(name, none) { panic("a chain has only contested vectors") }
  }

  for at, name in names {
    invariant (old placement).is_draft()
      or every lifted in placement.lifted { names[at..].has(lifted) }

    if not placement.move(name, cpus[at]) { panic("a chain keeps within each CPU's room") }
  }
}

// A search looks at thousands of vectors for each that it places, so it works on this copy of a
// placement, in which everything goes by its position.
pub type Board {
  slots: Slots,
  // The contested vectors, smallest first.
  guests: List<Guest>,
  hosts: List<Host>,
  // The slots that a guest may go to. Many guests share one list.
  lists: List<List<Size>>,
  hopes: Hopes,
  // The distance matrix, in which nodes go by their columns.
  distances: List<List<Distance>>,
  // What the moves so far have added to the total, and the work of finding them.
  cost: i128 = 0,
  steps: Int = 0,
  // Each move so far, as a guest and the slot that it left.
  history: List<(Size, Size?)> = [],
}

// `own` is the slot that it started on, if that's usable for it.
type Guest { name: Text, rate: Int, home: Size, list: Size, own: Size?, slot: Size? }
type Host { node: Size, room: Int, guests: List<Size> = [], is_worth_clearing: Bool = true }

// The highest rate that it's still worth trying to fit on each host, and in each list. What a
// failed search learns is kept, so a server that's really full is only searched about once.
type Hopes { hosts: List<Int>, lists: List<Int> }

fn Hopes.new(host_count: Size, list_count: Size) -> Hopes {
  most = Int.max_value()
  Hopes { hosts: List.filled(host_count, most), lists: List.filled(list_count, most) }
}

// A guest that needs a place, since the one in the link before would take its own.
type Link { guest: Size, previous: Size? }

// Where a chain ends, of the slots that have room for its last guest: on the one that it fills
// best, or on the nearest, and then the one of those that it fills best.
type Ending = tightest | nearest

pub fn Board.new(placement: Placement) -> Board {
  nodes = placement.topology.nodes
  slots = Slots.new(placement)
  open: List<List<Size>> = placement.lists.distinct.map(
    cpus => cpus.filter(id => not placement.is_closed(id)).map(id => slots.slot_of(id))
  )
  var hosts = placement.room.map((id, room) => Host {
    node: nodes[placement.topology.cpus[id].node].column,
    room,
  })

  var guests = List<Guest>(), lists = copy open
  for name in placement.contested().sorted_by(name => placement.vectors[name].rate) {
    vector = placement.topology.vectors[name]
    var list = placement.lists.position(name)

    // A closed CPU is still open to its own vectors.
    if vector.cpu is some(id) and placement.is_closed(id) and vector.allows(id) {
      lists.push(open[list] + [slots.slot_of(id)])
      list = lists.size - 1
    }

    own = slots.find(placement.usable_own_cpu(name))
    slot = slots.find(placement.vectors[name].cpu)
    if slot is some(taken) { hosts[taken].guests.push(guests.size) }
    home = nodes[vector.home].column
    guests.push(Guest { name, rate: vector.rate, home, list, own, slot })
  }

  hopes = Hopes.new(hosts.size, lists.size)
  distances = nodes.values().sorted_by(node => node.column).map(node => node.distances)
  Board { slots, guests, hosts, lists, hopes, distances }
}

fn Board.distance(self, guest: Size, slot: Size) -> Int {
  @distances[@guests[guest].home][@hosts[slot].node]
}

fn Board.cost_at(self, guest: Size, slot: Size?) -> i128 {
  i128(@guests[guest].rate) * @distance(guest, slot else return 0)
}

// Closes a usable CPU on the board, if its arrivals all find other places. Otherwise it changes
// nothing, and returns the load of those that don't.
pub fn Board.try_closing(edit self, id: CpuId) -> Int {
  slot = @slots.slot_of(id)
  (start, hopes) = (@history.size, copy @hopes)
  arrivals = @hosts[slot].guests.sorted().filter(guest => @guests[guest].own != slot)
  for guest in arrivals { @move(guest, none) }

  // Its own vectors may come back, which frees room elsewhere.
  for at in reverse 0..@guests.size {
    guest = @guests[at]
    is_away = guest.own == slot and guest.slot is some(now) and now != slot
    if is_away and guest.rate <= @hosts[slot].room { @move(at, slot) }
  }

  wasted = replace(edit @hosts[slot].room, 0)
  @hopes.hosts[slot] = 0
  var spill = 0
  for guest in reverse arrivals {
    if not @place(guest, :tightest) { spill += @guests[guest].rate }
  }

  if spill > 0 {
    @hosts[slot].room = wasted
    @undo(start)
    @hopes = hopes
  }

  spill
}

// Places a guest by a shortest chain, or returns false and moves nothing.
fn Board.place(edit self, first: Size, ending: Ending) -> Bool {
  var links: List<Link> = [Link { guest: first, previous: none }]
  if @complete(links, ending) { return true }

  @steps += @hosts.size + @lists.size
  var hopes = copy @hopes
  most_room = @hosts.map(host => host.room).max() else return false
  if not lower(edit hopes.lists[@guests[first].list], @guests[first].rate) { return false }
  for at in 0..@guests.size {
    link = links.get(at) else break
    rate = @guests[link.guest].rate
    @steps += @lists[@guests[link.guest].list].size
    for slot in copy @lists[@guests[link.guest].list] {
      if rate > hopes.hosts[slot] or @passes_through(links, at, slot) { continue }
      hopes.hosts[slot] = rate - 1
      @steps += @hosts[slot].guests.size
      for guest in copy @hosts[slot].guests {
        evicted = @guests[guest].rate
        if evicted + @hosts[slot].room < rate { continue }
        if not lower(edit hopes.lists[@guests[guest].list], evicted) { continue }
        links.push(Link { guest, previous: at })
        if evicted <= most_room and @complete(links, ending) { return true }
      }
    }
  }

  @hopes = hopes
  false
}

// Returns false if this rate was past hoping for already.
fn lower(edit hope: Int, rate: Int) -> Bool {
  if rate > hope { return false }
  hope = rate - 1
  true
}

// Makes the moves of the chain that ends with the last link, if there's room for that one's guest.
fn Board.complete(edit self, links: [Link], ending: Ending) -> Bool {
  last = links.size - 1
  @steps += @lists[@guests[links[last].guest].list].size
  guest = @guests[links[last].guest]
  var to = @lists[guest.list]
    .filter(slot => guest.rate <= @hosts[slot].room and not @passes_through(links, last, slot))
    .min_by(
      slot => (
        if ending is :nearest { @distance(links[last].guest, slot) } else { 0 },
        @hosts[slot].room,
      )
    )
  if to is none { return false }
  var next: Size? = last
  for _ in links {
    link = links[next else break]
    from = @guests[link.guest].slot
    @move(link.guest, to)
    (to, next) = (from, link.previous)
  }

  true
}

// Whether the chain that ends with this link takes a guest off the slot. It can't count on that
// slot's room again.
fn Board.passes_through(self, links: [Link], last: Size, slot: Size) -> Bool {
  var next: Size? = last
  for _ in links {
    link = links[next else break]
    if @guests[link.guest].slot == slot { return true }
    next = link.previous
  }

  false
}

// Places a guest that needs more room than any one chain frees, by moving several off one host.
fn Board.clear_for(edit self, first: Size) {
  slots = @lists[@guests[first].list].filter(slot => @hosts[slot].is_worth_clearing)
  for slot in slots.sorted_by(slot => -@hosts[slot].room) {
    start = @history.size
    in_the_way = @hosts[slot].guests.sorted().reversed()
    @move(first, slot)
    if @evict(slot, in_the_way, :tightest) { return }
    @undo(start)
    @hosts[slot].is_worth_clearing = false
  }
}

// Moves these guests off an overloaded slot in turn, each by a chain, until the rest fit. Returns
// false if they still don't, and then the caller has to undo its moves.
fn Board.evict(edit self, slot: Size, guests: [Size], ending: Ending) -> Bool {
  for guest in guests {
    if @hosts[slot].room >= 0 { break }

    // An earlier one's chain may have taken this one along.
    if @guests[guest].slot != slot { continue }
    @move(guest, none)
    if not @place(guest, ending) { @move(guest, slot) }
  }

  @hosts[slot].room >= 0
}

fn Board.move(edit self, guest: Size, to: Size?) {
  @history.push((guest, @guests[guest].slot))
  @put(guest, to)
}

// Takes back the moves that were made since the history had this size.
fn Board.undo(edit self, start: Size) {
  for (guest, from) in reverse @history.split_off(start) { @put(guest, from) }
}

fn Board.put(edit self, guest: Size, to: Size?) {
  rate = @guests[guest].rate
  if @guests[guest].slot is some(slot) {
    @steps += @hosts[slot].guests.size
    @hosts[slot].room += rate
    @hosts[slot].guests.retain(other => other != guest)
  }

  if to is some(slot) {
    @hosts[slot].room -= rate
    @hosts[slot].guests.push(guest)
  }

  @cost += @cost_at(guest, to) - @cost_at(guest, @guests[guest].slot)
  @guests[guest].slot = to
}
