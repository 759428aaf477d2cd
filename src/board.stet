// Moves vectors by *chains*: a vector takes another's place, that one takes a third's, and so on,
// until one finds a CPU that has room. The moves can be taken back, so a caller can try them out.
//
// It has three callers. making_way.stet places the vectors that have no CPU, closing.stet sees
// whether a CPU can be spared, and nearer.stet brings vectors nearer home.
import ./placement { Placement }
import ./slots { Slots }
import ../topology { CpuId, Distance }

// A search looks at thousands of vectors for each that it places, so it works on this copy of a
// placement, in which everything goes by its position.
pub type Board {
  pub readonly slots: Slots,
  // The contested vectors, smallest first.
  pub readonly guests: List<Guest>,
  // There's one for each slot.
  pub readonly hosts: List<Host>,
  // The slots that a guest may go to. Many guests share one list.
  pub readonly lists: List<List<Size>>,
  pub hopes: Hopes,
  // The distance matrix, in which nodes go by their columns.
  distances: List<List<Distance>>,
  // What the moves so far have added to the total.
  pub readonly cost: i128 = 0,
  // The work of finding them, to which a caller may add its own.
  pub steps: Int = 0,
  // Each move so far, as a guest and the slot that it left.
  pub readonly history: List<(Size, Size?)> = [],
}

// `own` is the slot that it started on, if that's usable for it.
pub data Guest { name: Text, rate: Int, home: Size, list: Size, own: Size?, slot: Size? }
pub data Host { node: Size, room: Int, guests: List<Size> = [] }

// The highest rate that it's still worth trying to fit on each host, and in each list. What a
// failed search learns is kept, so a server that's really full is only searched about once.
pub type Hopes { hosts: List<Int>, lists: List<Int> }

pub fn Hopes.new(host_count: Size, list_count: Size) -> Hopes {
  most = Int.max_value()
  Hopes { hosts: List.filled(host_count, most), lists: List.filled(list_count, most) }
}

// Stops any chain from taking the place of one of a slot's guests.
pub fn Hopes.rule_out(edit self, slot: Size) { @hosts[slot] = 0 }

// Whether a search has failed to make room on a slot, or it's been ruled out.
pub fn Hopes.is_full(self, slot: Size) -> Bool { @hosts[slot] < Int.max_value() }

// A guest that needs a place, since the one in the link before would take its own.
type Link { guest: Size, previous: Size? }

// Where a chain ends, of the slots that have room for its last guest: on the one that it fills
// best, or on the nearest, and then the one of those that it fills best.
pub type Ending = tightest | nearest

pub fn Board.new(placement: Placement) -> Board {
  nodes = placement.topology.nodes
  slots = Slots.new(placement)
  open: List<List<Size>> = placement.lists.distinct.map(
    cpus => cpus.filter(id => not placement.is_closed(id)).map(id => slots.slot_of(id))
  )
  var hosts = placement.room.map((id, room) => Host {
    node: nodes[placement.topology.cpus[id].node].column,
    room,
  })

  var guests = List<Guest>(), lists = copy open
  for name in placement.contested().sorted_by(name => placement.vectors[name].rate) {
    vector = placement.topology.vectors[name]
    var list = placement.lists.position(name)

    // A closed CPU is still open to its own vectors.
    if vector.cpu is some(id) and placement.is_closed(id) and vector.allows(id) {
      lists.push(open[list] + [slots.slot_of(id)])
      list = lists.size - 1
    }

    own = slots.find(placement.usable_own_cpu(name))
    slot = slots.find(placement.vectors[name].cpu)
    if slot is some(taken) { hosts[taken].guests.push(guests.size) }
    home = nodes[vector.home].column
    guests.push(Guest { name, rate: vector.rate, home, list, own, slot })
  }

  hopes = Hopes.new(hosts.size, lists.size)
  distances = nodes.values().sorted_by(node => node.column).map(node => node.distances)
  Board { slots, guests, hosts, lists, hopes, distances }
}

pub fn Board.slots_for(self, guest: Size) -> [Size] { @lists[@guests[guest].list] }

pub fn Board.distance(self, guest: Size, slot: Size) -> Int {
  @distances[@guests[guest].home][@hosts[slot].node]
}

pub fn Board.cost_at(self, guest: Size, slot: Size?) -> i128 {
  i128(@guests[guest].rate) * @distance(guest, slot else return 0)
}

// Places a guest by a shortest chain, or returns false and moves nothing.
pub fn Board.place(edit self, first: Size, ending: Ending) -> Bool {
  var links: List<Link> = [Link { guest: first, previous: none }]
  if @complete(links, ending) { return true }

  @steps += @hosts.size + @lists.size
  var hopes = copy @hopes
  most_room = @hosts.map(host => host.room).max() else return false
  if not lower(edit hopes.lists[@guests[first].list], @guests[first].rate) { return false }
  for at in 0..@guests.size {
    link = links.get(at) else break
    rate = @guests[link.guest].rate
    @steps += @slots_for(link.guest).size
    for slot in copy @slots_for(link.guest) {
      if rate > hopes.hosts[slot] or @passes_through(links, at, slot) { continue }
      hopes.hosts[slot] = rate - 1
      @steps += @hosts[slot].guests.size
      for guest in copy @hosts[slot].guests {
        evicted = @guests[guest].rate
        if evicted + @hosts[slot].room < rate { continue }
        if not lower(edit hopes.lists[@guests[guest].list], evicted) { continue }
        links.push(Link { guest, previous: at })
        if evicted <= most_room and @complete(links, ending) { return true }
      }
    }
  }

  @hopes = hopes
  false
}

// Returns false if this rate was past hoping for already.
fn lower(edit hope: Int, rate: Int) -> Bool {
  if rate > hope { return false }
  hope = rate - 1
  true
}

// Makes the moves of the chain that ends with the last link, if there's room for that one's guest.
fn Board.complete(edit self, links: [Link], ending: Ending) -> Bool {
  last = links.size - 1
  @steps += @slots_for(links[last].guest).size
  guest = @guests[links[last].guest]
  var to = @lists[guest.list]
    .filter(slot => guest.rate <= @hosts[slot].room and not @passes_through(links, last, slot))
    .min_by(
      slot => (
        if ending is :nearest { @distance(links[last].guest, slot) } else { 0 },
        @hosts[slot].room,
      )
    )
  if to is none { return false }
  var next: Size? = last
  for _ in links {
    link = links[next else break]
    from = @guests[link.guest].slot
    @move(link.guest, to)
    (to, next) = (from, link.previous)
  }

  true
}

// Whether the chain that ends with this link takes a guest off the slot. It can't count on that
// slot's room again.
fn Board.passes_through(self, links: [Link], last: Size, slot: Size) -> Bool {
  var next: Size? = last
  for _ in links {
    link = links[next else break]
    if @guests[link.guest].slot == slot { return true }
    next = link.previous
  }

  false
}

// Moves these guests off an overloaded slot in turn, each by a chain, until the rest fit. Returns
// false if they still don't, and then the caller has to undo its moves.
pub fn Board.evict(edit self, slot: Size, guests: [Size], ending: Ending) -> Bool {
  for guest in guests {
    if @hosts[slot].room >= 0 { break }

    // An earlier one's chain may have taken this one along.
    if @guests[guest].slot != slot { continue }
    @move(guest, none)
    if not @place(guest, ending) { @move(guest, slot) }
  }

  @hosts[slot].room >= 0
}

pub fn Board.move(edit self, guest: Size, to: Size?) {
  @history.push((guest, @guests[guest].slot))
  @put(guest, to)
}

// Takes back the moves that were made since the history had this size.
pub fn Board.undo(edit self, start: Size) {
  for (guest, from) in reverse @history.split_off(start) { @put(guest, from) }
}

// Changes a slot's room, as if its CPU had another capacity. `undo` doesn't take that back.
pub fn Board.set_room(edit self, slot: Size, room: Int) { @hosts[slot].room = room }

fn Board.put(edit self, guest: Size, to: Size?) {
  rate = @guests[guest].rate
  if @guests[guest].slot is some(slot) {
    @steps += @hosts[slot].guests.size
    @hosts[slot].room += rate
    @hosts[slot].guests.retain(other => other != guest)
  }

  if to is some(slot) {
    @hosts[slot].room -= rate
    @hosts[slot].guests.push(guest)
  }

  @cost += @cost_at(guest, to) - @cost_at(guest, @guests[guest].slot)
  @guests[guest].slot = to
}

// Makes a board's moves in the placement that it was made from.
pub fn Board.apply(self, edit placement: Placement) {
  claim identical(placement.topology, old placement.topology)
  claim (old placement).is_draft() or not placement.is_draft()

  cpus = @slots.cpus
  var names = List<Text>(), to = List<CpuId>()
  for guest in @guests {
    slot = guest.slot else continue
    if placement.vectors[guest.name].cpu == cpus[slot] { continue }
    names.push(guest.name)
    to.push(cpus[slot])
  }

  move_together(edit placement, names, to)
}

fn move_together(edit placement: Placement, names: [Text], cpus: [CpuId]) {
  claim identical(placement.topology, old placement.topology)
  claim (old placement).is_draft() or not placement.is_draft()

  for name in names {
    invariant (old placement).is_draft() or every lifted in placement.lifted { names.has(lifted) }

    if not placement.move(name, none) { panic("a chain has only contested vectors") }
  }

  for at, name in names {
    invariant (old placement).is_draft()
      or every lifted in placement.lifted { names[at..].has(lifted) }

    if not placement.move(name, cpus[at]) { panic("a chain keeps within each CPU's room") }
  }
}
