// Puts a server right by one move for each thing that's wrong with it, and leaves the rest alone.
//
// That's all that a tuned server needs when a vector has strayed. The search can miss it, since it
// starts by taking the busiest vectors off an overloaded CPU, whether or not they fit elsewhere.
import ./finished { is_finished }
import ./greedy
import ./holding { could_stay, full_hold_leaves_quiet_alone, hold_each }
import ./overfull
import ./placement { Placement }
import ./score { Score }
import ../topology { CpuId, Rate, Topology }

// What a repair does with a vector. One that has no change stays where it is now.
type Change = move_to(CpuId) | leave_out

// One of these vectors has to move, and that takes at least so much of another CPU's room.
type Fault { names: List<Text>, least_rate: i128 }

// The room on each usable CPU, which is below 0 if it's overloaded.
type Rooms = Map<CpuId, i128>

// `gain` is what it takes off the total.
type Move { name: Text, to: CpuId, gain: i128 }

// Returns the repaired server, or none if one move isn't enough for something that's wrong with it.
pub fn try_repair(topology: Topology, min_rate: Rate) -> Placement? {
  claim if result is some(repaired) {
    identical(repaired.topology, topology) and is_finished(repaired, min_rate)
  }

  bare = Placement.new(topology)
  changes = try choose_changes(bare, min_rate)
  make_changes(bare, min_rate, changes)
}

// Returns the best move for each overloaded CPU, and for each vector that isn't on a usable one, or
// none if one move isn't enough for some of them. If nothing is wrong, it returns the move that
// gains the most, if any does. A vector that no plan could place is left out. `start` has only the
// settled vectors placed.
fn choose_changes(start: Placement, min_rate: Rate) -> Map<Text, Change>? {
  var bare = copy start
  overfull.leave_out_hopeless(edit bare)
  vectors = bare.topology.vectors
  names = bare.lifted.keys()
  var rooms: Rooms = Map.of(bare.room.keys(), id => (id, i128(bare.room[id])))
  var faults = List<Fault>(), changes = Map<Text, Change>()
  for name in start.lifted {
    if not bare.lifted.has(name) { changes[name] = :leave_out }
  }

  for cpu, own in names.group_by(name => bare.usable_own_cpu(name)) {
    if cpu is some(id) {
      rooms[id] -= load_of(bare, own)
      if rooms[id] < 0 { faults.push(overload(bare, min_rate, id, own)) }
    } else {
      for name in own {
        faults.push(Fault { names: [name], least_rate: vectors[name].rate })
      }
    }
  }

  if faults.is_empty() {
    best = best_move(bare, rooms, names.filter(name => vectors[name].rate >= min_rate))
    if best is some(move) and move.gain > 0 { changes[move.name] = :move_to(move.to) }
  }

  for fault in faults.sorted_by(fault => -fault.least_rate) {
    move = try best_move(bare, rooms, fault.names)
    rate = vectors[move.name].rate
    rooms[move.to] -= rate
    if bare.usable_own_cpu(move.name) is some(id) { rooms[id] += rate }
    changes[move.name] = :move_to(move.to)
  }

  changes
}

// Makes these changes, which have to keep the rules with every other vector where it is now, and
// then any single moves that help. `bare` has only the settled vectors placed.
fn make_changes(bare: Placement, min_rate: Rate, changes: Map<Text, Change>) -> Placement {
  proved require bare.is_bare() and bare.held.is_empty()
  claim identical(result.topology, bare.topology) and is_finished(result, min_rate)

  // A quiet vector that's to move comes last, so that the others have taken its room by then.
  var placement = copy bare
  names = could_stay(bare, min_rate).sorted_by(name => changes.has(name))
  _ = hold_each(edit placement, min_rate, names)
  spec full = placement
  for name in placement.lifted.keys() {
    _ = match changes.get(name) {
      some(:move_to(id)) => placement.move(name, id)
      some(:leave_out) => placement.leave_out(name)
      none => placement.move(name, bare.topology.vectors[name].cpu)
    }
  }

  if placement.is_draft() { panic("the changes keep the rules") }
  greedy.descend(edit placement)
  proof full_hold_leaves_quiet_alone(full, min_rate, placement)
  placement
}

fn load_of(bare: Placement, names: [Text]) -> i128 {
  names.sum(name => i128(bare.vectors[name].rate))
}

// The fault of a CPU that these vectors overload. A quiet one may only leave if it's crowded.
fn overload(bare: Placement, min_rate: Rate, id: CpuId, own: [Text]) -> Fault {
  excess = load_of(bare, own) - bare.room[id]
  is_crowded = load_of(bare, own.filter(name => bare.vectors[name].rate < min_rate)) > bare.room[id]
  least_rate = if is_crowded { excess } else { max(excess, i128(min_rate)) }
  Fault { names: own.filter(name => bare.vectors[name].rate >= least_rate), least_rate }
}

// The move of one of these vectors that gains the most. Among equals, it takes the one that leaves
// the least room.
fn best_move(bare: Placement, rooms: Rooms, names: [Text]) -> Move? {
  topology = bare.topology
  var best: Move? = none, best_rank = (i128(0), i128(0))
  for name in names {
    vector = topology.vectors[name]
    cost_now = Score.of(topology, vector, vector.cpu).cost
    for id in bare.lists.cpus_for(name) {
      left = rooms[id] - vector.rate
      if left < 0 or vector.cpu == id or (vector.rate > 0 and bare.is_closed(id)) { continue }
      gain = cost_now - Score.of(topology, vector, id).cost
      if best is none or (-gain, left) < best_rank {
        (best, best_rank) = (Move { name, to: id, gain }, (-gain, left))
      }
    }
  }

  best
}
