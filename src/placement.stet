// Where each vector is, while a plan is being made. The claims on Placement are the planner's
// safety rules, so they hold whatever a search does with it.
//
// A vector that's on no CPU is either *lifted*, while it waits for a place, or *left out*. One
// that's left out goes on firing on its own CPU, which *closes* that CPU to arrivals.
//
// A vector *must stay* on its own CPU if it's settled, as Topology.is_settled defines that, or if
// the planner has *held* it there. Any other busy vector is *contested*, and a search chooses its
// place. A *bare* placement has just the vectors that must stay, and a *draft* has any lifted.
import ./lists { Lists }
import ./rival {
  arrives_on, contested, is_closed_in, is_contested, is_left_on, is_safe, keeps_all, load_of,
  must_stay, spare_room, staying_rate, total_rank,
}
import ./score { Score }
import ../topology { CpuId, Rate, Topology, Vector, load_on }

// Which of a CPU's vectors are settled.
type Settled = home_and_fixed | just_fixed

spec fn settled_on(topology: Topology, id: CpuId) -> Settled? {
  if topology.keeps_home_vectors(id) { return :home_and_fixed }
  if topology.keeps_fixed_vectors(id) { :just_fixed } else { none }
}

pub type Placement {
  pub readonly topology: Topology,
  pub readonly lists: Frozen<Lists>,
  // The topology's vectors, each with its new CPU.
  pub readonly vectors: Map<Text, Vector>,
  // The capacity that's left on each usable CPU.
  pub readonly room: Map<CpuId, Rate>,
  // This has each usable CPU, unless its fixed vectors overload it.
  settled: Map<CpuId, Settled>,
  pub readonly held: Set<Text>,
  pub readonly lifted: Set<Text>,
  // For each usable CPU, the busy vectors that have come to it from elsewhere, and its own busy
  // ones that are left out.
  pub readonly arrivals: Map<CpuId, Set<Text>>,
  pub readonly left_out: Map<CpuId, Set<Text>>,
}
  // No vector is lost, invented or altered.
  claim every name, vector in @topology.vectors {
    @vectors.get(name) is some(now)
      and now.rate == vector.rate
      and now.home == vector.home
      and identical(now.limit, vector.limit)
  }
  claim every name, _ in @vectors { @topology.vectors.has(name) }
  claim @vectors.keys() == @topology.vectors.keys()
  // A CPU's load and its room add up to its capacity, and room is never negative.
  claim every id: CpuId { @room.has(id) == @topology.is_usable(id) }
  claim every id, room in @room { load_on(@vectors, id) + room == @topology.cpus[id].capacity }
  // No vector is on a housekeeping CPU, or outside its list.
  claim every _, vector in @vectors {
    if vector.cpu is some(id) { @room.has(id) }
  }
  claim every name, vector in @topology.vectors {
    if @vectors[name].cpu is some(id) { vector.allows(id) }
  }
  // A settled vector is where it started.
  claim every id: CpuId { @settled.get(id) == settled_on(@topology, id) }
  claim every name, vector in @topology.vectors {
    if @topology.is_settled(vector) { @vectors[name].cpu == vector.cpu }
  }
  // So is a held one.
  claim every name, vector in @topology.vectors {
    if @held.has(name) { vector.cpu is not none and @vectors[name].cpu == vector.cpu }
  }
  // No CPU has both an arrival and a vector that's left out.
  claim every id: CpuId {
    @arrivals.has(id) == @room.has(id) and @left_out.has(id) == @room.has(id)
  }
  claim every id, names in @left_out { names.is_empty() or @arrivals[id].is_empty() }
  claim every name in @lifted { @vectors.get(name) is some(now) and now.cpu is none }
  claim every id, names in @arrivals {
    every name: Text { names.has(name) == arrives_on(@topology, @vectors, name, id) }
  }
  claim every id, names in @left_out {
    every name: Text {
      names.has(name) == (is_left_on(@topology, @vectors, name, id) and not @lifted.has(name))
    }
  }

// Starts with the settled vectors in their places, and every other vector lifted.
pub fn Placement.new(topology: Topology) -> Placement {
  claim identical(result.topology, topology)
  claim result.held.is_empty() and result.is_bare()
  claim every id, room in result.room {
    room == topology.cpus[id].capacity - topology.settled_load(id) and not result.is_closed(id)
  }

  var room = Map<CpuId, Rate>(), settled = Map<CpuId, Settled>()
  for id, cpu in topology.cpus {
    invariant every other: CpuId {
      room.has(other) == (topology.is_usable(other) and not _rest.has(other))
    }

    invariant every other: CpuId {
      settled.get(other) == if room.has(other) { settled_on(topology, other) } else { none }
    }

    invariant every other, left in room {
      left == topology.cpus[other].capacity - topology.settled_load(other)
    }

    if cpu.is_housekeeping { continue }
    room[id] = cpu.capacity
    if settled_load(topology, id) is some((which, load)) {
      settled[id] = which
      room[id] -= load
    }
  }

  vectors = settled_only(topology, settled)
  lifted = Set.of(vectors.keys().filter(name => vectors[name].cpu is none))
  prove every name, vector in vectors { lifted.has(name) == (vector.cpu is none) }
  nobody = Map.of(room.keys(), id => (id, Set<Text>()))
  lists = Frozen.of(Lists.new(topology))
  Placement {
    topology,
    lists,
    vectors,
    room,
    settled,
    held: Set(),
    lifted,
    arrivals: nobody,
    left_out: nobody,
  }
}

// Which of a usable CPU's vectors are settled, if any, and their load.
fn settled_load(topology: Topology, id: CpuId) -> (Settled, Rate)? {
  capacity = topology.cpus[id].capacity
  home_load = topology.home_load(id)
  if home_load <= capacity { return (:home_and_fixed, Rate(home_load)) }
  fixed_load = topology.fixed_load(id)
  if fixed_load <= capacity { (:just_fixed, Rate(fixed_load)) } else { none }
}

// The topology's vectors, with each taken off its CPU unless `settled` has it stay.
fn settled_only(topology: Topology, settled: Map<CpuId, Settled>) -> Map<Text, Vector> {
  claim result.keys() == topology.vectors.keys()
  claim every name, _ in result { topology.vectors.has(name) }
  claim every name, vector in topology.vectors {
    result.has(name) and result[name] == starting_place(topology, settled, vector)
  }

  claim every id, _ in topology.cpus {
    load_on(result, id) == match settled.get(id) {
      some(:home_and_fixed) => topology.home_load(id)
      some(:just_fixed) => topology.fixed_load(id)
      none => 0
    }
  }

  var vectors = Map<Text, Vector>()
  entries = topology.vectors.entry_list()
  for at, entry in entries {
    invariant vectors.keys() == topology.vectors.keys()[..at]
    invariant every name, _ in vectors { topology.vectors.has(name) }
    invariant every i in at..entries.size { not vectors.has(entries[i].key) }
    invariant every i in 0..at {
      vectors.has(entries[i].key)
        and vectors[entries[i].key] == starting_place(topology, settled, entries[i].value)
    }

    invariant every id, cpu in topology.cpus {
      load_on(vectors, id) == match settled.get(id) {
        some(:home_and_fixed) => entries[..at].sum(done => if done.value.belongs_on(id, cpu.node) {
          done.value.rate
        } else {
          0
        })
        some(:just_fixed) => entries[..at].sum(
          done => if done.value.cpu == id and done.value.is_fixed() { done.value.rate } else { 0 }
        )
        none => 0
      }
    }

    vectors[entry.key] = starting_place(topology, settled, entry.value)
  }

  vectors
}

fn starting_place(topology: Topology, settled: Map<CpuId, Settled>, vector: Vector) -> Vector {
  if stays(topology, settled, vector) { vector } else { Vector { ..vector, cpu: none } }
}

fn stays(topology: Topology, settled: Map<CpuId, Settled>, vector: Vector) -> Bool {
  id = vector.cpu else return false
  which = settled.get(id) else return false
  match which {
    :home_and_fixed => topology.cpus.get(id) is some(cpu) and vector.belongs_on(id, cpu.node)
    :just_fixed => vector.is_fixed()
  }
}

// Whether a vector is settled or held.
pub fn Placement.must_stay(self, name: Str) -> Bool {
  require @vectors.has(name)
  claim result == must_stay(@topology, @held, name)

  stays(@topology, @settled, @topology.vectors[name]) or @held.has(name)
}

// The busy vectors that needn't stay, in the topology's order.
pub fn Placement.contested(self) -> List<Text> {
  claim result == contested(@topology, @held)

  proof filter_same(
    @vectors.keys(),
    name => @vectors[name].rate > 0 and not @must_stay(name),
    name => is_contested(@topology, @held, name),
  )
  @vectors.keys().filter(name => @vectors[name].rate > 0 and not @must_stay(name))
}

// The CPU that a vector started on, if that's usable for it.
pub fn Placement.usable_own_cpu(self, name: Str) -> CpuId? {
  vector = @topology.vectors[name]
  if vector.cpu is some(id) and @topology.is_usable_for(vector, id) { id } else { none }
}

// The sum of these vectors' scores, where they are now.
pub fn Placement.score_of(self, names: [Text]) -> Score {
  claim result.rank() == total_rank(@topology, names, @vectors)

  var total = Score {}
  for at, name in names {
    invariant total.rank() == total_rank(@topology, names[..at], @vectors)

    total = total.plus(Score.of(@topology, @topology.vectors[name], @vectors[name].cpu))
  }

  total
}

pub fn Placement.score(self) -> Score {
  claim result.rank() == total_rank(@topology, @topology.vectors.keys(), @vectors)

  @score_of(@vectors.keys())
}

// How many vectors are on no CPU.
pub spec fn Placement.unplaced(self) -> Int {
  claim result >= 0

  total_rank(@topology, @vectors.keys(), @vectors).unplaced
}

// Whether any vector is still lifted. A draft isn't a plan, since such a vector closes no CPU.
pub fn Placement.is_draft(self) -> Bool { not @lifted.is_empty() }

// Whether every vector is lifted, but for the settled and held ones.
pub spec fn Placement.is_bare(self) -> Bool {
  every name, _ in @topology.vectors { @lifted.has(name) != must_stay(@topology, @held, name) }
}

pub fn Placement.is_closed(self, id: CpuId) -> Bool {
  @left_out.get(id) is some(names) and not names.is_empty()
}

pub fn Placement.has_arrivals(self, id: CpuId) -> Bool {
  @arrivals.get(id) is some(names) and not names.is_empty()
}

// The room that a usable CPU has for busy vectors from elsewhere.
pub fn Placement.open_room(self, id: CpuId) -> Rate {
  if @is_closed(id) { 0 } else { @room[id] }
}

// Whether a CPU is usable for one of the topology's vectors, and has room for it.
pub fn Placement.has_room(self, id: CpuId, vector: Vector) -> Bool {
  claim result
    == (@topology.is_usable_for(vector, id)
      and load_on(@vectors, id) + vector.rate <= @topology.cpus[id].capacity
      and (vector.rate == 0 or vector.cpu == id or not @is_closed(id)))

  @room.get(id) is some(room)
    and vector.rate <= (if vector.cpu == id { room } else { @open_room(id) })
    and vector.allows(id)
}

// Moves a vector to a CPU, or with none lifts it. Returns false, and changes nothing, if the vector
// must stay or the CPU can't take it.
pub fn Placement.move(edit self, name: Str, to: CpuId?) -> Bool {
  require @vectors.has(name)
  claim identical(@topology, old @topology) and identical(@held, old @held)
  claim if not @must_stay(name) {
    result
      == (to is none
        or to == (old @vectors)[name].cpu
        or (to is some(id) and (old self).has_room(id, @topology.vectors[name])))
  }

  claim if result { @vectors[name].cpu == to } else { identical(self, old self) }
  claim every other, vector in old @vectors { other == name or @vectors[other] == vector }
  claim (old self).is_draft() or to is none or not @is_draft()
  claim every other: Text {
    @lifted.has(other)
      == if result and other == name { to is none } else { (old @lifted).has(other) }
  }

  vector = @topology.vectors[name]
  from = @vectors[name].cpu
  if to is not none and to == from { return true }
  if @must_stay(name) { return false }
  if to is some(id) {
    if not @has_room(id, vector) { return false }
    @room[id] -= vector.rate
    if vector.rate > 0 and vector.cpu != id { @arrivals[id].add(name) }
    @lifted.swap_remove(name)
  } else {
    @lifted.add(name)
  }

  if from is some(id) {
    @room[id] += vector.rate
    @arrivals[id].swap_remove(name)
  } else if vector.cpu is some(id) and edit @left_out.get(id) is some(names) {
    names.swap_remove(name)
  }

  @vectors[name].cpu = to
  true
}

// Puts a lifted vector back on its own CPU for good. Returns false, and changes nothing, if that
// can't take it.
pub fn Placement.hold(edit self, name: Str) -> Bool {
  require @lifted.has(name)
  claim identical(@topology, old @topology)
  claim result
    == (@topology.vectors[name].cpu is some(id)
      and (old self).has_room(id, @topology.vectors[name]))
  claim every other: Text {
    @held.has(other) == ((old @held).has(other) or (result and other == name))
      and @lifted.has(other) == ((old @lifted).has(other) and not (result and other == name))
  }

  claim every id, room in @room { room <= (old @room)[id] }

  own = @topology.vectors[name].cpu
  if own is none or not @move(name, own) { return false }
  @held.add(name)
  true
}

pub fn Placement.can_leave_out(self, name: Str) -> Bool {
  require @vectors.has(name)

  vector = @topology.vectors[name]
  not (vector.rate > 0 and vector.cpu is some(id) and @has_arrivals(id))
}

// Leaves out a lifted vector. Returns false, and changes nothing, if that would close a CPU that
// has arrivals.
pub fn Placement.leave_out(edit self, name: Str) -> Bool {
  require @lifted.has(name)
  claim identical(@topology, old @topology) and identical(@vectors, old @vectors)
  claim every other: Text {
    @lifted.has(other) == ((old @lifted).has(other) and not (result and other == name))
  }

  if not @can_leave_out(name) { return false }
  vector = @topology.vectors[name]
  if vector.rate > 0 and vector.cpu is some(id) and edit @left_out.get(id) is some(names) {
    names.add(name)
  }

  @lifted.swap_remove(name)
  true
}

pub proof fn closed_as_in_plan(placement: Placement) {
  require not placement.is_draft()
  claim every id, _ in placement.room {
    placement.is_closed(id) == is_closed_in(placement.topology, placement.vectors, id)
  } by {
    spec names = placement.left_out[id]
    if not names.is_empty() {
      prove is_left_on(placement.topology, placement.vectors, names.key_at(0), id)
    }
  }
}

pub proof fn load_by_names(placement: Placement, id: CpuId) {
  spec topology = placement.topology
  claim load_of(topology, topology.vectors.keys(), placement.vectors, id)
    == load_on(placement.vectors, id)
}

// A CPU that has no busy vector but those that must stay has all its spare room.
pub proof fn bare_room_is_spare(bare: Placement, id: CpuId) {
  spec topology = bare.topology

  require bare.room.has(id)
  require every name, vector in topology.vectors {
    vector.rate == 0 or must_stay(topology, bare.held, name) or bare.lifted.has(name)
  }

  claim bare.room[id] == spare_room(topology, bare.held, id)

  load_by_names(bare, id)
  prove load_of(topology, topology.vectors.keys(), bare.vectors, id)
    == topology.vectors.keys().sum(name => staying_rate(topology, bare.held, name, id))
}

pub proof fn placement_is_safe(placement: Placement) {
  require not placement.is_draft()
  claim is_safe(placement.topology, placement.vectors)
  claim keeps_all(placement.topology, placement.held, placement.vectors)
  claim every id, cpu in placement.topology.cpus { load_on(placement.vectors, id) <= cpu.capacity }

  spec topology = placement.topology
  prove every id, cpu in topology.cpus {
    load_of(topology, topology.vectors.keys(), placement.vectors, id) <= cpu.capacity
  } by {
    load_by_names(placement, id)
  }
}
