// Draws small groups of vectors and CPUs that may be worth rearranging together.
import random
import ./exact { Group }
import ./placement { Placement }
import ../topology { CpuId, NodeId }

// A group is small enough to search in a fraction of a millisecond.
const group_vectors = 8

// How many of the vectors in the first one's way bring CPUs of their own into the group.
const followed_vectors = 2

// This many CPUs of a long list usually include one at the vector's home node.
const near_draws = 16

// An index of a placement as it was when this was made. As vectors move it goes out of date, which
// only makes its groups less promising.
pub type Sampler {
  cpus_by_node: Map<NodeId, List<CpuId>>,
  // The unplaced vectors are listed under none.
  names_by_cpu: Map<CpuId?, List<Text>>,
}

// `names` are the vectors that may be moved.
pub fn Sampler.new(placement: Placement, names: [Text]) -> Sampler {
  Sampler {
    cpus_by_node: placement.room.keys().group_by(id => placement.topology.cpus[id].node),
    names_by_cpu: names.group_by(name => placement.vectors[name].cpu),
  }
}

// Returns a vector, some CPUs that it would like, the vectors in its way there, and some CPUs that
// those could go to.
pub fn Sampler.group_around(self, placement: Placement, first: Str, edit rng: random.Rng) -> Group {
  var group = Group { names: [first], cpus: [] }
  @add_likely_cpus(edit group, placement, first, edit rng)
  for _ in 0..followed_vectors {
    name = @random_vector_on(rng.choice(group.cpus), edit rng) else continue
    group.names.push_unique(name)
    @add_likely_cpus(edit group, placement, name, edit rng)
  }

  if @random_vector_on(none, edit rng) is some(name) { group.names.push_unique(name) }
  for _ in 0..2 * group_vectors {
    if group.names.size == group_vectors { break }
    name = @random_vector_on(rng.choice(group.cpus), edit rng) else continue
    group.names.push_unique(name)
  }

  // With each vector's own CPU in the group, any of them can stay where it is.
  for name in copy group.names { add_cpu(edit group, placement, placement.vectors[name].cpu) }
  group
}

// Adds the CPU that a vector is on, and one of these: the CPU that it started on, one at its home
// node, or any that's usable for it.
fn Sampler.add_likely_cpus(
  self,
  edit group: Group,
  placement: Placement,
  name: Str,
  edit rng: random.Rng,
) {
  vector = placement.topology.vectors[name]
  add_cpu(edit group, placement, placement.vectors[name].cpu)
  add_cpu(edit group, placement, match rng.below(3) {
    0 => vector.cpu
    1 if vector.limit is not none => near_cpu(placement, name, edit rng)
    1 if @cpus_by_node.get(vector.home) is some(cpus) => roomy_cpu(placement, cpus, edit rng)
    else => roomy_cpu(placement, placement.lists.cpus_for(name), edit rng)
  })
}

fn Sampler.random_vector_on(self, cpu: CpuId?, edit rng: random.Rng) -> Text? {
  rng.choice(try @names_by_cpu.get(cpu))
}

// Draws a few CPUs, and returns the one with the most room.
fn roomy_cpu(placement: Placement, cpus: [CpuId], edit rng: random.Rng) -> CpuId? {
  var best = try rng.choice(cpus)
  for _ in 0..rng.below(8) {
    id = try rng.choice(cpus)
    if placement.room[id] > placement.room[best] { best = id }
  }

  best
}

// Draws some CPUs from a vector's list, and returns the nearest, or the roomiest of those.
fn near_cpu(placement: Placement, name: Str, edit rng: random.Rng) -> CpuId? {
  cpus = placement.lists.cpus_for(name)
  home = placement.topology.vectors[name].home
  var drawn = List<CpuId>()
  for _ in 0..min(cpus.size, near_draws) { drawn.push(try rng.choice(cpus)) }
  drawn.min_by(id => (placement.topology.distance(home, id), -placement.room[id]))
}

fn add_cpu(edit group: Group, placement: Placement, cpu: CpuId?) {
  if cpu is some(id) and placement.room.has(id) { group.cpus.push_unique(id) }
}
