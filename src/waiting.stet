// Finds a vector that would gain from the room on a CPU, without looking at every vector.
import ./placement { Placement }
import ./score { Score }
import ../topology { CpuId, NodeId }

// A vector gains from any CPU of a nearer node, or from going back to the CPU that it started on.
type Wish = node(NodeId) | cpu(CpuId)

// Each queue ends with its smallest vector, so if that one doesn't fit, none does. (A closed CPU's
// own vectors may, but those are in its own queue too.) It's only good for as long as vectors move
// to better CPUs, since none joins a queue later.
pub type Waiting {
  queues: Map<Wish, List<Text>>,
  // A vector with a limit may be able to use one CPU of a node and not another. So it stays in the
  // node's queue here, and each CPU counts how many it has passed from the end.
  limited: Map<NodeId, List<Text>>,
  passed: Map<CpuId, Size> = Map(),
}

// `names` go from the busiest to the smallest.
pub fn Waiting.new(placement: Placement, names: [Text]) -> Waiting {
  topology = placement.topology
  cpu_of_node = Map.of(placement.room.keys(), id => (topology.cpus[id].node, id))
  var queues = Map<Wish, List<Text>>(), limited = Map<NodeId, List<Text>>()
  for name in names {
    if placement.must_stay(name) { continue }
    vector = topology.vectors[name]
    for node, id in cpu_of_node {
      if not would_gain(placement, name, id) { continue }
      if vector.limit is none {
        queues.get_or_insert(:node(node), []).push(name)
      } else {
        limited.get_or_insert(node, []).push(name)
      }
    }

    if vector.cpu is some(id) and vector.allows(id) and would_gain(placement, name, id) {
      queues.get_or_insert(:cpu(id), []).push(name)
    }
  }

  Waiting { queues, limited }
}

// Removes and returns a vector that fits on a usable CPU, and would be better off there.
pub fn Waiting.next_for(edit self, placement: Placement, id: CpuId) -> Text? {
  for wish in [Wish.node(placement.topology.cpus[id].node), Wish.cpu(id)] {
    edit queue = @queues.get(wish) else continue
    while queue.last() is some(name) and placement.has_room(id, placement.topology.vectors[name]) {
      decreases queue.size

      smallest = queue.remove(queue.size - 1)
      if would_gain(placement, smallest, id) { return smallest }
    }
  }

  @next_limited_for(placement, id)
}

fn Waiting.next_limited_for(edit self, placement: Placement, id: CpuId) -> Text? {
  queue = try @limited.get(placement.topology.cpus[id].node)
  edit passed = @passed.get_or_insert(id, 0)
  for name in reverse queue[..queue.size - passed] {
    vector = placement.topology.vectors[name]
    if vector.rate > placement.open_room(id) { break }
    passed += 1
    if vector.allows(id) and would_gain(placement, name, id) { return name }
  }

  none
}

fn would_gain(placement: Placement, name: Str, id: CpuId) -> Bool {
  vector = placement.topology.vectors[name]
  Score.of(placement.topology, vector, id)
    < Score.of(placement.topology, vector, placement.vectors[name].cpu)
}
