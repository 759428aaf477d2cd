// An index of the CPUs that are usable for each vector. It only guides the search, so no rule
// relies on it.
import ../topology { CpuId, Topology }

pub type Lists {
  // No two are the same. The first has every usable CPU.
  pub readonly distinct: List<List<CpuId>>,
  // For each vector that has a limit, the position of its list.
  positions: Map<Text, Size>,
}

pub fn Lists.new(topology: Topology) -> Lists {
  usable = topology.cpus.keys().filter(id => topology.is_usable(id))
  var seen = Map<List<CpuId>, Size>(), positions = Map<Text, Size>()
  seen[usable] = 0
  for name, vector in topology.vectors {
    if vector.limit is none { continue }
    count = seen.size
    positions[name] = seen.get_or_insert(usable.filter(id => vector.allows(id)), count)
  }

  Lists { distinct: seen.keys(), positions }
}

pub fn Lists.has_limits(self) -> Bool { not @positions.is_empty() }

pub fn Lists.position(self, name: Str) -> Size { @positions.get(name) else 0 }

pub fn Lists.cpus_for(self, name: Str) -> [CpuId] { @distinct[@position(name)] }
