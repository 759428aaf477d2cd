// Numbers the usable CPUs from 0, so that an inner loop can keep them in a list and not a Map. A
// CPU's number is its *slot*.
import ./placement { Placement }
import ../topology { CpuId }

pub type Slots {
  // The CPU of each slot, in the order of a placement's `room`.
  pub readonly cpus: List<CpuId>,
  by_cpu: Map<CpuId, Size>,
}

pub fn Slots.new(placement: Placement) -> Slots {
  cpus = placement.room.keys()
  var by_cpu = Map<CpuId, Size>()
  for slot, id in cpus { by_cpu[id] = slot }
  Slots { cpus, by_cpu }
}

// The slot of a usable CPU.
pub fn Slots.slot_of(self, id: CpuId) -> Size { @by_cpu[id] }

// Returns none for a housekeeping CPU, or for no CPU.
pub fn Slots.find(self, cpu: CpuId?) -> Size? { @by_cpu.get(try cpu) }
