// What greedy work costs, in the steps that limit a search.
import ../topology { Topology }

const steps_per_vector = 500
const steps_per_pair = 10  // of a vector and a CPU

// About what it takes to make a placement from scratch, as each search does before it counts steps.
pub fn starting_steps(topology: Topology) -> Int {
  topology.vectors.size * (steps_per_vector + steps_per_pair * topology.cpus.size)
}
