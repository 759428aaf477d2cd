// How plans are ranked.
import ./rival { Rank, rank_at }
import ../topology { CpuId, Topology, Vector }

// Lower is better, and an earlier field outweighs all the later ones. A plan's score is the sum of
// its vectors' scores.
pub data Score {
  unplaced: Int = 0,
  unplaced_rate: i128 = 0,
  cost: i128 = 0,  // rate times distance
  moves: Int = 0,
  // An idle vector costs nothing until it wakes up, so this is what sends it to a near CPU. It
  // comes after `moves`, so that one that can stay does.
  idle_distance: Int = 0,
}

pub Score is Ordered

// What a score says of a plan's rank, which has no place for the last tie-break.
pub spec fn Score.rank(self) -> Rank {
  Rank { unplaced: @unplaced, unplaced_rate: @unplaced_rate, cost: @cost, moves: @moves }
}

// The score for taking one of the topology's vectors to a CPU, or with none for leaving it out.
pub fn Score.of(topology: Topology, vector: Vector, to: CpuId?) -> Score {
  claim result.rank() == rank_at(topology, vector, to)

  id = to else return Score { unplaced: 1, unplaced_rate: vector.rate }
  distance = topology.distance(vector.home, id)
  Score {
    cost: i128(vector.rate) * i128(distance),
    moves: if vector.cpu == id { 0 } else { 1 },
    idle_distance: if vector.rate == 0 { distance } else { 0 },
  }
}

pub fn Score.plus(self, other: Score) -> Score {
  Score {
    unplaced: @unplaced + other.unplaced,
    unplaced_rate: @unplaced_rate + other.unplaced_rate,
    cost: @cost + other.cost,
    moves: @moves + other.moves,
    idle_distance: @idle_distance + other.idle_distance,
  }
}
