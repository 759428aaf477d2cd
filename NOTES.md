# Notes

## Open questions about the spec
- **Does a vector stay on a housekeeping CPU at its home node?** The spec keeps those CPUs free, and also never moves a vector that's at home and within capacity. Here housekeeping wins: the vector is moved off, or listed as unplaced if it fits nowhere.
- **What is "already within capacity" on an overloaded CPU?** Here, the vectors that are at home on a CPU all stay if their rates together fit its capacity, even if vectors from other nodes overload it. If they don't fit together, any of them may be moved.
- **Which comes first, a small total or few moves?** Plans are ranked by the fewest unplaced vectors, then the least unplaced rate, then the lowest total of rate times distance, and then the fewest moves. So a vector that isn't settled is moved for any gain in the total, however small.

## Rules that must always hold
1. No CPU is assigned more load than its capacity.
2. Each vector ends up on exactly one CPU or in the unplaced list.
3. A housekeeping CPU never gets a vector.
4. A vector that's already within capacity on a CPU at its home node is never moved. The code calls such a vector *settled*.
5. A vector is never left unplaced while a CPU has room for it, and the reason that's given is true.
6. No vector is moved for nothing, or left far from home while a nearer CPU has room for it.
