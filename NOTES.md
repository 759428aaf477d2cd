# Notes

## Open questions about the spec
- **Does a vector stay on a housekeeping CPU at its home node?** The spec keeps those CPUs free, and also never moves a vector that's at home and within capacity. Here housekeeping wins: the vector is moved off, or listed as unplaced if it fits nowhere.
- **What is "already within capacity" on an overloaded CPU?** Here, the vectors that are at home on a CPU all stay if their rates together fit its capacity, even if vectors from other nodes overload it. If they don't fit together, any of them may be moved.
- **Which comes first, a small total or few moves?** Plans are ranked by the fewest unplaced vectors, then the least unplaced rate, then the lowest total of rate times distance, and then the fewest moves. So a vector that isn't settled is moved for any gain in the total, however small.

## Rules that must always hold
1. No CPU is assigned more load than its capacity.
2. Each vector ends up on exactly one CPU or in the unplaced list.
3. A housekeeping CPU never gets a vector.
4. A vector that's already within capacity on a CPU at its home node is never moved. The code calls such a vector *settled*.
5. A vector is never left unplaced while a CPU has room for it, and the reason that's given is true.
6. No vector is moved for nothing, and none that's busy and unsettled is left on a CPU while a nearer one has room for it.
7. An *idle* vector, whose rate is 0, is never moved from a usable CPU, however far that is.
8. An idle vector that's on a housekeeping CPU, or on none, goes to a usable CPU at the least distance from its home node, even a full one, and at every effort. Any of several equally near CPUs will do.

## Other rules
- When not everything fits, a vector that has a CPU now, but isn't settled, may be the one that's left out.
- Load isn't balanced for its own sake, so a CPU may be filled exactly to its capacity while another is idle.
- Distances are taken as given. They needn't be symmetric, and a node needn't be nearest to itself.
- A file with no nodes is refused, since whatever wrote it has probably failed. So is a vector whose current CPU isn't listed.
- Changes and unplaced vectors are printed in the file's order, and CPUs by number.
