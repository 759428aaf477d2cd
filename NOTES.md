# Notes

## Open questions about the spec
None.

## Rules that must always hold
1. No CPU is assigned more load than its capacity.
2. Each vector ends up on exactly one CPU or in the unplaced list.
3. A housekeeping CPU never gets a vector. One that's there now is moved off, even at its home node, or is listed as unplaced if it fits nowhere.
4. A vector that's already within capacity on a CPU at its home node is never moved: a usable CPU's home vectors all stay if they fit it together, even if vectors from other nodes overload it. The code calls such a vector *settled*.
5. A vector is never left unplaced while a CPU has room for it, and the reason that's given is true. So none is unplaced while it fits beside the load assigned to its own usable CPU.
6. No vector is moved for nothing, and none that's busy and unsettled is left on a CPU while a nearer one has room for it.
7. An *idle* vector, whose rate is 0, is never moved from a usable CPU, however far that is.
8. An idle vector that's on a housekeeping CPU, or on none, goes to a usable CPU at the least distance from its home node, even a full one, and at every effort. Any of several equally near CPUs will do.
9. A plan only says "No plan is better" if no plan that keeps these rules ranks above it.
10. An unplaced vector goes on firing where it is, so that CPU is *closed*: it takes no new busy vector. In rules 5 and 6 it only has room for its own vectors, so long as its assigned load fits, and for idle ones. In the reason `(the most is N)` its room is 0. An unplaced vector with `cpu none` closes no CPU.
11. Once a plan's moves are made, with the unplaced vectors still firing where they are, every CPU is within its capacity or no busier than before.
12. A vector on a usable CPU that's within its capacity now is never unplaced.

## Other rules
- The plans that keep those rules are ranked by the fewest unplaced vectors, then the least unplaced rate, then the lowest total of rate times distance, and then the fewest moves. So a vector that isn't settled is moved for any gain in the total, however small.
- If a CPU's home vectors don't fit it together, any of the busy ones may be moved.
- When not everything fits, any busy vector that isn't settled may be the one that's left out, if it's on an overloaded CPU, a housekeeping one or none.
- Load isn't balanced for its own sake, so a CPU may be filled exactly to its capacity while another is idle.
- Distances are taken as given. They needn't be symmetric, and a node needn't be nearest to itself.
- A file with no nodes is refused, since whatever wrote it has probably failed. So is a vector whose current CPU isn't listed.
- A file needn't say where it ends, so there's no `end` line. One that's cut short but still valid is planned as it stands.
- Changes and unplaced vectors are printed in the file's order, and CPUs by number.
