# Notes

## Open questions about the spec
- **Should an unplaced vector keep its room on the CPU that it's on?** It goes on firing there, but the plan may give that room to others. Say a CPU of capacity 100 has one vector of rate 90 from another node, and two of rate 50 have to leave a housekeeping CPU. The plan moves both there, leaves the 90 unplaced and shows a load of 100, while the CPU really goes from 90 to 190. The alternative is to count that rate against its CPU. No plan would then overload a healthy CPU, but more vectors would be unplaced.

## Rules that must always hold
1. No CPU is assigned more load than its capacity.
2. Each vector ends up on exactly one CPU or in the unplaced list.
3. A housekeeping CPU never gets a vector. One that's there now is moved off, even at its home node, or is listed as unplaced if it fits nowhere.
4. A vector that's already within capacity on a CPU at its home node is never moved: a usable CPU's home vectors all stay if they fit it together, even if vectors from other nodes overload it. The code calls such a vector *settled*.
5. A vector is never left unplaced while a CPU has room for it, and the reason that's given is true.
6. No vector is moved for nothing, and none that's busy and unsettled is left on a CPU while a nearer one has room for it.
7. An *idle* vector, whose rate is 0, is never moved from a usable CPU, however far that is.
8. An idle vector that's on a housekeeping CPU, or on none, goes to a usable CPU at the least distance from its home node, even a full one, and at every effort. Any of several equally near CPUs will do.
9. A plan only says "No plan is better" if no plan that keeps these rules ranks above it.

## Other rules
- Plans are ranked by the fewest unplaced vectors, then the least unplaced rate, then the lowest total of rate times distance, and then the fewest moves. So a vector that isn't settled is moved for any gain in the total, however small.
- If a CPU's home vectors don't fit it together, any of the busy ones may be moved.
- When not everything fits, a vector that has a CPU now, but isn't settled, may be the one that's left out.
- Load isn't balanced for its own sake, so a CPU may be filled exactly to its capacity while another is idle.
- Distances are taken as given. They needn't be symmetric, and a node needn't be nearest to itself.
- A file with no nodes is refused, since whatever wrote it has probably failed. So is a vector whose current CPU isn't listed.
- A file needn't say where it ends, so there's no `end` line. One that's cut short but still valid is planned as it stands.
- Changes and unplaced vectors are printed in the file's order, and CPUs by number.
