# Notes

## Open questions about the spec
None.

## Rules that must always hold
A vector's *list* is the CPUs after its `only`, or just its current CPU if it's `fixed`, or else every CPU. A CPU is *usable* for a vector if it's in that list and isn't for housekeeping. Only such a CPU can have room for it. A vector is *quiet* if its rate is below `--min-rate`, and *busy* if its rate isn't 0, so it may be both.

1. No CPU is assigned more load than its capacity.
2. Each vector ends up on exactly one CPU or in the unplaced list.
3. A vector is only assigned to a CPU that's usable for it, so a housekeeping CPU never gets one, and a fixed vector is never moved. One that's on any other CPU now is moved off, even at its home node, or is listed as unplaced if it fits nowhere.
4. A vector that's already within capacity on a CPU at its home node is never moved: a usable CPU's home vectors all stay if they fit it together with all its fixed vectors, each counted once, even if other vectors overload it. One that's outside its list isn't among them. A usable CPU's fixed vectors all stay assigned if they fit it together. The code calls a vector of either kind *settled*.
5. A vector is never left unplaced while a CPU has room for it, and the reason that's given is true. So none is unplaced while it fits beside the load assigned to its own usable CPU.
6. No vector is moved for nothing, and none that's busy and unsettled is left on a CPU while a nearer one has room for it, unless it's a quiet one that stays where it was.
7. An *idle* vector, whose rate is 0, is never moved from a usable CPU, however far that is.
8. Any other idle vector goes to a usable CPU at the least distance from its home node, even a full one, and at every effort. Any of several equally near CPUs will do.
9. A plan only says "No plan is better" if no plan that keeps these rules ranks above it.
10. An unplaced vector goes on firing where it is, so if it's busy, that CPU is *closed*: it takes no new busy vector. In rules 5 and 6 it only has room for its own vectors, so long as its assigned load fits, and for idle ones. In the reason `(the most is N)` its room is 0. An unplaced vector that's idle, or has `cpu none`, closes no CPU.
11. Once a plan's moves are made, with the unplaced vectors still firing where they are, every CPU is within its capacity or no busier than before.
12. A vector on a usable CPU that's within its capacity now is never unplaced.
13. Capacity, usable CPUs and settled vectors (rules 1, 3 and 4) win over leaving a quiet vector alone. Otherwise, at every effort, it stays assigned to its CPU, if that's usable for it, even if a busier one is then unplaced. The one exception is a *crowded* CPU, whose quiet and settled vectors don't fit it together. A quiet vector only leaves that if it doesn't fit beside the settled ones and the quiet ones that stay. So none is moved just to bring it nearer home.
14. Without `--min-rate`, or with 0, no vector is quiet, and the option changes neither the output nor the speed.
15. No effort leaves more vectors unplaced than `--effort 0` does.
16. If a single move would leave every vector placed within these rules, the plan at the default effort never ranks below that.

## Other rules
- The plans that keep those rules are ranked by the fewest unplaced vectors, then the least unplaced rate, then the lowest total of rate times distance, and then the fewest moves. So a vector that isn't settled or quiet is moved for any gain in the total, however small, and makes way for one that has nowhere else to go.
- If a CPU's home vectors aren't settled, any of the busy ones that aren't fixed may be moved, as far as rule 13 allows.
- When a CPU's fixed vectors don't fit it together, they have no priority over its other vectors, and the ranking decides. So a fixed vector may be unplaced while others stay on its CPU.
- A quiet vector that has `cpu none`, or can't stay where it is, is placed like any other.
- Of the ways to choose which quiet vectors stay on crowded CPUs, the planner prefers the fewest unplaced vectors, then the least unplaced rate, then the most quiet vectors left alone, and then the rest of the ranking. If it passes over a plan that ranks higher but disturbs more quiet vectors, it doesn't say "No plan is better".
- When not everything fits, any busy vector that isn't settled may be the one that's left out, if it's on an overloaded CPU, one that isn't usable for it, or none, and rule 13 doesn't keep it there.
- An unplaced fixed vector's reason is `fixed on a housekeeping CPU`, or else `fixed on a CPU that its fixed vectors overload`, even if it's the only one there. The reasons for a vector with `only` speak of its list, and count only the CPUs that are usable for it.
- A row says `still overloaded` only if its load after, plus its unplaced load, exceeds its capacity. Any other usable CPU with unplaced load ends with `was overloaded, plus N unplaced` if it was, and else with just `plus N unplaced`.
- Load isn't balanced for its own sake, so a CPU may be filled exactly to its capacity while another is idle.
- Distances are taken as given. They needn't be symmetric, and a node needn't be nearest to itself.
- A file with no nodes is refused, since whatever wrote it has probably failed. So is a vector whose current CPU isn't listed.
- A malformed list, a backwards range, two limits on one vector and `fixed` with `cpu none` are refused. A number in a list can't be above 9223372036854775807, like any other CPU number.
- A file needn't say where it ends, so there's no `end` line. One that's cut short but still valid is planned as it stands.
- Changes and unplaced vectors are printed in the file's order, and CPUs by number.
