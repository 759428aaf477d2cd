# Notes

## Open questions about the spec
None.

## Rules that must always hold
A vector is *idle* if its rate is 0, and *busy* otherwise. It's *quiet* if its rate is below `--min-rate`, so it may be both busy and quiet. A CPU is *usable* for a vector if it isn't for housekeeping, and the vector's `only` or `fixed`, if it has one, allows it. README.md says how plans are ranked.

1. No CPU is assigned more load than its capacity.
2. Each vector ends up on exactly one CPU or in the unplaced list.
3. A vector is only assigned to a CPU that's usable for it, so a housekeeping CPU never gets one, and a fixed vector is never moved. One that's on any other CPU now is moved off, even at its home node, or is unplaced if it fits nowhere.
4. A *settled* vector stays where it is. A usable CPU's fixed vectors are settled if they fit it together. So are the vectors that are at their home node on it, if they all fit beside its fixed ones, each counted once, even if other vectors overload it. One that's outside its list is neither settled nor counted.
5. An unplaced vector goes on firing where it is, so if it's busy and on a CPU, that CPU is *closed*, and takes no new busy vector. A CPU has *room* for a vector if it's usable for it, the vector fits beside its assigned load, and it isn't closed, or the vector is its own or idle. No room is wasted:
   - No vector is unplaced while a CPU has room for it, and the reason that's given is true. In `(the most is N)`, a closed CPU counts as 0.
   - No busy vector is left on a CPU while a nearer one has room for it, unless it's settled, or is a quiet one that stays where it was.
   - No vector is moved for nothing.
6. Following a plan does no harm. Once its moves are made, with the unplaced vectors still firing, every CPU is within its capacity or no busier than before. A vector on a usable CPU that's within its capacity now is never unplaced.
7. An idle vector is never moved from a usable CPU, however far that is. Any other goes to a usable CPU at the least distance from its home node, even a full one.
8. A quiet vector stays on its CPU, if that's usable for it, even if a busier one is then unplaced. The one exception is a *crowded* CPU, whose quiet and settled vectors don't fit it together, since rules 1 and 4 come first. A quiet vector only leaves that if it doesn't fit beside the settled ones and the quiet ones that stay. So none is moved just to bring it nearer home.
9. A plan only says "No plan is better" if no plan that keeps these rules ranks above it.
10. No effort leaves more vectors unplaced than `--effort 0` does.
11. If a single move would leave every vector placed within these rules, the plan at the default effort never ranks below that.

## Other rules
- A busy vector that rules 4 and 8 don't keep in place, and that isn't fixed, is moved for any gain in the total, however small, and makes way for one that has nowhere else to go. That includes the home vectors of a CPU that they overload.
- When not everything fits, any busy vector that those rules don't keep in place may be the one that's left out, if it's on an overloaded CPU, one that isn't usable for it, or none.
- If the planner passes over a plan that ranks higher, because that one disturbs more quiet vectors, it doesn't say "No plan is better".
- Load isn't balanced for its own sake, so a CPU may be filled exactly to its capacity while another is empty. An idle vector may go to any of several equally near CPUs.
- Distances are taken as given. They needn't be symmetric, and a node needn't be nearest to itself.
- An unplaced fixed vector's reason is `fixed on a housekeeping CPU`, or else `fixed on a CPU that its fixed vectors overload`, even if it's the only one there. The reasons for a vector with `only` speak of its list, and count only the CPUs that are usable for it.
- A row says `still overloaded` only if its load after, plus its unplaced load, exceeds its capacity. Any other usable CPU with unplaced load ends with `was overloaded, plus N unplaced` if it was, and else with just `plus N unplaced`.
- Changes and unplaced vectors are printed in the file's order, and CPUs by number.
- A file with no nodes is refused, since whatever wrote it has probably failed. So is a vector whose current CPU isn't listed.
- A malformed list, a backwards range, two limits on one vector and `fixed` with `cpu none` are refused. A number in a list can't be above 9223372036854775807, like any other CPU number.
