# Interrupt Affinity Planner

Plans which CPU each device interrupt vector should be pinned to, so that it runs near its memory node and no CPU is overloaded. It's a Stet library with a small command. It prints a plan, and changes nothing on the machine.

    stet build src/irqplan/main.stet -o tmp/irqplan
    tmp/irqplan examples/two-sockets.topology

```text
Changes
vector      rate  home  from cpu  to cpu  distance
eth0-rx-1  35000     0         0       1  10 -> 10
nvme0q1    45000     1         1       2  21 -> 10

Load per CPU
cpu  node  capacity  before  after
  0     0    100000  155000      0  housekeeping, plus 120000 unplaced
  1     0    100000  105000  95000  was overloaded
  2     1    100000   20000  65000
  3     1    100000   70000  70000

Unplaced, and not counted in the loads after
vector       rate  home  now on cpu  reason
eth1-rx-0  120000     1           0  too busy for any usable CPU (the largest capacity is 100000)

6 vectors: 2 moved, 1 unplaced
Rate times distance: 3015000 before, 2520000 after
No plan is better.
```

With no file, or `-`, it reads standard input. It exits with 0 if every vector was placed, 1 if some weren't, 2 for bad input, and 3 if the output was lost.

An unplaced vector keeps firing wherever it is now, so if it's busy, that CPU is *closed*: it's given no new busy vector, and counts as having no room left. Its own vectors may stay while they fit, and idle ones may go there. Following a plan therefore leaves every CPU within its capacity, or no busier than before. "After" is the assigned load, and a row that ends with `plus N unplaced` carries that much more until you quiet or move those vectors. Both totals leave out the unplaced vectors, and a placed vector that had no CPU adds nothing to "before".

## The topology file

```text
node 0 distances 10 21        # to each node, in rising order of their numbers
node 1 distances 21 10
cpu 0 node 0 capacity 100000  # in interrupts per second
cpu 1 node 1 capacity 100000
housekeeping 0                # one CPU or more
vector eth0-rx-0 rate 60000 home 0 cpu 0
vector nvme0q1 rate 900 home 1 cpu none  # not on any CPU yet
vector nvme0q2 rate 900 home 1 cpu 1 fixed  # the kernel won't move it
vector eth0-rx-1 rate 5000 home 0 cpu 0 only 1-5,8
```

Lines may come in any order, and a word that starts with `#` begins a comment. Numbers are whole and not negative, and node and CPU numbers may have gaps. A vector's distance is read from its home node's row. A server that has no housekeeping CPU leaves that line out, since one that names no CPU is refused. Windows line ends work, but a carriage return with more than white space after it on its line is refused, even in a comment.

A vector may have one limit, at the end of its line:

- **`only LIST`** keeps it to those CPUs. LIST is one word of CPU numbers and inclusive ranges, in any order, and CPUs that the file doesn't have are ignored. A vector that's outside its list now is moved or unplaced, even at its home node.
- **`fixed`** keeps it on its current CPU, where it comes before the home vectors. It's unplaced if that's a housekeeping CPU, and may be if that CPU's fixed vectors don't fit it together, since they then have no priority over its other vectors.

A CPU is *usable* for a vector if it isn't for housekeeping, and the vector's limit, if it has one, allows it.

Nothing marks the end of a file, so **one that's cut short but still valid is planned as it stands.** That can happen if it's cut at the end of a line, or inside a line's last number. If it lost a `housekeeping` line, that CPU may be given vectors, and a vector that lost its limit may be moved anywhere.

## Leaving quiet vectors alone

Every move is a change to a live server, and moving a vector that seldom fires gains little. With `--min-rate N`, a vector whose rate is below N is *quiet*, and at every effort it's left on the CPU that it's on, however far that is from home. N is a whole number from 0, the default, to 9223372036854775807.

A quiet vector still counts in its CPU's load and in both totals. The others are planned around it, even if one of them is then unplaced. It's only placed like any other vector if:

- it has `cpu none`, or is on a housekeeping CPU or outside its list, or
- its CPU is *crowded*: the quiet vectors there don't fit beside the home and fixed ones that have to stay. Then some of the quiet ones leave, but none that would fit beside those that stay.

If the effort allows, the planner tries every way to choose which ones leave. It takes the way that leaves out the least, and then disturbs the fewest quiet vectors. The default effort allows that for about a dozen quiet vectors on crowded CPUs on a tiny server, about 4 with 128 CPUs and 2,000 vectors, and not even 2 with 512 and 8,000. Each further one needs twice the effort. Otherwise it keeps those that have no other usable CPU, and then the quietest. If that leaves a vector unplaced, it looks for a choice whose vectors fit elsewhere, and plans that too. Either way it says that the search was limited.

## How plans are chosen

Of the plans that keep the rules and leave quiet vectors alone, the best leaves out the fewest vectors, then the least rate, then has the lowest total of rate times distance, and then moves the fewest. An idle vector, whose rate is 0, adds nothing to the total, so it's only moved if it isn't on a usable CPU, and then goes to a nearest one. NOTES.md has the rest of the rules.

Finding the best plan is NP-hard, so the search is limited, and the last line of the output says whether it's known to have found it. `--effort N` sets the limit, which is 100 by default, though the search also stops once it has long found nothing better. The same file and options always give the same plan. However limited the search is:

- No effort leaves more vectors unplaced than `--effort 0` does.
- If a single move would leave every vector placed within the rules, the plan never ranks below that. So one stray vector on a tuned server takes one move, unless more moves give a lower total.

With 512 CPUs and 8,000 vectors, planning took up to 5 seconds if they all fit, and up to 11 if some didn't, with or without limits and `--min-rate`. The slowest of 130 drawn servers took 19 seconds, and had lists that left nearly every vector unplaced. With 2,048 CPUs and 32,000 vectors, it took 19 seconds, and 60 for a server with limits that couldn't take them all. Beyond that, the time grows with CPUs times vectors.

### Where the search can still fall short

- **Many lists that are short of room at once.** Leaving out a vector that's outside its list closes a CPU, which can strand others in turn. If few CPUs can be spared, as on a server that's 99% full or more, or one with just two CPUs in each list, the plan may leave out a few more than it has to, or even nearly all. That's likelier on a large server, where the default effort allows just one attempt. More effort allows up to 200.
- **A very tight fit.** With lists that are 95% full or more, or no room to spare at all, a few vectors may be unplaced that another arrangement would fit, and a hot one may stay far from home.
- **Several stray vectors.** Each usually takes one move. But if two share a CPU, or one has gone to a CPU that had room, the plan may move hundreds where a few would do.
- **The choice of quiet vectors.** With too many choices to try each, a vector may be unplaced, or one more disturbed, where another choice would avoid that. It's likeliest beside busy vectors that barely fit.
- **A low effort.** `--effort 0` doesn't make way for a hot vector, makes one attempt at what to leave out, and only changes its choice of quiet vectors if one move relieves each overloaded CPU.

## The library

Add it to your project with `stet add DIR ops/irqplan`, where DIR is this folder.

```stet
import ops/irqplan { make_plan }
import ops/irqplan/topology { Cpu, Topology, Vector }

fn main() {
  var topology = Topology.new(Map.of_pairs([(0, [10, 21]), (1, [21, 10])]))
  topology.add_cpu(0, Cpu { node: 0, capacity: 100_000 })
  topology.add_cpu(1, Cpu { node: 1, capacity: 100_000 })
  topology.add_vector("eth0-rx-0", Vector { rate: 60_000, home: 0, cpu: 1 })

  for name, cpu in make_plan(topology).moves { Console.print("pin {name} to CPU {cpu}") }
}
```

To limit a vector, give it `limit: :fixed`, or `limit: :only(CpuList.new([CpuRange { first: 2, last: 5 }]))` with those two types from `ops/irqplan/cpu_list`. To leave quiet vectors alone, call `make_plan(topology, min_rate: 1000)`. `topology_file.parse` reads a file's text, and `report.report` words a plan. None of the library does any input or output.

## What's proved

For every topology, effort and `min_rate`, any plan that `make_plan` returns keeps the rules below (the claims are in irqplan.stet). They say that a plan is safe. Unless it says "No plan is better", they don't say that it's a good one: it may leave out far more vectors than it has to, since each CPU that it closes counts as full.

Loads:

- No CPU is assigned more load than its capacity.
- A CPU that a busy unplaced vector is still on gets no new busy vector.
- Once all the moves are made, with the unplaced vectors still firing where they are, every CPU is within its capacity or no busier than before. Partway through the moves, one may be overloaded.

Where vectors go:

- Each vector is on exactly one CPU or in the unplaced list, and the list of moves has exactly the vectors that get a new CPU.
- No vector is assigned to a housekeeping CPU, or to one outside its list, and a fixed vector is never moved.
- A vector is never unplaced if its CPU is usable for it, and is within its capacity now.
- An idle vector on a usable CPU isn't moved. Any other idle vector goes to a nearest usable CPU, even a full one, if there's a usable CPU at all.

Which vectors stay:

- A usable CPU's fixed vectors all stay, if they fit it together.
- So do the vectors that are at their home node on it, if they all fit beside the fixed ones. One that's outside its list doesn't stay, and isn't counted. The fixed and home vectors that these two rules keep are called *settled*.
- A quiet vector stays on a CPU that's usable for it, unless it doesn't fit beside the settled vectors and the other quiet ones that stay. So it's never moved from a usable CPU that's within its capacity now.

No single move would help. In these three rules, "room" is what the plan leaves free, and a closed CPU only has room for its own vectors and idle ones:

- A vector is only unplaced if no usable CPU has room for it, and the reason that's given is true.
- No vector is on a CPU while a nearer usable one has room for it, unless it's idle, it's settled, or it's a quiet one that wasn't moved.
- If a vector is moved while its old CPU is usable and has room for it, its new CPU is nearer.

If a plan says "No plan is better", then none is, on a server of any size. That's by the ranking under "How plans are chosen", among all the plans that keep to the capacities and the usable CPUs, bring no busy vector to a closed CPU, and leave settled and quiet vectors alone as above (src/rival.stet spells that out). One step of this is checked on every call instead of proved: that an arrangement which the search found has the score that the search gave it.

No effort leaves more vectors unplaced than effort 0 does, for the same topology and `min_rate`.

It's also proved that `make_plan` can't loop forever, though not how long it takes.

Those rules are about a `Topology`, and topology.stet has the claims that tie one to what it was built from:

- A topology holds the rows, CPUs, housekeeping marks and vectors that it was given, unchanged. Only a row of the wrong length, a repeated CPU or vector, an unknown node or CPU, or a fixed vector with no CPU is refused.
- A distance is read from the home node's row, at the place of the CPU's node in rising order of node numbers, whatever gaps they have.
- A list has exactly the CPUs of the ranges that it was made from (cpu_list.stet).
- A CPU's load is the sum of the rates of the vectors on it.

## What's only tested or checked

The proofs begin at a `Topology` and end at a `Plan`.

- **Reading the file, printing the plan and the exit code** are tested. Drawn files, with and without limits and quiet vectors, with gaps in their numbers and lines in any order, go through the command, and every printed line is compared with a model. Scripts follow the printed plans for two servers of 512 CPUs and about 8,000 vectors, one of which can't take them all, for eight that have limits, and for five that have quiet vectors. Drawn files in which a line has lost its numbers or its line feed have to be refused.
- **That the search finds the best plan, or one near it,** is tested. Drawn servers of up to 4 CPUs and 6 vectors have to get the best plan, and say so. On the large servers, one's total has to be within 0.1% of a lower bound, and the other's number of unplaced vectors within 2%. Crowded servers of up to 5 CPUs and 40 vectors have to leave out the fewest. Drawn servers that are about 90% full have to place every vector if a textbook packing can. So when the search is limited, a vector may be unplaced that some other arrangement would fit. It may also move more than it has to, above all at a low effort, as when two vectors trade places for no gain.
- **That vectors with limits are made way for** is tested. The drawn servers of up to 4 and 5 CPUs are tried with limits too. Larger ones that are built to fit, at 95% full or more, have to place every vector, and one with overfull lists has to leave out the fewest. Servers that are built from a plan that leaves out 1 to 3 have to leave out no more, with their lines shuffled.
- **That a hot vector is brought home** is tested. Servers that are built from a known plan, with lists that are 85% full of small vectors, have to reach its total.
- **Which quiet vectors leave a crowded CPU** is tested. Drawn servers of up to 4 CPUs and 6 vectors have to get the best choice. Larger ones that are built to fit, with too many choices to try each, have to place every vector.
- **That a plan never ranks below a single move that places every vector** is tested, against every such move on drawn servers of up to 20 CPUs and 40 vectors, with limits and quiet vectors. So is that it's never worse than a current placement that keeps the rules.
- How long planning takes is tested. Full servers of 1,024 CPUs, whose vectors all wait for each other's room, are timed against an ordinary one, and so are two that have one vector too many, the eight that have limits and the five that have quiet vectors.
- That planning doesn't panic is tested. The search's own bookkeeping is checked as it runs, so a slip there would stop the program, and couldn't give a plan that breaks a rule above.
