# Interrupt Affinity Planner

On a busy server, each network or storage queue raises interrupts through a *vector*, which is pinned to one CPU. Those interrupts run fastest on a CPU near the queue's memory node, which is the vector's *home*. This program plans which CPU each vector should be pinned to, so that it runs near home, no CPU is overloaded, and few vectors have to move. It prints the plan, and changes nothing on the machine. It's a Stet library with a small command.

## Planning a server

You describe the server in a topology file. This one is examples/two-sockets.topology:

```text
# A server with two sockets. Rates and capacities are in interrupts per second.
node 0 distances 10 21
node 1 distances 21 10

cpu 0 node 0 capacity 100000
cpu 1 node 0 capacity 100000
cpu 2 node 1 capacity 100000
cpu 3 node 1 capacity 100000
housekeeping 0

vector eth0-rx-0 rate  60000 home 0 cpu 1
vector eth0-rx-1 rate  35000 home 0 cpu 0
vector eth0-tx-0 rate  20000 home 0 cpu 2
vector nvme0q1   rate  45000 home 1 cpu 1
vector nvme0q2   rate  70000 home 1 cpu 3
vector eth1-rx-0 rate 120000 home 1 cpu 0
```

Build the command and give it the file:

    stet build src/irqplan/main.stet -o tmp/irqplan
    tmp/irqplan examples/two-sockets.topology

```text
Changes
vector      rate  home  from cpu  to cpu  distance
eth0-rx-1  35000     0         0       1  10 -> 10
nvme0q1    45000     1         1       2  21 -> 10

Load per CPU
cpu  node  capacity  before  after
  0     0    100000  155000      0  housekeeping, plus 120000 unplaced
  1     0    100000  105000  95000  was overloaded
  2     1    100000   20000  65000
  3     1    100000   70000  70000

Unplaced, and not counted in the loads after
vector       rate  home  now on cpu  reason
eth1-rx-0  120000     1           0  too busy for any usable CPU (the largest capacity is 100000)

6 vectors: 2 moved, 1 unplaced
Rate times distance: 3015000 before, 2520000 after
No plan is better.
```

The plan takes eth0-rx-1 off CPU 0, which is kept free for housekeeping, and brings nvme0q1 home. It can't place eth1-rx-0, whose rate is more than any CPU can take.

With no file, or `-`, the command reads standard input. It exits with 0 if every vector was placed, 1 if some weren't (as here), 2 for bad input, and 3 if the output was lost. Its two options, `--min-rate` and `--effort`, are described below.

### Reading a plan

A vector is *idle* if its rate is 0, and *busy* otherwise. A CPU is *usable* for a vector if it isn't for housekeeping, and the vector's limit, if the file gives it one, allows it.

An unplaced vector keeps firing wherever it is now. So if it's busy, that CPU is *closed*: it's given no new busy vector, and counts as having no room left. Its own vectors may stay while they fit, and idle ones may go there. Following a plan therefore leaves every CPU within its capacity, or no busier than before.

The column "after" is the load that the plan assigns. A CPU whose row ends with `plus N unplaced` carries that much more until you stop or move those vectors. The two totals of rate times distance leave out the unplaced vectors, and a placed vector that had no CPU adds nothing to "before".

## The topology file

Each line describes a node, a CPU, the housekeeping CPUs or a vector:

```text
node 0 distances 10 21        # to each node, in rising order of their numbers
node 1 distances 21 10
cpu 0 node 0 capacity 100000  # in interrupts per second
cpu 1 node 1 capacity 100000
housekeeping 0                # one CPU or more
vector eth0-rx-0 rate 60000 home 0 cpu 0
vector nvme0q1 rate 900 home 1 cpu none  # not on any CPU yet
vector nvme0q2 rate 900 home 1 cpu 1 fixed  # the kernel won't move it
vector eth0-rx-1 rate 5000 home 0 cpu 0 only 1-5,8
```

Lines may come in any order, and a word that starts with `#` begins a comment. Numbers are whole and not negative, and node and CPU numbers may have gaps. A vector's distance is read from its home node's row. A server that has no housekeeping CPU leaves that line out, since one that names no CPU is refused. Windows line ends work, but a carriage return with more than white space after it on its line is refused, even in a comment.

A vector may have one limit, at the end of its line:

- **`only LIST`** keeps it to those CPUs. LIST is one word of CPU numbers and inclusive ranges, in any order, and CPUs that the file doesn't have are ignored. A vector that's outside its list now is moved or unplaced, even at its home node.
- **`fixed`** keeps it on its current CPU, where it comes before the home vectors. It's unplaced if that's a housekeeping CPU, and may be if that CPU's fixed vectors don't fit it together, since they then have no priority over its other vectors.

Nothing marks the end of a file, so **one that's cut short but still valid is planned as it stands.** That can happen if it's cut at the end of a line, or inside a line's last number. If it lost a `housekeeping` line, that CPU may be given vectors, and a vector that lost its limit may be moved anywhere.

## Leaving quiet vectors alone

Every move is a change to a live server, and moving a vector that seldom fires gains little. With `--min-rate N`, a vector whose rate is below N is *quiet*, and at every effort it's left on the CPU that it's on, however far that is from home. N is a whole number from 0, the default, to 9223372036854775807.

A quiet vector still counts in its CPU's load and in both totals. The others are planned around it, even if one of them is then unplaced. It's only placed like any other vector if:

- it has `cpu none`, or is on a housekeeping CPU or outside its list, or
- its CPU is *crowded*: the quiet vectors there don't fit beside the home and fixed ones that have to stay. Then some of the quiet ones leave, but none that would fit beside those that stay.

If the effort allows, the planner tries every way to choose which ones leave. It takes the way that leaves out the fewest vectors, then the least rate, and then disturbs the fewest quiet vectors. Any tie goes by the ranking below. The default effort allows that for about a dozen quiet vectors on crowded CPUs on a tiny server, about 4 with 128 CPUs and 2,000 vectors, and not even 2 with 512 and 8,000. Each further one needs twice the effort. Otherwise it keeps those that have no other usable CPU, and then the smallest. If that leaves a vector unplaced, it looks for a choice whose vectors fit elsewhere, and plans that too. Either way it says that the search was limited.

## How plans are chosen

Of the plans that keep the rules and leave quiet vectors alone, the best leaves out the fewest vectors, then the least rate, then has the lowest total of rate times distance, and then moves the fewest. An idle vector adds nothing to the total, so it's only moved if it isn't on a usable CPU, and then goes to a nearest one. NOTES.md has the rest of the rules.

Finding the best plan is NP-hard, so the search is limited, and the last line of the output says whether it's known to have found it. `--effort N` sets the limit, which is 100 by default, though the search also stops once it has long found nothing better. The same file and options always give the same plan. However limited the search is:

- No effort leaves more vectors unplaced than `--effort 0` does.
- If a single move would leave every vector placed within the rules, the plan never ranks below that. So one stray vector on a tuned server takes one move, unless more moves give a lower total.

With 512 CPUs and 8,000 vectors, planning usually takes up to 5 seconds if they all fit, and up to 11 if some don't. The slowest such server that's known takes 19 seconds. With 2,048 CPUs and 32,000 vectors, it took 19 seconds, and 60 for a server with limits that couldn't take them all. Beyond that, the time grows with CPUs times vectors.

### Where the search can still fall short

- **Several lists may be short of room at once.** Leaving out a vector that's outside its list closes a CPU, which can strand others in turn. So the plan may leave out a few more than it has to, or even nearly all, and the server needn't be almost full for that. One that's 93% full, with four CPUs in each list, has 256 of its 288 vectors unplaced, though no better plan for it is known (it's `untuned_server(47, count: 288)` in src/quality.tests). The risk grows as fewer CPUs can be spared, as on a fuller server, or one with just two CPUs in each list. It's also higher on a large server, where the default effort allows just one attempt. More effort allows up to 200.
- **The fit may be very tight.** With lists that are 95% full or more, or no room to spare at all, a few vectors may be unplaced that another arrangement would fit, and one with a high rate may stay far from home.
- **Several vectors may have strayed.** Each usually takes one move. But if two share a CPU, or one has gone to a CPU that had room, the plan may move hundreds where a few would do.
- **There may be too many choices of quiet vectors to try each.** Then a vector may be unplaced, or one more disturbed, where another choice would avoid that. It's likeliest beside large vectors that barely fit.
- **The effort may be too low.** `--effort 0` doesn't move many small vectors to bring a large one home, makes one attempt at what to leave out, and only changes its choice of quiet vectors if one move relieves each overloaded CPU. A low effort may also move more than it has to, as when two vectors trade places for no gain.

## The library

Add it to your project with `stet add DIR ops/irqplan`, where DIR is this folder.

```stet
import ops/irqplan { make_plan }
import ops/irqplan/topology { Cpu, Topology, Vector }

fn main() {
  var topology = Topology.new(Map.of_pairs([(0, [10, 21]), (1, [21, 10])]))
  topology.add_cpu(0, Cpu { node: 0, capacity: 100_000 })
  topology.add_cpu(1, Cpu { node: 1, capacity: 100_000 })
  topology.add_vector("eth0-rx-0", Vector { rate: 60_000, home: 0, cpu: 1 })

  for name, cpu in make_plan(topology).moves { Console.print("pin {name} to CPU {cpu}") }
}
```

To limit a vector, give it `limit: :fixed`, or `limit: :only(CpuList.new([CpuRange { first: 2, last: 5 }]))` with those two types from `ops/irqplan/cpu_list`. To leave quiet vectors alone, call `make_plan(topology, min_rate: 1000)`. `topology_file.parse` reads a file's text, and `report.report` words a plan. None of the library does any input or output.

## What's proved

For every topology, effort and `min_rate`, any plan that `make_plan` returns keeps the rules below (the claims are in irqplan.stet). They say that a plan is safe. Unless it says "No plan is better", they don't say that it's a good one: it may leave out far more vectors than it has to, since each CPU that it closes counts as full.

These rules are about loads:

- No CPU is assigned more load than its capacity.
- A CPU that a busy unplaced vector is still on gets no new busy vector.
- Once all the moves are made, with the unplaced vectors still firing where they are, every CPU is within its capacity or no busier than before. Partway through the moves, one may be overloaded.

These are about where vectors go:

- Each vector is on exactly one CPU or in the unplaced list, and the list of moves has exactly the vectors that get a new CPU.
- No vector is assigned to a housekeeping CPU, or to one outside its list, and a fixed vector is never moved.
- A vector is never unplaced if its CPU is usable for it, and is within its capacity now.
- An idle vector on a usable CPU isn't moved. Any other idle vector goes to a nearest usable CPU, even a full one, if there's a usable CPU at all.

These are about which vectors stay:

- A usable CPU's fixed vectors all stay, if they fit it together.
- So do the vectors that are at their home node on it, if they all fit beside the fixed ones. One that's outside its list doesn't stay, and isn't counted. The fixed and home vectors that these two rules keep are called *settled*.
- A quiet vector stays on a CPU that's usable for it, unless it doesn't fit beside the settled vectors and the other quiet ones that stay. So it's never moved from a usable CPU that's within its capacity now.

These three say that no single move would help. In them, "room" is what the plan leaves free, and a closed CPU only has room for its own vectors and idle ones:

- A vector is only unplaced if no usable CPU has room for it, and the reason that's given is true.
- No vector is on a CPU while a nearer usable one has room for it, unless it's idle, it's settled, or it's a quiet one that wasn't moved.
- If a vector is moved while its old CPU is usable and has room for it, its new CPU is nearer.

If a plan says "No plan is better", then none is, on a server of any size. That's by the ranking under "How plans are chosen", among all the plans that keep to the capacities and the usable CPUs, bring no busy vector to a closed CPU, and leave settled and quiet vectors alone as above (src/rival.stet spells that out). One step of this is checked on every call instead of proved: that an arrangement which the search found has the score that the search gave it.

No effort leaves more vectors unplaced than effort 0 does, for the same topology and `min_rate`.

It's also proved that `make_plan` can't loop forever, though not how long it takes.

Those rules are about a `Topology`, and topology.stet has the claims that tie one to what it was built from:

- A topology holds the rows, CPUs, housekeeping marks and vectors that it was given, unchanged. Only a row of the wrong length, a repeated CPU or vector, an unknown node or CPU, or a fixed vector with no CPU is refused.
- A distance is read from the home node's row, at the place of the CPU's node in rising order of node numbers, whatever gaps they have.
- A list has exactly the CPUs of the ranges that it was made from (cpu_list.stet).
- A CPU's load is the sum of the rates of the vectors on it.

## What's only tested or checked

The proofs begin at a `Topology` and end at a `Plan`, and say little about how good a plan is. These things are only tested:

- **The file is read, and the plan and the exit code are reported, correctly.** Random files go through the command, and every printed line is compared with a separate model. Damaged files have to be refused. The scripts in test/ also follow the printed plans for servers of real size, and hold each to the rules in test/helpers/rules.awk.
- **The search finds the best plan, or one near it.** Tiny random servers have to get the best plan and the best choice of quiet vectors, which are found by trying every one. Larger servers, with and without limits and quiet vectors, are compared with a lower bound, a textbook packing or the plan that they were built from.
- **A plan never ranks below a single move that places every vector,** or below a current placement that keeps the rules. That's tried on small random servers, against every such move.
- **Planning is quick.** Large servers that are built to be hard are timed against an ordinary one.
- **Planning doesn't panic.** The search's own bookkeeping is checked as it runs, so a slip there would stop the program, and couldn't give a plan that breaks a proved rule.

To run the proofs and the tests, use `stet prove` and `stet test --scripts`.
