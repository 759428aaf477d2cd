# Reviews

Each review describes the program as it was then. The three bugs below have since been mended, and so have the first review's item 1, the damaged lines of its item 4, and the second review's item 3. The first review's item 2 is settled in NOTES.md. README.md has the limits that remain.

## 2027-01-07, after `--min-rate`

One bug was found. Below, `irqplan` is the built command.

### Bug: with `only` lists, a slight shortage on one node leaves nearly every vector unplaced

Each vector is limited to its home node's CPUs, but is now on some CPU anywhere, as before a first tuning. One node is a few percent short of room, and the server has plenty. Leaving out one vector is enough, but the program moves nothing, and gives up on the whole server.

**Input 1** has 32 CPUs and 256 vectors, and is 80% full. Node 7's vectors need 404600 of its 400000, and every other node's fit.

```sh
awk 'function draw(n) { seed = seed * 16807 % 2147483647; return seed % n }
BEGIN { seed = 88
  for (n = 0; n < 8; n++) { printf "node %d distances", n
    for (m = 0; m < 8; m++) printf " %d", n == m ? 10 : 21; print "" }
  for (c = 0; c < 32; c++) print "cpu", c, "node", int(c / 4), "capacity 100000"
  for (i = 0; i < 256; i++) { home = draw(8); rate = 100 + 100 * draw(200)
    print "vector q" i, "rate", rate, "home", home, "cpu", i % 32, "only", 4 * home "-" 4 * home + 3 }
}' > one.topology
irqplan one.topology
```

- **The right answer** has 1 unplaced. For example, leave out q233, which closes CPU 9, and send the rest home. The program finds that plan itself if q233's line is deleted and CPU 9's capacity is cut to 11800, which is the rate of the one vector that stays there.
- **It printed** `256 vectors: 0 moved, 223 unplaced`, at efforts 0, 100 and 4294967295. Four CPUs are left `still overloaded`.

**Input 2** has 8 CPUs and 33 vectors, and is 71% full. Node 0's vectors need 104100 of CPU 1's 100000. Each data line is a home node, and then RATE:CPU for each of its vectors.

```sh
awk 'BEGIN { for (n = 0; n < 4; n++) { printf "node %d distances", n
    for (m = 0; m < 4; m++) printf " %d", n == m ? 10 : 21; print "" }
  for (c = 0; c < 8; c++) print "cpu", c, "node", int(c / 2), "capacity 100000"
  print "housekeeping 0" }
{ for (i = 2; i <= NF; i++) { split($i, v, ":")
    print "vector n" $1 "q" i - 1, "rate", v[1], "home", $1, "cpu", v[2], "only", 2 * $1 "-" 2 * $1 + 1 }
}' > two.topology <<END
0 35000:3 20000:5 13200:0 10000:4 5000:2 5000:4 5000:4 5000:7 2700:7 1300:3 1100:6 800:0
1 55000:5 55000:6 45000:7 15000:6 15000:6 10000:5 5000:0
2 45000:3 35000:7 25000:2 10000:2 5000:1 5000:1 5000:7
3 15000:3 10000:0 10000:2 10000:3 10000:3 5000:0 5000:1
END
irqplan two.topology
```

- **The right answer** has 1 unplaced. For example, leave out n0q3, which is on the housekeeping CPU, and so closes no usable one. With its line deleted, the program places all the other 32.
- **It printed** `33 vectors: 0 moved, 33 unplaced`, at efforts 1, 100 and 4294967295. With `--effort 0` it leaves out only 4, so more effort gives a far worse plan. Of 40 shuffles of the file's lines, 20 gave 33 unplaced, and 20 gave 1.

**Why it's a bug.** SPEC.md has the planner place every vector and list those that it couldn't, and NOTES.md ranks plans first by the fewest unplaced. The last line does say that the search was limited, and no safety rule is broken. But no owner would take 223 for 1, and more effort doesn't help. README.md warned of this only for a server that's "well over its capacity".

It isn't rare. Of 450 servers drawn like input 1, with 8, 16 or 32 CPUs, 63 left out more than 15 vectors, and at least three times as many as a simple packing did. It happens with `--min-rate` too.

### For the owner to decide

These are known gaps, or follow from the rules. Each could hurt a user.

1. **On a large server, even two quiet vectors on a crowded CPU are too many choices to try.** Take 512 CPUs of capacity 100000 and 8,148 vectors, about 20% full, with `--min-rate 1000`. CPUs 0 and 1 have home vectors of 99100 and 99500. CPU 0 also has two from another node: `sata`, of rate 900 and `only 0-1`, and `usb`, of rate 500. Moving usb places everything, but the program unplaces sata, and exits with 1. `--effort 200` finds the move. At the default effort, the same happened with 5 quiet vectors on a server of 128 CPUs, and with 14 on one of 3.
2. **A quiet vector does make way for a busier home vector.** On a CPU of 100000 with a home vector of 99500, a quiet one of 900 from another node is moved off. That's the open question in NOTES.md.
3. **Only the end of a plan is safe, and not the steps to it.** Two vectors of 90000 that swap CPUs of 100000 put 180000 on one CPU between the two moves. The changes are printed in the file's order, even where another order would avoid an overload.
4. **A lost `housekeeping` line isn't noticed,** so that CPU is given vectors, with exit code 0. README.md warns of this for a file that's cut short. It also happens if the line has lost its numbers, as when a script's variable is empty, or if it follows a comment that ends with a lone carriage return.
5. **An exact fit can be missed.** Five servers of 128 CPUs and 384 vectors, built to fit with next to no room to spare, each had 1 unplaced. At 99% full, every vector was placed.

### What was tried, and held

- 20,000 drawn servers of up to 4 CPUs and 7 vectors, against a brute force written apart from the program. They had limits, quiet vectors, ties, zeros, the largest rates and distances, shuffled lines, and efforts from 0 to the most. No rule was broken, no total was wrong, and "No plan is better" was always true.
- 1,000 drawn servers of up to 512 CPUs and 8,192 vectors, 20% to 250% full, with each kind of limit and start. None panicked, or broke the rules on capacity, usable CPUs, closed CPUs, or settled and quiet vectors. The slowest took 13 seconds with four running at once, and had both limits and `--min-rate`.
- Odd values of `--min-rate`, odd and repeated text, the widest range, a folder, a missing file, a full or closed output, and the program's own output as its input. Apart from item 4, each was read rightly or gave an error.
- README.md's library example, from a new project, with each limit and with `min_rate`.

## 2027-01-07, second review: how good the plan is when everything fits

The review above looked at safety and at unplaced vectors, and its bug is still open. This one looked at the total and the number of moves, on servers too large for a brute force. It found two bugs. In both, no safety rule is broken and the last line says that the search was limited, but the most effort gives the same result.

### Bug 1: one vector on the wrong CPU leads to 179 moves, where moving it back is better

The server has 2 sockets of 2 nodes, 128 CPUs and no limits, and is half full. Every queue's home is node 0, which is full, and so is its neighbor. (The planner fills near CPUs like that itself.) Then one vector is pinned to the next CPU.

```sh
awk 'function draw(n) { seed = seed * 16807 % 2147483647; return seed % n }
BEGIN { seed = 5
  print "node 0 distances 10 12 32 32\nnode 1 distances 12 10 32 32"
  print "node 2 distances 32 32 10 12\nnode 3 distances 32 32 12 10"
  for (c = 0; c < 128; c++) print "cpu", c, "node", int(c / 32), "capacity 100000"
  for (c = 0; c < 64; c++) for (left = 100000; left > 0; left -= rate) {
    rate = 1 + draw(draw(4) ? 1000 : 30000); if (rate > left) rate = left
    print "vector q" i++, "rate", rate, "home 0 cpu", c }
}' > tuned.topology
irqplan tuned.topology
sed '/^vector q868 /s/cpu 32/cpu 33/' tuned.topology | irqplan
```

- **The right answer** to the second command is 1 move, of q868 back to CPU 32, for a total of 70400000. That restores the first file, of which the program says `No changes` and `No plan is better`.
- **It printed** `1,694 vectors: 179 moved, 0 unplaced`, with a higher total, 70400660, at efforts 100, 1000 and 4294967295. With `--effort 0` it moves 323. With `--min-rate 1000` it moves 6, for 70444460.

**Why it's a bug.** SPEC.md has the planner move "as few vectors as it can", and each move is a change to a live server. The other 178 buy nothing. README.md warns of extra moves, but "above all at a low effort", and its example is one needless swap.

It happens in ordinary use too. I drew servers of 32 and 128 CPUs, 50% or 70% full, with most queues on one node. I followed their plans until there were no changes, pinned one vector elsewhere, and planned again. With 4 nodes, 30 of 315 tries took 5 to 59 moves to reach the same total that 1 move gives. With 2 nodes, none of 320 took more than 1.

### Bug 2: with `only` lists, a hot vector stays far from home if 8 or more small ones would have to make way

The server has 4 CPUs and 41 vectors, and is a third full. The storage queues are kept to node 0's two CPUs, so either is as good for them.

```sh
awk 'BEGIN { print "node 0 distances 10 21\nnode 1 distances 21 10"
  for (c = 0; c < 4; c++) print "cpu", c, "node", int(c / 2), "capacity 100000"
  print "vector eth rate 90000 home 0 cpu 2"
  for (i = 0; i < 40; i++) print "vector nvme" i, "rate 1000 home 1 cpu", i % 2, "only 0-1"
}' > hot.topology
irqplan hot.topology
```

- **The right answer** moves 10 storage queues from CPU 0 to CPU 1, and eth to CPU 0. The loads are then 100000 and 30000, and the total is 1740000. Given that placement, the program says `No plan is better`.
- **It printed** `No changes`, and a total of 2730000, which is 57% higher, at efforts 0, 100 and 4294967295. It exits with 0.

**Why it's a bug.** Bringing the busiest vector home is what SPEC.md asks for first, and here there's plenty of room. With 32 storage queues, of which 6 have to move, the program does it. With 36, of which 8 have to, it doesn't. The same layout on 32 CPUs leaves all 8 hot vectors far from home, for 21840000 instead of 13920000. README.md's warnings about limits only speak of unplaced vectors.

### For the owner to decide

These follow from rules in NOTES.md, or are gaps that README.md names. Each could hurt a user.

1. **Idle vectors that have to move can all go to one CPU.** With 300 on the housekeeping CPU and 15 equal CPUs to choose from, all 300 went to CPU 1. If the rates were measured while a device was idle, all its queues share one CPU when it wakes.
2. **The busiest vector is left out to place two tiny ones.** With one CPU of 100000, and new vectors of 99995, 10 and 10, the plan places a load of 20, and says `No plan is better`. That's the ranking, which counts vectors before their rates.
3. **More effort can give a worse plan without any limits, too.** One drawn server of 32 CPUs, slightly over its capacity, had 2 unplaced at the default effort, and 1 with `--effort 0`. Nothing tells the user to try a lower effort.
4. **With lists, a fit can be missed at 95% full.** I built servers of 512 CPUs and 8,192 vectors to fit, with overlapping lists, and with the spare room at the far end of the server from the overloaded CPU. Of 108 that were 95% full, 11 had 1 to 6 unplaced. All 108 that were 80% full were fully placed.

### What was tried, and held

- 100,000 drawn servers of 3 to 16 CPUs and 8 to 80 vectors, at efforts 0 and 1, with limits, quiet vectors, nodes with no CPUs and the largest rates. None panicked.
- 1,535 drawn servers of up to 64 CPUs and 250 vectors, against an annealing search written apart from the program. It never beat a plan that said "No plan is better". Where both left out the same number and rate, the program's total was over 5% higher on only two, both with lists.
- 700 drawn servers with no limits, each planned again with its vectors shuffled, with an idle fixed vector added, and after following its plan. The number unplaced differed by at most 2 in the first two ways. None of the 443 that fit had any more moves after following its plan.
- 1,224 servers of up to 512 CPUs, 64 nodes and 8,192 vectors, among them 8,000 vectors on 4 CPUs, and long runs of overlapping lists. The slowest took 13 seconds, with four running at once.
- Control characters in names, Windows line ends, signed and hexadecimal numbers, repeated options, and a file given by a link or a named pipe. Each was read rightly or gave an error.
