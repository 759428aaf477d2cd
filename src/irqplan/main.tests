// These tests run the real main on a simulated machine.
import server/scenarios { CommandResult, run_command, start_command, write_file }
import ./fixtures {
  cpus_on, crossed_sockets, example, four_cpus, idle_on_housekeeping, one_cpu, one_usable_cpu,
  three_cpus, two_nodes, with_closed_cpu, with_housekeeping, with_limits, with_quiet,
}
import ../printout { file_for, follow, lines_for, plain_lines }
import ../world { World, random_world }

const best = "No plan is better."
const limited = "The search was limited, so a better plan may exist."

fn with_tool(scene: fn()) {
  scenarios.run(main, autostart: false, files: [("one-cpu", one_cpu)], scene)
}

// Expects this exit code, and each of these lines in the plan, however its columns are spaced.
fn expect_plan(input: Str, lines: [Str], args: Str = "", exit_code: u8 = 0) {
  with_tool(() => {
    outcome = run_command(args, input: input)
    expect outcome.exit_code == exit_code
    printed = plain_lines(outcome.stdout)
    for line in lines { expect printed.has(line) }
  })
}

// --- What the command prints ---

test "the example gets changes, loads and an unplaced vector" with scenarios {
  stdout = """
    Changes
    vector      rate  home  from cpu  to cpu  distance
    eth0-rx-1  35000     0         0       1  10 -> 10
    nvme0q1    45000     1         1       2  21 -> 10

    Load per CPU
    cpu  node  capacity  before  after
      0     0    100000  155000      0  housekeeping, plus 120000 unplaced
      1     0    100000  105000  95000  was overloaded
      2     1    100000   20000  65000
      3     1    100000   70000  70000

    Unplaced, and not counted in the loads after
    vector       rate  home  now on cpu  reason
    eth1-rx-0  120000     1           0  too busy for any usable CPU (the largest capacity is 100000)

    6 vectors: 2 moved, 1 unplaced
    Rate times distance: 3015000 before, 2520000 after
    No plan is better.

    """
  with_tool(() => {
    write_file("example", example)
    expect run_command("example") == CommandResult { exit_code: 1, stdout }
  })
}

test "a plan that places everything exits with 0, and may come from standard input" with scenarios {
  stdout = """
    No changes

    Load per CPU
    cpu  node  capacity  before  after
      0     0         5       5      5

    1 vector: 0 moved, 0 unplaced
    Rate times distance: 50 before, 50 after
    No plan is better.

    """
  input = one_cpu + "vector a rate 5 home 0 cpu 0"
  with_tool(() => {
    expect run_command("", input: input) == CommandResult { stdout }
    expect run_command("-", input: input) == CommandResult { stdout }
  })
}

test "a file with just nodes gets an empty plan" with scenarios {
  stdout = """
    No changes

    Load per CPU
    cpu  node  capacity  before  after

    0 vectors: 0 moved, 0 unplaced
    Rate times distance: 0 before, 0 after
    No plan is better.

    """
  with_tool(() => {
    expect run_command("", input: two_nodes) == CommandResult { stdout }
  })
}

test "a vector is unplaced if the file has no CPUs" with scenarios {
  expect_plan(
    two_nodes + "vector a rate 5 home 0 cpu none",
    ["a 5 0 none there's no CPU outside housekeeping"],
    exit_code: 1,
  )
}

test "a new vector, a hostile name and the other reasons are worded" with scenarios {
  with_tool(() => {
    input = one_cpu + "vector \u{1b}c rate 3 home 0 cpu none\nvector b rate 4 home 0 cpu none\n"
    full = run_command("", input: input + "vector c rate 2 home 0 cpu 0").stdout
    expect full.contains("\n\u{fffd}c         3     0      none       0        10\n")
    expect full.contains("none  no usable CPU has enough room left (the most is 0)\n")
    reserved = run_command("", input: input + "housekeeping 0").stdout
    expect reserved.contains("none  there's no CPU outside housekeeping\n")
  })
}

test "totals are printed in full, however large" with scenarios {
  nodes = two_nodes.replace("10 21", "10 4294967295")
  cpus = cpus_on([0, 1], capacity: Int.max_value())
  input = nodes + cpus + "vector a rate 9223372036854775807 home 0 cpu 1"
  expect_plan(input, [
    "a 9223372036854775807 0 1 0 4294967295 -> 10",
    "Rate times distance: 39614081247908796755622232065 before, 92233720368547758070 after",
  ])
}

test "a search that's cut short says so" with scenarios {
  input = "node 0 distances 10 20\nnode 1 distances 20 10\n" + cpus_on([0, 1], capacity: 5) + """
    vector a rate 5 home 0 cpu 1
    vector b rate 4 home 0 cpu none
    """
  with_tool(() => {
    expect run_command("--effort 0", input: input).stdout.ends_with("a better plan may exist.\n")
    expect run_command("", input: input).stdout.ends_with("No plan is better.\n")
    expect run_command("--effort 4294967295", input: input).stdout.ends_with("No plan is better.\n")
    expect run_command("--effort -1", input: input).exit_code == 2
  })
}

test "a reader that goes away ends the tool with 141" with scenarios {
  with_tool(() => {
    process = start_command("one-cpu")
    process.close_output()
    expect process.wait_for_exit(1m) == 141
  })
}

// --- Input that it accepts ---

test "a housekeeping line keeps a vector from home, with either kind of line end" with scenarios {
  expect_plan(with_housekeeping.replace("\n", each("\n", "\r\n")), ["No changes"])
}

test "a server that has no housekeeping CPU leaves the line out" with scenarios {
  expect_plan(with_housekeeping.replace("housekeeping 0\n", ""), ["eth 900 0 1 0 21 -> 10"])
}

test "a housekeeping CPU may be named more than once" with scenarios {
  expect_plan(three_cpus + "housekeeping 0 0\nhousekeeping 1 0\nvector a rate 50 home 0 cpu 1", [
    "a 50 0 1 2 10 -> 21",
    "Rate times distance: 500 before, 1050 after",
  ])
}

test "a name may be a word of the format, and a number may have leading zeros" with scenarios {
  vectors = """
    vector none rate 007 home 00 cpu 02 only 01
    vector fixed rate 5 home 1 cpu 0 fixed
    """
  expect_plan(three_cpus + vectors, [
    "none 7 0 2 1 21 -> 10",
    "2 vectors: 1 moved, 0 unplaced",
    "Rate times distance: 252 before, 175 after",
  ])
}

// --- Input that it refuses ---

test "bad input exits with 2, and prints no plan" with scenarios {
  with_tool(() => {
    expect run_command("x")
      == CommandResult { exit_code: 2, stderr: "irqplan: \"x\": no such file or folder\n" }
    expect run_command("", input: one_cpu + "housekeeping 9")
      == CommandResult { exit_code: 2, stderr: "irqplan: line 3: there's no CPU 9\n" }
    expect run_command("", input: "")
      == CommandResult { exit_code: 2, stderr: "irqplan: the topology has no nodes\n" }
    write_file("binary", [u8(0xff)])
    expect run_command("binary")
      == CommandResult { exit_code: 2, stderr: "irqplan: the topology isn't UTF-8 text\n" }
  })
}

test "a line that can't be read is named before an earlier one that contradicts the others"
    with scenarios {
  (rate, problem) = each(
    ("x", "line 7: expected a whole number from 0 to 9223372036854775807, but found `x`"),
    ("5", "line 6: there's no CPU 9"),
  )
  input = three_cpus + "vector a rate 5 home 0 cpu 9\nvector b rate {rate} home 0 cpu 0"
  with_tool(() => {
    expect run_command("", input: input)
      == CommandResult { exit_code: 2, stderr: "irqplan: {problem}\n" }
  })
}

test "a damaged housekeeping line gets no plan, and is named" with scenarios {
  line = each("housekeeping", "housekeeping # none", "# note\rhousekeeping 0")
  with_tool(() => {
    outcome = run_command("", input: with_housekeeping.replace("housekeeping 0", line))
    expect outcome.exit_code == 2 and outcome.stdout == ""
    expect outcome.stderr.starts_with("irqplan: line 5: ")
  })
}

test "a bad limit gets no plan, and its line is named" with scenarios {
  ending = each(
    "cpu 2 only",
    "cpu 2 only 3-2",
    "cpu 2 only 2,",
    "cpu 2 only 2-",
    "cpu 2 only 2 3",
    "cpu 2 only two",
    "cpu 2 fixed only 2",
    "cpu none fixed",
  )
  with_tool(() => {
    outcome = run_command("", input: with_limits.replace("home 1 cpu 2", "home 1 {ending}"))
    expect outcome.exit_code == 2 and outcome.stdout == ""
    expect outcome.stderr.starts_with("irqplan: line 10: ")
  })
}

test "a bad --min-rate gets no plan, and is named" with scenarios {
  value = each(" -1", " 1.5", " many", " 9223372036854775808", "")
  with_tool(() => {
    outcome = run_command("--min-rate{value}", input: with_quiet)
    expect outcome.exit_code == 2 and outcome.stdout == ""
    expect outcome.stderr.starts_with("irqplan: --min-rate ")
  })
}

// --- Idle vectors ---

test "an idle vector leaves a housekeeping CPU for the nearest one, at any effort" with scenarios {
  expect_plan(
    two_nodes + crossed_sockets + idle_on_housekeeping,
    [
      "eth0-rx 90000 0 2 1 21 -> 10",
      "eth1-rx 80000 1 1 2 21 -> 10",
      "nvme1q0 0 1 0 2 21 -> 10",
      "3 vectors: 3 moved, 0 unplaced",
      "Rate times distance: 3570000 before, 1700000 after",
    ],
    args: each("", "--effort 0"),
  )
}

test "an idle vector on no CPU goes to the nearest one" with scenarios {
  expect_plan(two_nodes + crossed_sockets + "vector nvme1q0 rate 0 home 1 cpu none", [
    "eth0-rx 90000 0 2 1 21 -> 10",
    "eth1-rx 80000 1 1 2 21 -> 10",
    "nvme1q0 0 1 none 2 10",
  ])
}

test "an idle vector goes to the nearest CPU even if that's full" with scenarios {
  full = crossed_sockets.replace("rate 90000", "rate 100000").replace("rate 80000", "rate 100000")
  expect_plan(two_nodes + full + idle_on_housekeeping, [
    "eth0-rx 100000 0 2 1 21 -> 10",
    "eth1-rx 100000 1 1 2 21 -> 10",
    "nvme1q0 0 1 0 2 21 -> 10",
    "Rate times distance: 4200000 before, 2000000 after",
  ])
}

test "an idle vector stays on a usable CPU, however far" with scenarios {
  expect_plan(two_nodes + crossed_sockets + "vector nvme1q0 rate 0 home 1 cpu 1", [
    "eth0-rx 90000 0 2 1 21 -> 10",
    "eth1-rx 80000 1 1 2 21 -> 10",
    "3 vectors: 2 moved, 0 unplaced",
  ])
}

test "an idle vector whose home has no CPU goes to the nearest node that has one" with scenarios {
  three_nodes = "node 0 distances 10 21 32\nnode 1 distances 21 10 21\nnode 2 distances 32 21 10\n"
  expect_plan(three_nodes + crossed_sockets + "vector nvme1q0 rate 0 home 2 cpu 0", [
    "eth0-rx 90000 0 2 1 21 -> 10",
    "eth1-rx 80000 1 1 2 21 -> 10",
    "nvme1q0 0 2 0 2 32 -> 21",
  ])
}

test "an idle vector goes to the far socket if only that is usable" with scenarios {
  expect_plan(
    two_nodes + crossed_sockets + idle_on_housekeeping + "housekeeping 2",
    [
      "nvme1q0 0 1 0 1 21 -> 21",
      "eth0-rx 90000 0 2 no usable CPU has enough room left (the most is 20000)",
      "3 vectors: 1 moved, 1 unplaced",
    ],
    exit_code: 1,
  )
}

// --- Unplaced vectors, and the CPUs that they close ---

test "a vector isn't left out so that others can have its room, at any effort" with scenarios {
  expect_plan(
    one_usable_cpu,
    [
      "No changes",
      "0 0 100000 90000 0 housekeeping, plus 90000 unplaced",
      "1 0 100000 90000 90000",
      "nvme0q1 50000 0 0 no usable CPU has enough room left (the most is 10000)",
      "nvme0q2 40000 0 0 no usable CPU has enough room left (the most is 10000)",
      "Rate times distance: 1890000 before, 1890000 after",
    ],
    args: each("", "--effort 0"),
    exit_code: 1,
  )
}

test "a plan isn't beaten by one that would overload a CPU" with scenarios {
  expect_plan(one_usable_cpu, ["No changes", best], exit_code: 1)
}

test "a vector that fits beside a CPU's own is still moved there" with scenarios {
  expect_plan(
    one_usable_cpu.replace("rate 40000", "rate 10000"),
    [
      "nvme0q2 10000 0 0 1 10 -> 10",
      "0 0 100000 60000 0 housekeeping, plus 50000 unplaced",
      "1 0 100000 90000 100000",
      "nvme0q1 50000 0 0 no usable CPU has enough room left (the most is 0)",
      "Rate times distance: 1990000 before, 1990000 after",
    ],
    exit_code: 1,
  )
}

test "a vector that's placed elsewhere gives up its room" with scenarios {
  expect_plan(one_usable_cpu + "cpu 2 node 1 capacity 90000", [
    "eth0-rx 90000 1 1 2 21 -> 10",
    "nvme0q1 50000 0 0 1 10 -> 10",
    "nvme0q2 40000 0 0 1 10 -> 10",
    "0 0 100000 90000 0 housekeeping",
    "Rate times distance: 2790000 before, 1800000 after",
  ])
}

test "a CPU with an unplaced vector takes no busy one, though nothing is assigned to it"
    with scenarios {
  expect_plan(
    with_closed_cpu,
    [
      "nvme0q1 50000 0 0 2 10 -> 21",
      "nvme0q2 40000 0 0 2 10 -> 21",
      "1 0 100000 120000 0 still overloaded, plus 120000 unplaced",
      "eth0-rx 120000 1 1 too busy for any usable CPU (the largest capacity is 100000)",
      "Rate times distance: 900000 before, 1890000 after",
      best,
    ],
    exit_code: 1,
  )
}

test "a CPU with an unplaced vector keeps its own, and takes an idle one" with scenarios {
  expect_plan(
    with_closed_cpu + "vector eth0-tx rate 20000 home 0 cpu 1\nvector nvme0q3 rate 0 home 0 cpu 0",
    [
      "nvme0q1 50000 0 0 2 10 -> 21",
      "nvme0q2 40000 0 0 2 10 -> 21",
      "nvme0q3 0 0 0 1 10 -> 10",
      "1 0 100000 140000 20000 still overloaded, plus 120000 unplaced",
      "5 vectors: 3 moved, 1 unplaced",
      "Rate times distance: 1100000 before, 2090000 after",
    ],
    exit_code: 1,
  )
}

test "a CPU with an unplaced vector counts as having no room left" with scenarios {
  expect_plan(
    one_usable_cpu + "vector eth0-tx rate 60000 home 1 cpu 1",
    [
      "No changes",
      "1 0 100000 150000 90000 still overloaded, plus 60000 unplaced",
      "nvme0q1 50000 0 0 no usable CPU has enough room left (the most is 0)",
      "nvme0q2 40000 0 0 no usable CPU has enough room left (the most is 0)",
      "eth0-tx 60000 1 1 no usable CPU has enough room left (the most is 0)",
      "Rate times distance: 1890000 before, 1890000 after",
      best,
    ],
    exit_code: 1,
  )
}

test "an unplaced vector that's on no CPU affects none" with scenarios {
  expect_plan(
    one_usable_cpu.replace("home 1 cpu 1", "home 1 cpu none"),
    [
      "nvme0q1 50000 0 0 1 10 -> 10",
      "nvme0q2 40000 0 0 1 10 -> 10",
      "0 0 100000 90000 0 housekeeping",
      "1 0 100000 0 90000",
      "eth0-rx 90000 1 none no usable CPU has enough room left (the most is 10000)",
      "Rate times distance: 900000 before, 900000 after",
    ],
    exit_code: 1,
  )
}

// --- Limits: `only` and `fixed` ---

test "a home vector makes way for a fixed one, within its list, at any effort" with scenarios {
  expect_plan(
    with_limits,
    [
      "eth0-rx 50000 0 1 3 10 -> 21",
      "1 0 100000 110000 60000 was overloaded",
      "3 vectors: 1 moved, 0 unplaced",
      "Rate times distance: 2060000 before, 2610000 after",
      best,
    ],
    args: each("", "--effort 0"),
  )
}

test "a list of one CPU doesn't unsettle that CPU's home vector" with scenarios {
  expect_plan(
    with_limits.replace("fixed", "only 1"),
    [
      "No changes",
      "nvme0q1 60000 1 1 no usable CPU in its list has enough room left (the most is 0)",
      "1 0 100000 110000 50000 still overloaded, plus 60000 unplaced",
      "Rate times distance: 800000 before, 800000 after",
      best,
    ],
    exit_code: 1,
  )
}

test "a vector leaves a CPU that's outside its list, even at its home node" with scenarios {
  expect_plan(
    with_limits
      .replace("rate 50000", "rate 40000")
      .replace("home 1 cpu 2", "home 1 cpu 2 only 3-9223372036854775807,1,3"),
    [
      "eth1-rx 30000 1 2 3 10 -> 10",
      "1 0 100000 100000 100000",
      "3 vectors: 1 moved, 0 unplaced",
      "Rate times distance: 1960000 before, 1960000 after",
      best,
    ],
  )
}

test "a vector that can't leave a CPU outside its list closes it" with scenarios {
  expect_plan(
    with_limits.replace("only 1,3", "only 1-2").replace("home 1 cpu 2", "home 1 cpu 2 only 0,8-9"),
    [
      "No changes",
      "eth1-rx 30000 1 2 no usable CPU is in its list",
      "eth0-rx 50000 0 1 no usable CPU in its list has enough room left (the most is 0)",
      "1 0 100000 110000 60000 still overloaded, plus 50000 unplaced",
      "2 1 100000 30000 0 plus 30000 unplaced",
      "Rate times distance: 1260000 before, 1260000 after",
      best,
    ],
    exit_code: 1,
  )
}

test "a CPU that's relieved, but still has an unplaced vector, says both" with scenarios {
  vectors = """
    vector stuck rate 60000 home 0 cpu 1 only 9
    vector eth1-rx rate 50000 home 1 cpu 1 only 1,3
    """
  expect_plan(
    four_cpus + vectors,
    ["eth1-rx 50000 1 1 3 21 -> 10", "1 0 100000 110000 0 was overloaded, plus 60000 unplaced"],
    exit_code: 1,
  )
}

test "fixed vectors are unplaced on a housekeeping CPU, or if they overload theirs" with scenarios {
  added = """
    vector nvme0q0 rate 5000 home 0 cpu 0 fixed
    vector nvme1q1 rate 70000 home 0 cpu 1 fixed
    """
  expect_plan(
    with_limits + added,
    [
      "eth0-rx 50000 0 1 3 10 -> 21",
      "nvme0q1 60000 1 1 fixed on a CPU that its fixed vectors overload",
      "nvme0q0 5000 0 0 fixed on a housekeeping CPU",
      "0 0 100000 5000 0 housekeeping, plus 5000 unplaced",
      "1 0 100000 180000 70000 still overloaded, plus 60000 unplaced",
      "5 vectors: 1 moved, 2 unplaced",
      "Rate times distance: 1500000 before, 2050000 after",
      best,
    ],
    exit_code: 1,
  )
}

test "idle vectors keep to their lists, and one that's unplaced closes nothing" with scenarios {
  added = """
    cpu 4 node 0 capacity 200000
    vector a rate 0 home 0 cpu 1 only 0,3
    vector b rate 0 home 0 cpu 3 only 1,3
    vector c rate 0 home 0 cpu 3 only 0
    vector d rate 150000 home 0 cpu none only 1-2
    """
  expect_plan(
    with_limits + added,
    [
      "eth0-rx 50000 0 1 3 10 -> 21",
      "a 0 0 1 3 10 -> 21",
      "0 0 100000 0 0 housekeeping",
      "1 0 100000 110000 60000 was overloaded",
      "2 1 100000 30000 30000",
      "3 1 100000 0 50000",
      "4 0 200000 0 0",
      "c 0 0 3 no usable CPU is in its list",
      "d 150000 0 none too busy for any usable CPU in its list (the largest capacity is 100000)",
      "7 vectors: 2 moved, 2 unplaced",
      "Rate times distance: 2060000 before, 2610000 after",
      best,
    ],
    exit_code: 1,
  )
}

// --- Quiet vectors: `--min-rate` ---

test "a vector below --min-rate stays, and counts in the loads and totals" with scenarios {
  stdout = """
    Changes
    vector   rate  home  from cpu  to cpu  distance
    rx      60000     1         0       1  21 -> 10
    tx       1000     0         1       0  21 -> 10

    Load per CPU
    cpu  node  capacity  before  after
      0     0    100000   60999   1999
      1     1    100000    1000  60000
      2     1     50000       0      0

    3 vectors: 2 moved, 0 unplaced
    Rate times distance: 1301979 before, 630979 after
    No plan is better.

    """
  args = each("--min-rate 1000", "--min-rate 1000 --effort 0")
  with_tool(() => {
    expect run_command(args, input: with_quiet) == CommandResult { stdout }
  })
}

test "a --min-rate that no vector is below changes nothing" with scenarios {
  args = each("--min-rate 999", "--min-rate 0")
  with_tool(() => {
    outcome = run_command(args, input: with_quiet)
    expect outcome == run_command("", input: with_quiet)
    expect outcome.stdout.ends_with(
      "3 moved, 0 unplaced\nRate times distance: 1301979 before, 619990 after\n{best}\n"
    )
  })
}

test "a large vector fills the room that a quiet one leaves" with scenarios {
  expect_plan(
    with_quiet.replace("rate 60000", "rate 99000"),
    [
      "rx 99000 1 0 1 21 -> 10",
      "1 1 100000 1000 100000",
      "3 vectors: 1 moved, 0 unplaced",
      "Rate times distance: 2120979 before, 1031979 after",
      best,
    ],
    args: "--min-rate 1001",
  )
}

test "a quiet vector doesn't make way for a busier one, which is then unplaced" with scenarios {
  expect_plan(
    with_quiet.replace("rate 60000", "rate 99500"),
    [
      "No changes",
      "rx 99500 1 0 no usable CPU has enough room left (the most is 99000)",
      "0 0 100000 100499 999 still overloaded, plus 99500 unplaced",
      "Rate times distance: 41979 before, 41979 after",
      best,
    ],
    args: "--min-rate 1001",
    exit_code: 1,
  )
}

test "a quiet vector on no CPU is placed like any other" with scenarios {
  expect_plan(
    with_quiet + "vector usb rate 5 home 0 cpu none",
    [
      "usb 5 0 none 0 10",
      "4 vectors: 1 moved, 0 unplaced",
      "Rate times distance: 1301979 before, 1302029 after",
      best,
    ],
    args: "--min-rate 9223372036854775807",
  )
}

test "an overloaded CPU sheds a large vector, and not its quiet ones" with scenarios {
  added = """
    vector a rate 60000 home 1 cpu 1
    vector b rate 39500 home 1 cpu 1
    vector c rate 900 home 1 cpu 1
    """
  expect_plan(
    with_quiet + added,
    [
      "b 39500 1 1 2 10 -> 10",
      "1 1 100000 101400 61900 was overloaded",
      "6 vectors: 1 moved, 0 unplaced",
      "Rate times distance: 2305979 before, 2305979 after",
      best,
    ],
    args: "--min-rate 1001",
  )
}

test "even with no effort, the quiet vector that leaves a crowded CPU is one that fits elsewhere"
    with scenarios {
  (effort, verdict) = each(("", best), (" --effort 0", limited))
  added = """
    housekeeping 1
    vector a rate 60 home 0 cpu 0
    vector b rate 30 home 1 cpu 0
    vector c rate 25 home 1 cpu 0
    vector d rate 73 home 1 cpu 2
    """
  expect_plan(
    three_cpus + added,
    [
      "c 25 1 0 2 21 -> 10",
      "0 0 100 115 90 was overloaded",
      "4 vectors: 1 moved, 0 unplaced",
      "Rate times distance: 2485 before, 2210 after",
      verdict,
    ],
    args: "--min-rate 50{effort}",
  )
}

// --- Drawn files, against the model ---

// Runs the command on a world's file, and expects that following its plan keeps the rules, and that
// every line and the exit code agree with that. Returns the assignment and the last line.
fn follow_command(world: World, seed: u64, args: Str) -> (List<Int?>, Text) {
  outcome = run_command(args, input: file_for(world, seed))
  var lines = plain_lines(outcome.stdout)
  assignment = follow(world, lines)
  expect world.is_allowed(assignment) and not world.wastes_room(assignment)
  expect not world.is_harmed_by(assignment)
  expect outcome.exit_code == if assignment.has(none) { 1 } else { 0 }
  expect outcome.stderr == ""

  verdict = lines.pop() else panic("nothing was printed")
  expect lines == lines_for(world, assignment)
  expect verdict == best or verdict == limited
  (assignment, verdict)
}

test "the printed plan for a small file is the best one, or says that it may not be" (seed: u64)
    with scenarios {
  world = random_world(seed, 4, 6, has_limits: each(false, true))
  best_rank = world.best_rank()
  with_tool(() => {
    (assignment, verdict) = follow_command(world, seed, "")
    expect verdict == best and world.rank(assignment) == best_rank

    (quick, quick_verdict) = follow_command(world, seed, "--effort 0")
    expect quick_verdict == limited or world.rank(quick) == best_rank
  })
}

test "the printed plan and the exit code agree with a larger file" (seed: u64) with scenarios {
  world = random_world(seed, 16, 40, has_limits: each(false, true))
  with_tool(() => {
    _ = follow_command(world, seed, each("--effort 0", "--effort 1"))
  })
}

test "the printed plan and the exit code agree with a file that has quiet vectors" (seed: u64)
    with scenarios {
  world = random_world(seed, 16, 40, has_limits: each(false, true)).with_min_rate(seed)
  with_tool(() => {
    _ = follow_command(world, seed, "--effort {each(0, 1)} --min-rate {world.min_rate}")
  })
}
