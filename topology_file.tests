import random
import ./src/printout { file_for }
import ./src/tiny_topology { tiny_topology }
import ./src/world { random_world }

const whole_file = """
  # Lines may come in any order.
  vector eth0#1 rate 70 home 2 cpu 1  # a comment
  vector new rate 0 home 0 cpu none
  housekeeping 0

  cpu 0 node 0 capacity 50
  cpu 1\tnode 1 capacity 100
  node 2 distances 30 20 10
  node 0 distances 10 20 30
  node 1 distances 20 10 20
  """

test "a file gives the topology that it describes" {
  expected = tiny_topology(
    [(0, 50), (1, 100)],
    [("eth0#1", 70, 2, 1), ("new", 0, 0, none)],
    housekeeping: [0],
  )
  expect parse(whole_file) == expected
  expect parse("\u{feff}" + whole_file.replace("\n", "\r\n")) == expected
}

test "a file that's cut short, but is still valid, is read as it stands" {
  nodes = "node 0 distances 10 20 30\nnode 1 distances 20 10 20\nnode 2 distances 30 20 10\n"
  file = nodes + "cpu 0 node 0 capacity 500\nhousekeeping 0\n"
  expect parse(file.trim_suffix("housekeeping 0\n")) == tiny_topology([(0, 500)], [])
  expect parse(file.trim_suffix("0\nhousekeeping 0\n")) == tiny_topology([(0, 50)], [])
}

// The message for a file whose third line is this one.
fn error_for(line: Str) -> Text {
  _ = parse("node 0 distances 10\ncpu 0 node 0 capacity 5\n{line}") catch error { return "{error}" }
  "no error"
}

test "a line of the wrong form is refused" {
  expect error_for("irq 5") == "line 3: expected node, cpu, housekeeping or vector, but found `irq`"
  expect error_for("node 1 10") == "line 3: expected `node NODE distances DISTANCE...`"
  expect error_for("cpu 1 node 0 capacity 5 6")
    == "line 3: expected `cpu CPU node NODE capacity RATE`"
  expect error_for("housekeeping") == "line 3: expected `housekeeping CPU...`"
  expect error_for("vector a rate 1 home 0")
    == "line 3: expected `vector NAME rate RATE home NODE cpu CPU`"
}

test "only white space may follow a carriage return" {
  expect error_for(each("# a\rb", "housekeeping\r0", "housekeeping 0\r# a", "\r \rhousekeeping 0"))
    == "line 3: expected the line to end after a carriage return"
  expect error_for(each("# a\r", "housekeeping 0\r \t", "housekeeping 0\r\r\n")) == "no error"
}

test "a number has to be whole and in range" {
  word = each("-1", "1.5", "1k", "9223372036854775808", "99999999999999999999999")
  expect error_for("vector a rate {word} home 0 cpu 0")
    == "line 3: expected a whole number from 0 to 9223372036854775807, but found `{word}`"
  expect error_for("vector a rate 9223372036854775807 home 0 cpu 0") == "no error"
  expect error_for("node 1 distances 4294967296")
    == "line 3: expected a whole number from 0 to 4294967295, but found `4294967296`"
}

test "a list is read in any order, and may name CPUs that the file doesn't have" {
  topology = parse(whole_file + "\nvector a rate 1 home 0 cpu 0 only 8,2-5,4-4,90-9000 # a comment")
  allowed = List.filled_by(92, id => id).filter(id => topology.vectors["a"].allows(id))
  expect allowed == [2, 3, 4, 5, 8, 90, 91]
}

test "a malformed list is refused" {
  list = each("2,", ",2", "2,,3", "2-", "-2", "1-2-3", "two", "+2", "2#")
  expect error_for("vector a rate 1 home 0 cpu 0 only {list}")
    == "line 3: expected a list of CPUs such as `2-5,8`, but found `{list}`"
}

test "a backwards range, a number that's too large and a misplaced word are refused" {
  vector = "vector a rate 1 home 0 cpu 0"
  expect error_for("{vector} only 1,3-2") == "line 3: the range `3-2` is backwards"
  expect error_for("{vector} only 0-9223372036854775808").contains("from 0 to 9223372036854775807")
  expect error_for(
    "{vector} {each("only", "only 2 3", "only 2 only 3", "only 2 fixed", "fixed fixed")}"
  ) == "line 3: expected one limit at the end of the line, which is `fixed` or `only LIST`"
  expect error_for("{vector} 2") == "line 3: expected `vector NAME rate RATE home NODE cpu CPU`"
}

test "a line that contradicts the others is named" {
  expect error_for("node 0 distances 10") == "line 3: node 0 is listed twice"
  expect error_for("node 1 distances 20 10")
    == "line 1: node 0 needs 2 distances, one for each node"
  expect error_for("cpu 0 node 0 capacity 5") == "line 3: CPU 0 is listed twice"
  expect error_for("cpu 1 node 1 capacity 5") == "line 3: there's no node 1"
  expect error_for("vector a rate 1 home 0 cpu none fixed")
    == "line 3: vector a is fixed, but has no CPU"
  expect error_for("housekeeping 0 1") == "line 3: there's no CPU 1"
  expect error_for("vector a rate 1 home 0 cpu 1") == "line 3: there's no CPU 1"
  expect error_for("vector a rate 1 home 0 cpu 0\nvector a rate 1 home 0 cpu 0")
    == "line 4: vector a is listed twice"
}

test "an empty file is refused, since whatever wrote it has probably failed" {
  expect parse(each("", "# nothing\n")) fails FileError.no_nodes
}

test "a damaged file is read or refused, and never panics" (position: u16, new_byte: u8?) {
  var bytes = concat([whole_file, each("", "\nvector a rate 1 home 0 cpu 0 only 0-12,3")])
  index = Int(position) % bytes.size
  if new_byte is some(byte) { bytes[index] = byte } else { bytes.truncate(index) }
  _ = parse(bytes.utf8_lossy()) catch _ { return }
}

// A drawn file's lines, of which some have a comment, and some are blank or just a comment.
fn commented_lines(seed: u64) -> List<Text> {
  var rng = random.new(seed), lines = List<Text>()
  for line in file_for(random_world(seed, 4, 4, has_limits: true), seed).lines() {
    if rng.below(3) == 0 { lines.push(["", " \t", "# a note"][rng.below(3)]) }
    lines.push(if rng.below(3) == 0 { "{line} # a note" } else { line })
  }

  lines
}

test "no line is hidden by a line end that has lost its line feed" (seed: u64) {
  lines = commented_lines(seed)
  for at in 1..lines.size {
    damaged = lines[..at].join("\r\n") + "\r" + lines[at..].join("\r\n")
    if lines[at].is_blank() {
      expect parse(damaged) == parse(lines.join("\n"))
    } else {
      expect parse(damaged) fails FileError.bad_line(number, _) and number == at
    }
  }
}

test "no line is accepted once it has lost its numbers" (seed: u64) {
  lines = commented_lines(seed)
  for at, line in lines {
    var damaged = copy lines
    damaged[at] = line.words().filter(word => word.to_u64() is none).join(" ")
    if line.is_blank() or damaged[at] == line { continue }
    expect parse(damaged.join("\n")) fails FileError.bad_line(number, _) and number == at + 1
  }
}
