// What the command reads and prints for a world. It's written from README.md, and calls nothing of
// the planner's.
import random
import ./world { World }

// The lines come in any order, except that the vectors keep theirs.
pub fn file_for(world: World, seed: u64) -> Text {
  var lines = List<Text>()
  for at, row in world.distances {
    lines.push(
      "node {world.node_numbers[at]} distances {row.map(distance => "{distance}").join(" ")}"
    )
  }

  for at, cpu in world.cpus {
    number = world.cpu_numbers[at]
    lines.push("cpu {number} node {world.node_numbers[cpu.node]} capacity {cpu.capacity}")
    if cpu.is_housekeeping { lines.push("housekeeping {number}") }
  }

  var rng = random.new(seed), position = 0
  rng.shuffle(edit lines)
  for at, vector in world.vectors {
    position += rng.below(min(3, lines.size - position + 1))
    home = world.node_numbers[vector.home]
    cpu = cpu_word(world, vector.cpu)
    lines.insert(
      position,
      "vector {world.name(at)} rate {vector.rate} home {home} cpu {cpu}{limit_words(world, at)}",
    )
    position += 1
  }

  lines.join("\n")
}

fn limit_words(world: World, at: Int) -> Text {
  if world.fixed.has(at) { return " fixed" }
  ranges = world.lists.get(at) else return ""
  " only "
    + ranges
      .map(((first, last)) => if first == last { "{first}" } else { "{first}-{last}" })
      .join(",")
}

// The lines of a printed plan, with one space between columns.
pub fn plain_lines(stdout: Str) -> List<Text> {
  stdout.lines().map(line => line.words().list().join(" "))
}

// Where each vector ends up for an operator who follows a printed plan.
pub fn follow(world: World, lines: [Text]) -> List<Int?> {
  var assignment: List<Int?> = world.vectors.map(vector => vector.cpu), is_unplaced = false
  for line in lines {
    if line.starts_with("Unplaced") { is_unplaced = true }
    words = line.words().list()
    for at, edit cpu in assignment {
      if words.first() != world.name(at) { continue }
      cpu = if is_unplaced { none } else { world.cpu_at(words[4].to_int() else panic("no CPU")) }
    }
  }

  assignment
}

// All that should be printed for an assignment, but the last line, which says whether it's the
// best.
pub fn lines_for(world: World, assignment: [Int?]) -> List<Text> {
  var changes = List<Text>(), unplaced = List<Text>(), gain = 0
  for at, vector in world.vectors {
    start = "{world.name(at)} {vector.rate} {world.node_numbers[vector.home]} {cpu_word(world, vector.cpu)}"
    row = world.distances[vector.home]
    if assignment[at] is some(to) {
      if vector.cpu == to { continue }
      was = if vector.cpu is some(from) { "{row[world.cpus[from].node]} -> " } else { "" }
      changes.push("{start} {world.cpu_numbers[to]} {was}{row[world.cpus[to].node]}")
      if vector.cpu is some(from) { gain += vector.rate * row[world.cpus[from].node] }
      gain -= vector.rate * row[world.cpus[to].node]
    } else {
      unplaced.push("{start} {reason(world, assignment, at)}")
    }
  }

  var lines: List<Text> = ["No changes"]
  if not changes.is_empty() {
    lines = ["Changes", "vector rate home from cpu to cpu distance"]
    lines.extend(changes)
  }

  current: List<Int?> = world.vectors.map(vector => vector.cpu)
  left_firing: List<Int?> =
    List.filled_by(current.size, at => if assignment[at] is none { current[at] } else { none })
  lines.extend(["", "Load per CPU", "cpu node capacity before after"])
  for at, cpu in world.cpus {
    before = world.load(current, at)
    left = world.load(left_firing, at)
    note = if left > 0 and cpu.is_housekeeping {
      " housekeeping, plus {left} unplaced"
    } else if left > 0 and world.load(assignment, at) + left > cpu.capacity {
      " still overloaded, plus {left} unplaced"
    } else if left > 0 and before > cpu.capacity {
      " was overloaded, plus {left} unplaced"
    } else if left > 0 {
      " plus {left} unplaced"
    } else if cpu.is_housekeeping {
      " housekeeping"
    } else if before > cpu.capacity {
      " was overloaded"
    } else {
      ""
    }

    lines.push(
      "{world.cpu_numbers[at]} {world.node_numbers[cpu.node]} {cpu.capacity} {before} {world.load(assignment, at)}{note}"
    )
  }

  if not unplaced.is_empty() {
    lines.extend([
      "",
      "Unplaced, and not counted in the loads after",
      "vector rate home now on cpu reason",
    ])
    lines.extend(unplaced)
  }

  // The totals differ by just what the listed changes gain, since an unplaced vector isn't moved.
  after = world.rank(assignment).2
  vectors = world.vectors.size.with_noun("vector", "vectors")
  lines.extend([
    "",
    "{vectors}: {changes.size} moved, {unplaced.size} unplaced",
    "Rate times distance: {after + gain} before, {after} after",
  ])
  lines
}

fn reason(world: World, assignment: [Int?], unplaced: Int) -> Text {
  rate = world.vectors[unplaced].rate
  var largest = -1, most_room = -1
  for at, cpu in world.cpus {
    if not world.may_use(unplaced, at) { continue }
    largest = max(largest, cpu.capacity)
    room = if world.has_unplaced_on(assignment, at) {
      0
    } else {
      cpu.capacity - world.load(assignment, at)
    }

    most_room = max(most_room, room)
  }

  if world.fixed.has(unplaced) {
    if largest < 0 { return "fixed on a housekeeping CPU" }
    return "fixed on a CPU that its fixed vectors overload"
  }

  if world.lists.has(unplaced) {
    if largest < 0 { return "no usable CPU is in its list" }
    if rate > largest {
      return "too busy for any usable CPU in its list (the largest capacity is {largest})"
    }

    return "no usable CPU in its list has enough room left (the most is {most_room})"
  }

  if largest < 0 { return "there's no CPU outside housekeeping" }
  if rate > largest {
    return "too busy for any usable CPU (the largest capacity is {largest})"
  }

  "no usable CPU has enough room left (the most is {most_room})"
}

fn cpu_word(world: World, cpu: Int?) -> Text {
  if cpu is some(at) { "{world.cpu_numbers[at]}" } else { "none" }
}
