// Words a plan for the operator.
pub module

import unicode
import ./irqplan { Plan, Reason }
import ./src/score { Score }
import ./topology { CpuId, Topology, Vector, load_on }

pub fn report(topology: Topology, plan: Plan) -> Text {
  var sections: List<Text> = [changes(topology, plan), loads(topology, plan)]
  if not plan.unplaced.is_empty() { sections.push(unplaced(topology, plan)) }
  sections.push(summary(topology, plan))
  sections.join("\n")
}

fn changes(topology: Topology, plan: Plan) -> Text {
  if plan.moves.is_empty() { return "No changes\n" }
  var rows: List<List<Text>> = [["vector", "rate", "home", "from cpu", "to cpu", "distance"]]
  for name, to in plan.moves {
    vector = topology.vectors[name]
    old_distance = if vector.cpu is some(from) {
      "{topology.distance(vector.home, from)} -> "
    } else {
      ""
    }

    distance = "{old_distance}{topology.distance(vector.home, to)}"
    rows.push([name, "{vector.rate}", "{vector.home}", cpu_text(vector.cpu), "{to}", distance])
  }

  "Changes\n" + unicode.format_table(rows, [:left, :right, :right, :right, :right, :right])
}

fn loads(topology: Topology, plan: Plan) -> Text {
  var rows: List<List<Text>> = [["cpu", "node", "capacity", "before", "after"]]
  unplaced_vectors = topology.vectors.filter((name, _) => plan.unplaced.has(name))
  for id in topology.cpus.keys().sorted() {
    cpu = topology.cpus[id]
    before = load_on(topology.vectors, id)
    after = load_on(plan.vectors, id)
    var row: List<Text> = ["{id}", "{cpu.node}", "{cpu.capacity}", "{before}", "{after}"]
    unplaced_load = load_on(unplaced_vectors, id)
    var marks = List<Text>()
    if cpu.is_housekeeping {
      marks.push("housekeeping")
    } else if after + unplaced_load > cpu.capacity {
      marks.push("still overloaded")
    } else if before > cpu.capacity {
      marks.push("was overloaded")
    }

    if unplaced_load > 0 { marks.push("plus {unplaced_load} unplaced") }
    if not marks.is_empty() { row.push(marks.join(", ")) }
    rows.push(row)
  }

  "Load per CPU\n" + unicode.format_table(rows, [:right, :right, :right, :right, :right])
}

fn unplaced(topology: Topology, plan: Plan) -> Text {
  var rows: List<List<Text>> = [["vector", "rate", "home", "now on cpu", "reason"]]
  for name, reason in plan.unplaced {
    vector = topology.vectors[name]
    why = explain(reason, has_list: vector.limit is not none)
    rows.push([name, "{vector.rate}", "{vector.home}", cpu_text(vector.cpu), why])
  }

  "Unplaced, and not counted in the loads after\n"
    + unicode.format_table(rows, [:left, :right, :right, :right])
}

fn explain(reason: Reason, has_list: Bool) -> Text {
  usable_cpu = if has_list { "usable CPU in its list" } else { "usable CPU" }
  match reason {
    :no_usable_cpu if has_list => "no usable CPU is in its list"
    :no_usable_cpu => "there's no CPU outside housekeeping"
    :too_large(capacity) => "too busy for any {usable_cpu} (the largest capacity is {capacity})"
    :no_room(room) => "no {usable_cpu} has enough room left (the most is {room})"
    :fixed_on_housekeeping => "fixed on a housekeeping CPU"
    :fixed_overload => "fixed on a CPU that its fixed vectors overload"
  }
}

fn summary(topology: Topology, plan: Plan) -> Text {
  vectors = plan.vectors.size.with_noun("vector", "vectors")
  placed = plan.vectors.keys().filter(name => not plan.unplaced.has(name))
  before = total_cost(topology, topology.vectors, placed)
  after = total_cost(topology, plan.vectors, placed)
  "{vectors}: {plan.moves.size.with_commas()} moved, {plan.unplaced.size.with_commas()} unplaced\n"
    + "Rate times distance: {before} before, {after} after\n"
    + if plan.is_optimal {
      "No plan is better.\n"
    } else {
      "The search was limited, so a better plan may exist.\n"
    }
}

// A vector that's on no CPU adds nothing.
fn total_cost(topology: Topology, vectors: Map<Text, Vector>, names: [Text]) -> i128 {
  var total = i128(0)
  for name in names {
    total += Score.of(topology, vectors[name], vectors[name].cpu).cost
  }

  total
}

fn cpu_text(cpu: CpuId?) -> Text {
  if cpu is some(id) { "{id}" } else { "none" }
}
