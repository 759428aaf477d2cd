// Reads a topology file. README.md describes the format.
pub module

import ./cpu_list { CpuList, CpuRange }
import ./topology { Cpu, CpuId, Distance, Limit, NodeId, Topology, TopologyError, Vector }

pub type FileError = no_nodes | bad_line(line_number: Int, LineError)

pub type LineError =
  | stray_carriage_return
  | unknown_keyword(Text)
  | wrong_form(Keyword)
  | bad_number(word: Text, largest: Int)
  | bad_limit
  | bad_list(Text)
  | backwards_range(Text)
  | repeated_node(NodeId)
  | inconsistent(TopologyError)

pub table Keyword | form: Str {
  node            | "node NODE distances DISTANCE..."
  cpu             | "cpu CPU node NODE capacity RATE"
  housekeeping    | "housekeeping CPU..."
  vector          | "vector NAME rate RATE home NODE cpu CPU"
}

FileError is Shown {
  fn text(self) -> Text {
    match self {
      :no_nodes => "the topology has no nodes"
      :bad_line(line_number, error) => "line {line_number}: {error}"
    }
  }
}

LineError is Shown {
  fn text(self) -> Text {
    match self {
      :stray_carriage_return => "expected the line to end after a carriage return"
      :unknown_keyword(word) => "expected node, cpu, housekeeping or vector, but found `{word}`"
      :wrong_form(keyword) => "expected `{keyword.form}`"
      :bad_number(word, largest) =>
        "expected a whole number from 0 to {largest}, but found `{word}`"
      :bad_limit => "expected one limit at the end of the line, which is `fixed` or `only LIST`"
      :bad_list(word) => "expected a list of CPUs such as `2-5,8`, but found `{word}`"
      :backwards_range(range) => "the range `{range}` is backwards"
      :repeated_node(node) => "node {node} is listed twice"
      :inconsistent(error) => "{error}"
    }
  }
}

// What a file's lines say, each with its line number. A line may refer to a later one, so they're
// all read before any is checked against the others.
type Entries {
  nodes: Map<NodeId, (Int, List<Distance>)> = Map(),
  cpus: List<(Int, CpuId, Cpu)> = [],
  housekeeping: List<(Int, CpuId)> = [],
  vectors: List<(Int, Text, Vector)> = [],
}

pub fn parse(text: Str) -> Topology fails FileError {
  var entries = Entries {}
  for index, line in text.trim_prefix("\u{feff}").lines() {
    entries.read_line(index + 1, words_of(line)) catch error {
      fail FileError.bad_line(index + 1, error)
    }
  }

  if entries.nodes.is_empty() { fail FileError.no_nodes }
  entries.to_topology()
}

// A line's words, up to any comment.
fn words_of(line: Str) -> List<Str> {
  // What follows may look like a line of its own, which a comment would then hide.
  if line.cut('\r').1 is some(rest) and not rest.is_blank() { fail LineError.stray_carriage_return }
  var words = line.words().list()
  if words.find_where(word => word.starts_with("#")) is some(at) { words.truncate(at) }
  words
}

fn Entries.read_line(edit self, line_number: Int, words: [Str]) {
  first = words.first() else return
  keyword = Keyword.from_name(first) else fail LineError.unknown_keyword(first)
  match words {
    ["node", id, "distances", ..] => {
      node = read_number(id)
      if @nodes.has(node) { fail LineError.repeated_node(node) }
      @nodes[node] = (line_number, words[3..].map(read_distance))
    }
    ["cpu", id, "node", node, "capacity", capacity] => {
      @cpus.push(
        (
          line_number,
          read_number(id),
          Cpu { node: read_number(node), capacity: read_number(capacity) },
        )
      )
    }
    ["housekeeping", _, ..] => for id in words[1..] {
      @housekeeping.push((line_number, read_number(id)))
    }
    ["vector", name, "rate", rate, "home", home, "cpu", cpu, ..] => {
      limit = read_limit(words[8..])
      vector = Vector {
        rate: read_number(rate),
        home: read_number(home),
        cpu: if cpu == "none" { none } else { read_number(cpu) },
        limit,
      }

      @vectors.push((line_number, name, vector))
    }
    else => fail LineError.wrong_form(keyword)
  }
}

// Reads the words that follow a vector's CPU.
fn read_limit(words: [Str]) -> Limit? {
  match words {
    [] => none
    ["only", list] => :only(read_list(list))
    ["fixed"] => :fixed
    ["only", ..] | ["fixed", ..] => fail LineError.bad_limit
    else => fail LineError.wrong_form(:vector)
  }
}

fn read_list(word: Str) -> CpuList {
  var ranges = List<CpuRange>()
  for range in word.split(',') {
    (low, after_dash) = range.cut('-')
    high = after_dash else low
    if not is_digits(low) or not is_digits(high) { fail LineError.bad_list(word) }
    (first, last) = (read_number(low), read_number(high))
    if first > last { fail LineError.backwards_range(range) }
    ranges.push(CpuRange { first, last })
  }

  CpuList.new(ranges)
}

fn is_digits(text: Str) -> Bool {
  not text.is_empty() and text.bytes.all(byte => byte.is_digit())
}

type Natural = Int where it >= 0

fn read_number(word: Str) -> Natural {
  number = word.to_u64() else fail LineError.bad_number(word, Int.max_value())
  Natural.of(number) else fail LineError.bad_number(word, Int.max_value())
}

fn read_distance(word: Str) -> Distance {
  number = word.to_u64() else fail LineError.bad_number(word, u32.max_value())
  u32.of(number) else fail LineError.bad_number(word, u32.max_value())
}

fn Entries.to_topology(self) -> Topology {
  rows = Map.of_pairs(@nodes.map((id, (_, distances)) => (id, distances)))
  var topology = Topology.new(rows) catch error {
    :wrong_distance_count(node, _) = error else panic("only a row's length can be wrong")
    fail inconsistent(@nodes[node].0, error)
  }

  for (line_number, id, cpu) in @cpus {
    topology.add_cpu(id, cpu) catch error { fail inconsistent(line_number, error) }
  }

  for (line_number, id) in @housekeeping {
    topology.keep_for_housekeeping(id) catch error { fail inconsistent(line_number, error) }
  }

  for (line_number, name, vector) in @vectors {
    topology.add_vector(name, vector) catch error { fail inconsistent(line_number, error) }
  }

  topology
}

fn inconsistent(line_number: Int, error: TopologyError) -> FileError {
  :bad_line(line_number, :inconsistent(error))
}
