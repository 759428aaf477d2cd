// irqplan [--effort N] [--min-rate N] [FILE]
//
// Reads a topology, and prints a plan for it. It changes nothing on the machine.

must be proved

import cli
import io
import irqplan { Effort, default_effort, make_plan }
import system
import irqplan/report { report }
import irqplan/topology { Rate, Topology }
import irqplan/topology_file

const some_unplaced: u8 = 1
const bad_input: u8 = 2
const output_lost: u8 = 3

// Plans which CPU each interrupt vector should be pinned to. Reads the topology from FILE, or from
// standard input. Exits with 1 if a vector couldn't be placed.
data Options {
  file: cli.FileOrDash?,
  effort: Effort = default_effort,  // search for about N million steps
  min_rate: Rate = 0,               // leave vectors with a rate below N where they are
}

Options is cli.Cli { file as "FILE" }

type NotUtf8 {}

NotUtf8 is Shown {
  fn text(self) -> Text { "the topology isn't UTF-8 text" }
}

fn read_topology(path: Path?) -> Topology {
  bytes = io.reader_or_stdin(path).read_all()
  topology_file.parse(bytes.utf8() else fail NotUtf8 {})
}

fn report_error(exit_code: u8, message: Str) -> u8 {
  io.report(exit_code, "irqplan: {system.unquoted_line(message)}")
}

fn main() -> u8 {
  options = cli.read<Options>("irqplan") catch e { return cli.report(e) }
  topology = read_topology(options.file?.path()) catch e { return report_error(bad_input, "{e}") }
  plan = make_plan(topology, options.effort, options.min_rate)
  io.with_stdout(add => add(report(topology, plan))) catch e {
    return report_error(output_lost, "the output is incomplete: {e}")
  }

  if plan.unplaced.is_empty() { 0 } else { some_unplaced }
}
