// The command: reads a design, and prints its plan.
import cli
import io
import system
import ./additions
import ./audit
import ./design { Design }
import ./fields
import ./planner
import ./reader
import ./report

const not_all_routed: u8 = 1
const bad_design: u8 = 2
const output_lost: u8 = 3

// Routes signaling circuits through the cores of trackside cables.
data Options {
  file: cli.FileOrDash,  // the design, or - for standard input
  additions: Bool,       // print only the new cables, wires and taps, as lines to add to the design
}

Options is cli.Cli { file as "DESIGN" }

fn load(file: cli.FileOrDash) -> Design {
  contents = io.reader_or_stdin(file.path()).read_all()
  text = contents.utf8() else fail fields.mistake("the design isn't UTF-8 text")
  reader.read_design(text)
}

fn complain(exit_code: u8, message: Str) -> u8 {
  io.report(exit_code, "coreplan: {system.unquoted_line(message)}")
}

fn main() -> u8 {
  options = cli.read<Options>("coreplan") catch e { return cli.report(e) }
  plan = planner.make_plan(load(options.file)) catch e {
    return complain(bad_design, match e {
      io.Error(reason) => "{reason}"
      fields.Mistake(mistake) => mistake.message
      audit.Fault(fault) => "the existing wiring breaks a rule: {fault.message}"
    })
  }

  output = if options.additions { additions.additions(plan) } else { report.report(plan) }
  io.with_stdout(print => print(output)) catch e {
    return complain(output_lost, "the output is incomplete: {e}")
  }

  var exit_code: u8 = 0
  for line in report.unrouted_lines(plan) {
    exit_code = complain(not_all_routed, "not routed: {line}")
  }

  exit_code
}
