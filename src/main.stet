// The command: reads a design, and prints its plan.
import cli
import io
import system
import ./audit
import ./design { Design }
import ./fields
import ./reader
import ./schedules

const bad_design: u8 = 2
const output_lost: u8 = 3

// Routes signaling circuits through the cores of trackside cables.
data Options {
  file: cli.FileOrDash,  // the design, or - for standard input
}

Options is cli.Cli { file as "DESIGN" }

fn load(file: cli.FileOrDash) -> Design {
  contents = io.reader_or_stdin(file.path()).read_all()
  text = contents.utf8() else fail fields.mistake("the design isn't UTF-8 text")
  found = reader.read_design(text)
  audit.check_wiring(found)
  found
}

fn complain(exit_code: u8, message: Str) -> u8 {
  io.report(exit_code, "coreplan: {system.unquoted_line(message)}")
}

fn main() -> u8 {
  options = cli.read<Options>("coreplan") catch e { return cli.report(e) }
  existing = load(options.file) catch e {
    return complain(bad_design, match e {
      io.Error(reason) => "{reason}"
      fields.Mistake(mistake) => mistake.message
      audit.Fault(fault) => "the existing wiring breaks a rule: {fault.message}"
    })
  }

  io.write_stdout(schedules.schedules(existing).join("\n")) catch e {
    return complain(output_lost, "the output is incomplete: {e}")
  }

  0
}
