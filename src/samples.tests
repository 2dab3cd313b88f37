// Designs for the other tests to build on.
import ./design { Design }
import ./reader

// Three cabinets with no cables. Each size is 1 ohm for 100 m, and none can be ordered.
pub const empty_line = """
  spares 0%
  kind signal
  kind points
  kind lamp
  kind track twisted
  kind power alone
  share signal points
  share signal lamp
  size old4 4 cores 10 ohm/km obsolete
  size old3P 3 pairs 10 ohm/km obsolete
  cabinet A 40 terminals
  cabinet B 40 terminals
  cabinet C 40 terminals
  """

pub const cable_ab = "cable AB old4 100 m A:1-4 B:1-4"
pub const cable_bc = "cable BC old3P 200 m B:5-10 C:1-6"

pub fn line_text(statements: [Str], spares: Str = "0%") -> Text {
  empty_line.replace("0%", spares) + "\n" + statements.join("\n")
}

pub fn line_with(statements: [Str], spares: Str = "0%") -> Design {
  reader.read_design(line_text(statements, spares))
}
