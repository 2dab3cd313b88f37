// The command line, the streams and the exit codes. Whole designs are tried in cases/, by subject.
import server/scenarios { CommandResult, run_command, start_command, write_file }
import ./cases/tool { refusal, with_tool }
import ./samples { cable_ab, line_text }

test "a design comes from a file or from standard input" with scenarios {
  with_tool(() => {
    write_file("design", line_text([cable_ab]))
    printed = run_command("design").stdout
    expect printed.count("CABINET") == 3
    expect run_command("-", input: line_text([cable_ab])) == CommandResult { stdout: printed }
  })
}

test "a design may have comments, blank lines and Windows line ends" with scenarios {
  text = """
    # Track circuits
    spares 20%
    kind track twisted
    size 5P 5 pairs 27.5 ohm/km

    cabinet A 20 terminals
    cabinet B 20 terminals
    cable T1 5P 200 m A:1-10 B:1-10
    faulty T1 2  # failed its test
    circuit X track A B 3 wires 11 ohm
    circuit Y track B A 2 wires 11 ohm

    """
  stdout = """

    wire X 1 T1:3
    wire X 2 T1:4
    wire X 3 T1:5
    wire Y 1 T1:7
    wire Y 2 T1:8

    """
  with_tool(() => {
    input = text.replace("\n", "\r\n")
    expect run_command("--additions -", input: input) == CommandResult { stdout }
  })
}

test "a design that can't be used prints no plan" with scenarios {
  with_tool(() => {
    expect run_command("x") == refusal("\"x\": no such file or folder")
    expect run_command("-", input: [0xff]) == refusal("the design isn't UTF-8 text")
    expect run_command("-", input: "\nspares 20")
      == refusal("line 2: expected 0% to 100%, but found 20")
    expect run_command("-", input: line_text([cable_ab, "reserved A 1"])) == refusal(
      "the existing wiring breaks a rule: terminal A:1 is reserved, but holds a core of AB"
    )
  })
}

test "a circuit that can't be routed doesn't hold up the others" with scenarios {
  with_tool(() => {
    input = line_text([
      cable_ab,
      "circuit S signal A C 1 wire 9 ohm",
      "circuit T signal A B 1 wire 9 ohm",
    ])
    outcome = run_command("-", input: input)
    expect outcome.exit_code == 1
    expect outcome.stderr == "coreplan: not routed: S: no cables or stretches join A and C\n"
    expect outcome.stdout.starts_with("NOT ROUTED\nS: no cables or stretches join A and C\n\n")
    expect outcome.stdout.contains("A (AB) B")
  })
}

test "once its additions are in the design, a circuit stays where it is" with scenarios {
  with_tool(() => {
    first = line_text([
      cable_ab,
      "size 3C 3 cores 10 ohm/km",
      "stretch B C 50 m",
      "circuit S signal A C 1 wire 9 ohm",
    ])
    added = "\ncable N1 3C 50 m B:5-7 C:1-3\nwire S 1 AB:1 N1:1\n"
    expect run_command("--additions -", input: first) == CommandResult { stdout: added }
    expect run_command("--additions -", input: first + added) == CommandResult {}

    second = first.replace("circuit S", "circuit R signal A C 1 wire 9 ohm\ncircuit S") + added
    expect run_command("--additions -", input: second)
      == CommandResult { stdout: "\nwire R 1 AB:2 N1:2\n" }
  })
}

test "a reader that goes away ends the tool quietly" with scenarios {
  with_tool(() => {
    write_file("design", line_text([]))
    process = start_command("design")
    process.close_output()
    expect process.wait_for_exit(1m) == 141
  })
}
