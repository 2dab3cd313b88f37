// Runs the real main on a simulated machine. The other files here use this to try whole designs.
import server/scenarios { CommandResult, run_command, write_file }
import ../main

pub fn with_tool(scene: fn()) { scenarios.run(main.main, autostart: false, scene) }

// Runs the tool on a design that's saved as design.txt.
pub fn run_on(text: Str, options: Str = "") -> CommandResult {
  var outcome: CommandResult? = none
  with_tool(() => {
    write_file("design.txt", text)
    outcome = run_command("{options} design.txt")
  })

  outcome else panic("the command was run")
}

pub fn refusal(message: Str) -> CommandResult {
  CommandResult { exit_code: 2, stderr: "coreplan: {message}\n" }
}
