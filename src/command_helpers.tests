// Runs the real main on a simulated machine, for main.tests and the other command_ tests.
import server/scenarios { CommandResult, run_command }
import ./main

// The machine has this in a file named `quiz`.
pub const animals = """
  title: Unit 1
  matching: Animals
  - dog = perro
  - cat = gato
  - cow = vaca
  - hen = gallina
  """

pub fn with_tool(scene: fn()) {
  scenarios.run(main.main, autostart: false, files: [("quiz", animals)], scene)
}

pub fn expect_report(options: Str, text: Str, expected: Str) {
  with_tool(() => {
    expect run_command(options, input: text) == CommandResult { stdout: expected }
  })
}

pub fn expect_mistake(text: Str, message: Str, options: Str = "") {
  with_tool(() => {
    expect run_command(options, input: text)
      == CommandResult { exit_code: 1, stderr: "guessing: {message}\n" }
  })
}
