// Runs the real main on a simulated machine, for the tests in command_tests/. Those have a file
// for each subject, and one for the comparisons with the model.
import server/scenarios { CommandResult, run_command }

pub fn with_files(rules: Str, stays: Str, scene: fn()) {
  scenarios.run(main, autostart: false, files: [("rules", rules), ("stays", stays)], scene)
}

pub const no_options = ""

// Expects a run that succeeds with no warning. `output` leaves out the last newline.
pub fn expect_output(rules: Str, stays: Str, options: Str, output: Str) {
  with_files(rules, stays, () => {
    expect run_command("rules stays {options}") == CommandResult { stdout: "{output}\n" }
  })
}

// Expects a run that finds a mistake in a file. `message` leaves out the last newline.
pub fn expect_refusal(rules: Str, stays: Str, message: Str) {
  with_files(rules, stays, () => {
    expect run_command("rules stays") == CommandResult { exit_code: 1, stderr: "{message}\n" }
  })
}

// Returns each mistake's or warning's file and line, without its message, as in
// "rules, line 4: room 303 are suite".
pub fn reported_lines(stderr: Str) -> List<Text> {
  stderr.lines().chunks(2).map(report => {
    quoted = report.get(1)?.strip_prefix("    ") else panic("a report quotes its line")
    "{report[0].cut(':').0}: {quoted}"
  })
}

pub fn unpadded_lines(text: Str) -> List<Text> {
  text.lines().map(line => line.words().list().join(" "))
}
