// These tests run the real main, and the real C module, on a simulated machine. So do those in
// cases/, which has a file for each subject, and uses the helpers here.
import server/scenarios { CommandResult, run_command, start_command }
import ./helpers { Section, rows_of }

pub fn with_tool(scene: fn()) {
  scenarios.run(main, autostart: false, files: [("log", "leaves 1\nshot a\n")], scene)
}

// The logs in these tests have "; " between their lines.
pub fn run_log(log: Str) -> CommandResult { run_command("", input: log.replace("; ", "\n")) }

// Runs a log, and returns `rows_of` one section of its report with "; " between them.
pub fn rows(log: Str, section: Section) -> Text {
  outcome = run_log(log)
  expect outcome.exit_code == 0 and outcome.stderr == ""
  found = rows_of(outcome.stdout, section)
  if found.is_empty() { "none" } else { found.join("; ") }
}

pub fn expect_refusal(log: Str, message: Str) {
  expect run_log(log) == CommandResult { exit_code: 1, stderr: "leaves: {message}\n" }
}

// The refusal of a `foldout` or a `slip` that follows a pickup.
pub const after_pickup =
  "after a pickup, log this image as a `pickup` of its own or, if it belongs to "
    + "the pass, above the pickup"

test "the log may be a file, which has to exist" with scenarios {
  with_tool(() => {
    expect run_command("log") == run_log("leaves 1; shot a")
    expect run_command("x")
      == CommandResult { exit_code: 2, stderr: "leaves: \"x\": no such file or folder\n" }
  })
}

test "a reader that goes away ends the tool with 141" with scenarios {
  with_tool(() => {
    process = start_command("log")
    process.close_output()
    expect process.wait_for_exit(1m) == 141
  })
}
