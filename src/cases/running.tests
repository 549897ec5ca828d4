// Runs the real main on a simulated machine, which has the files "rules" and "history".
import server/scenarios { CommandResult, run_command, write_file }
import /src/main

pub const small_rules = `{"required_kinds":["proof"],"reports_to_accept":1,"invitation_days":14,"report_days":60,"revision_days":90,"reminder_days":10,"reminders_to_escalate":2}`

pub fn with_files(rules: Str, history: Str, scene: fn()) {
  scenarios.run(main.main, autostart: false, files: [("rules", rules), ("history", history)], scene)
}

pub fn with_history(history: [Text], scene: fn()) {
  with_files(small_rules, history.join("\n") + "\n", scene)
}

// Replaces the history in the middle of a scene.
pub fn write_history(history: [Text]) { write_file("history", history.join("\n")) }

// The command succeeds, and prints just this.
pub fn expect_output(history: [Text], command: Str, expected: Str) {
  with_history(history, () => {
    expect run_command(command) == CommandResult { stdout: expected }
  })
}

// The editor is told the line and the reason, and the authors neither.
pub fn expect_mistake(history: [Text], line_number: Int, reason: Str, options: Str = "") {
  with_history(history, () => {
    expect run_command("editor rules history {options}") == mistake_on(line_number, reason)
    expect run_command("author rules history P") == unexplained_mistake()
  })
}

pub fn mistake_on(line_number: Int, reason: Str) -> CommandResult {
  CommandResult { exit_code: 1, stderr: "standing: history: line {line_number}: {reason}\n" }
}

pub fn unexplained_mistake() -> CommandResult {
  CommandResult {
    exit_code: 1,
    stderr: "standing: the history has a mistake, which the editor can see\n",
  }
}
