// Runs the real command on a simulated machine. A test that uses this says `with scenarios`.
import server/scenarios { CommandResult, run_command, write_file }
import ../main
import ./audits { ten_missed, two_auditors }
import ./printed { prose }

pub const with_category = "auditor,page,defect,category"

pub fn with_tool(scene: fn()) { scenarios.run(main.main, autostart: false, scene) }

// Runs the command on these rows, below the usual headers.
pub fn run_on(
  checked: Str,
  findings: Str,
  options: Str = "",
  columns: Str = "auditor,page,defect",
) -> CommandResult {
  write_file("checked.csv", "auditor,page\n{checked}")
  write_file("findings.csv", "{columns}\n{findings}")
  run_command("findings.csv --checked checked.csv {options}")
}

pub fn run_brief(checked: Str, findings: Str, options: Str = "") -> CommandResult {
  run_on(checked, findings, "--brief {options}", with_category)
}

// Whether the command succeeded and printed this, however it was spaced or wrapped.
pub fn says(outcome: CommandResult, phrase: Str) -> Bool {
  outcome.exit_code == 0 and prose(outcome.stdout).contains(phrase)
}

pub fn refusal(exit_code: u8, message: Str) -> CommandResult {
  CommandResult { exit_code, stderr: "undiscovered: {message}\n" }
}

pub fn one_line(line: Str) -> CommandResult { CommandResult { exit_code: 0, stdout: "{line}\n" } }

// Compares the two auditors of `ten_missed`, after Cy has found this many of the defects that they
// missed.
pub fn run_with_outsider(new_defects: Size, options: Str = "") -> CommandResult {
  outside = List.filled_by(new_defects, id => "Cy,/,c{id}\n").join("")
  run_on("{two_auditors}Cy,/\n", ten_missed() + outside, "--auditor Ann --auditor Bob {options}")
}
