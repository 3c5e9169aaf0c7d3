// The command. This is the only module that reads files or prints.
import cli
import io
import system
import ./advice { Threshold }
import ./audit { Audit }
import ./brief
import ./input
import ./names { name_key }
import ./report
import ./site_report

// Estimates how many accessibility barriers nobody has found yet, from the overlap among
// independent auditors' findings. FINDINGS is a CSV file with the columns auditor, page, defect
// and, optionally, category.
data Options {
  findings: cli.File,
  checked: cli.File,      // CSV of who checked which page: auditor, page
  duplicates: cli.File?,  // CSV of ids that name the same defect: defect, same_as
  auditors: List<Text>,   // compare only the auditors named, in place of all of them
  worth: Threshold = 1,   // new defects that make another review worthwhile
  site: Bool,             // report on the whole site, and not just the pages that all checked
  brief: Bool,            // print the answer in one line, in place of the report
}

Options is cli.Cli { findings as "FINDINGS", auditors as "--auditor NAME" }

type Failure { exit_code: u8, message: Text }

const exit_bad_data: u8 = 1
const exit_cannot_start: u8 = 2
const exit_output_lost: u8 = 3

fn read_text(file: cli.File) -> Text {
  io.read_text(file.path()) catch e {
    fail Failure { exit_code: exit_cannot_start, message: "{e}" }
  }
}

fn read_audit(options: Options) -> Audit {
  checked = read_text(options.checked)
  findings = read_text(options.findings)
  duplicates = options.duplicates.map(file => read_text(file))
  input.read_audit(checked, findings, duplicates) catch e {
    message = "{e.source.name} file, line {e.line}: {e.message}"
    fail Failure { exit_code: exit_bad_data, message }
  }
}

fn find_auditor(auditors: [Text], name: Str) -> Text {
  auditors.first_where(auditor => name_key(auditor) == name_key(name))
    else fail Failure { exit_code: exit_cannot_start, message: "there's no auditor \"{name}\"" }
}

fn compared_auditors(audit: Audit, names: [Text]) -> Set<Text> {
  everyone = audit.checked.keys()
  chosen = names.map(name => find_auditor(everyone, name))
  compared = Set.of(if chosen.is_empty() { everyone } else { chosen })
  if compared.size < 2 {
    fail Failure { exit_code: exit_bad_data, message: "a comparison needs at least two auditors" }
  }

  compared
}

fn run(options: Options) {
  audit = read_audit(options)
  compared = compared_auditors(audit, options.auditors)
  text = match (options.brief, options.site) {
    (false, false) => report.write(audit, compared, options.worth)
    (false, true) => site_report.write(audit, compared, options.worth)
    (true, false) => brief.of_shared_pages(audit, compared, options.worth).line()
    (true, true) => brief.of_site(audit, compared, options.worth).line()
  }

  io.write_stdout(text) catch e {
    fail Failure { exit_code: exit_output_lost, message: "the report is incomplete: {e}" }
  }
}

fn main() -> u8 {
  options = cli.read<Options>("undiscovered", reject_repeats: true) catch e { return cli.report(e) }
  run(options) catch failure {
    return io.report(failure.exit_code, "undiscovered: {system.unquoted_line(failure.message)}")
  }

  0
}
