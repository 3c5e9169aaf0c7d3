// For reading what the program printed.
import ../advice { Threshold }
import ../site_report
import ./audits { audit_with }

// The text with single spaces between its words, however it was spaced or wrapped.
pub fn prose(printed: Str) -> Text { printed.words().list().join(" ") }

// The --site report on all of the auditors, as prose. The audit is given as for `audit_with`.
pub fn site_prose(checked: [Str], findings: Str, worth: Threshold = 1) -> Text {
  audit = audit_with(checked, findings)
  prose(site_report.write(audit, Set.of(audit.checked.keys()), worth))
}

pub const thin = "The overlap is thin, so these figures are rough and probably too low."
pub const stop = "Another review is not worthwhile, unless it uses a different method."
