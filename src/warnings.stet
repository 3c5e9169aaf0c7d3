// Points out input that's allowed, but is often a mistake that would skew the estimate.
import ./audit { Audit }
import ./categories

// A mistyped page, or one that's missing from the checked file, drops findings from the estimate.
pub fn unlisted_pages(audit: Audit) -> List<Text> {
  strays = audit.findings.filter(finding => not audit.has_checked(finding.auditor, finding.page))
  Set.of(strays.map(finding => (finding.auditor, finding.page))).map(((auditor, page)) => {
    "{auditor} has findings on \"{page}\", but isn't listed as having checked it."
  })
}

// Auditors who each number their findings from 1 would seem to agree. Call this before duplicates
// are merged, since those were matched on purpose.
pub fn reused_ids(audit: Audit) -> List<Text> {
  var reporters = Map<Text, Set<Text>>(), reporters_on_page = Map<(Text, Text), Set<Text>>()
  for finding in audit.findings {
    reporters.get_or_insert(finding.defect, Set()).add(finding.auditor)
    reporters_on_page.get_or_insert((finding.defect, finding.page), Set()).add(finding.auditor)
  }

  var confirmed = Set<Text>()
  for (defect, _), auditors in reporters_on_page {
    if auditors.size >= 2 { confirmed.add(defect) }
  }

  reporters.retain((defect, auditors) => auditors.size >= 2 and not confirmed.has(defect))
  reporters.map((defect, auditors) => {
    "\"{defect}\" counts as one defect, though its finders ({auditors.keys().join(", ")}) each "
      + "saw it on a different page."
  })
}

pub fn disputed_categories(audit: Audit, pages: Set<Text>) -> List<Text> {
  disputes = categories.votes(audit, pages).filter((_, voters) => voters.size >= 2)
  disputes.map((defect, voters) => {
    "\"{defect}\" was given several categories ({voters.keys().join(", ")}), and counts under "
      + "{categories.winner(voters)}."
  })
}
