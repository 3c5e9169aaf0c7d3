// Points out input that's allowed, but is often a mistake that would skew the estimate.
import ./audit { Audit }
import ./categories

// A mistyped page, or one that's missing from the checked file, drops findings from the estimate.
pub fn unlisted_pages(audit: Audit) -> List<Text> {
  strays = audit.findings.filter(finding => not audit.has_checked(finding.auditor, finding.page))
  Set.of(strays.map(finding => (finding.auditor, finding.page))).map(((auditor, page)) => {
    "{auditor} has findings on \"{page}\", but isn't listed as having checked it."
  })
}

// Auditors who each number their findings from 1 would seem to agree. Call this before duplicates
// are merged, since those were matched on purpose.
pub fn reused_ids(audit: Audit) -> List<Text> {
  var reporters = Map<Text, Set<Text>>(), reporters_on_page = Map<(Text, Text), Set<Text>>()
  for finding in audit.findings {
    reporters.get_or_insert(finding.defect, Set()).add(finding.auditor)
    reporters_on_page.get_or_insert((finding.defect, finding.page), Set()).add(finding.auditor)
  }

  var confirmed = Set<Text>()
  for (defect, _), auditors in reporters_on_page {
    if auditors.size >= 2 { confirmed.add(defect) }
  }

  reporters.retain((defect, auditors) => auditors.size >= 2 and not confirmed.has(defect))
  reporters.map((defect, auditors) => {
    "\"{defect}\" counts as one defect, though its finders ({auditors.keys().join(", ")}) each "
      + "saw it on a different page."
  })
}

// This takes in an auditor's second choice, which has no vote.
pub fn disputed_categories(audit: Audit, pages: Set<Text>) -> List<Text> {
  var given = Map<Text, Set<Text>>()
  for finding in audit.findings {
    if pages.has(finding.page) and finding.category is some(category) {
      given.get_or_insert(finding.defect, Set()).add(category)
    }
  }

  given.retain((_, names) => names.size >= 2)
  votes = categories.votes(audit, pages)
  given.map((defect, names) => {
    "\"{defect}\" was given several categories ({names.keys().join(", ")}), and counts under "
      + "{categories.winner(votes[defect])}."
  })
}
