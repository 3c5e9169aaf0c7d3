// Points out input that's allowed, but is often a mistake that would skew the estimate.
import ./analysis { Analysis }
import ./audit { Audit }
import ./categories
import ./names { name_key }
import ./site { Site }

// The warnings for a report without --site.
pub fn on_shared_pages(submitted: Audit, analyzed: Analysis) -> List<Text> {
  all_warnings(submitted, analyzed.merged, analyzed.sample.pages)
}

pub fn on_site(submitted: Audit, site: Site) -> List<Text> {
  all_warnings(submitted, site.counted, submitted.pages())
}

// Only the merged findings on these pages can dispute a category.
fn all_warnings(submitted: Audit, merged: Audit, pages: Set<Text>) -> List<Text> {
  unlisted_pages(submitted)
    + reused_ids(submitted)
    + disputed_categories(merged, pages)
    + shared_numbering(submitted)
}

// A mistyped page, or one that's missing from the checked file, drops findings from the estimate.
pub fn unlisted_pages(audit: Audit) -> List<Text> {
  strays = audit.findings.filter(finding => not audit.has_checked(finding.auditor, finding.page))
  Set.of(strays.map(finding => (finding.auditor, finding.page))).map(((auditor, page)) => {
    "{auditor} has findings on \"{page}\", but isn't listed as having checked it."
  })
}

// Auditors who happen to choose the same id would seem to agree. Call this before duplicates are
// merged, since those were matched on purpose.
pub fn reused_ids(audit: Audit) -> List<Text> {
  var reporters = Map<Text, Set<Text>>(), reporters_on_page = Map<(Text, Text), Set<Text>>()
  for finding in audit.findings {
    reporters.get_or_insert(finding.defect, Set()).add(finding.auditor)
    reporters_on_page.get_or_insert((finding.defect, finding.page), Set()).add(finding.auditor)
  }

  var confirmed = Set<Text>()
  for (defect, _), auditors in reporters_on_page {
    if auditors.size >= 2 { confirmed.add(defect) }
  }

  reporters.retain((defect, auditors) => auditors.size >= 2 and not confirmed.has(defect))
  reporters.map((defect, auditors) => {
    "\"{defect}\" counts as one defect, though its finders ({auditors.keys().join(", ")}) each "
      + "saw it on a different page."
  })
}

// This takes in an auditor's second choice, which has no vote.
pub fn disputed_categories(audit: Audit, pages: Set<Text>) -> List<Text> {
  var given = Map<Text, Set<Text>>()
  for finding in audit.findings {
    if pages.has(finding.page) and finding.category is some(category) {
      given.get_or_insert(finding.defect, Set()).add(category)
    }
  }

  given.retain((_, names) => names.size >= 2)
  votes = categories.votes(audit, pages)
  given.map((defect, names) => {
    "\"{defect}\" was given several categories ({names.keys().join(", ")}), and counts under "
      + "{categories.winner(votes[defect])}."
  })
}

// Auditors who each number their findings from 1 would seem to agree, even on the same page. Call
// this before duplicates are merged, which changes their ids.
pub fn shared_numbering(audit: Audit) -> List<Text> {
  var reported = Map<Text, Set<Text>>()
  for finding in audit.findings {
    reported.get_or_insert(finding.auditor, Set()).add(finding.defect)
  }

  var by_first_id = Map<Text, List<Text>>()
  for auditor, _ in audit.checked {
    ids = reported.get(auditor) else continue
    if numbered_from(ids) is some(id) { by_first_id.get_or_insert(id, []).push(auditor) }
  }

  by_first_id.retain((_, auditors) => auditors.size >= 2)
  by_first_id.map((id, auditors) => {
    "Several auditors ({auditors.join(", ")}) number their findings from \"{id}\". If they "
      + "numbered separately, their overlap is false."
  })
}

const digits = ascii_set("0123456789")

// The id for number 1, if there are at least three ids, and they're one prefix followed by each of
// the numbers from 1 on. Prefixes are compared as names, since each id has its own first spelling.
fn numbered_from(ids: Set<Text>) -> Text? {
  if ids.size < 3 { return none }

  var prefixes = Set<Text>(), numbers = Set<Int>()
  var first: Text? = none
  for id in ids {
    key = name_key(id)
    prefix = key.trim_end_chars(digits)
    number = try key[prefix.size..].parse_digits(10)
    prefixes.add(prefix)
    if prefixes.size > 1 or not 1 <= number <= ids.size or numbers.has(number) { return none }
    numbers.add(number)
    if number == 1 { first = id }
  }

  first
}
