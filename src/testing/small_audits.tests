// Small random audits in which nearly every page is shared. They reach the report without --site
// as CSV text.
import random
import ../input
import ../report

// Auditors, pages and defects are just numbers. Defect d is in category d % 3.
pub data SmallAudit {
  auditor_count: Int,
  compared_count: Int,              // The first this many auditors are compared.
  checked: List<(Int, Int)>,        // Auditor and page.
  findings: List<(Int, Int, Int)>,  // Auditor, page and defect.
  duplicates: List<(Int, Int)>,
}

pub fn SmallAudit.is_shared(self, page: Int) -> Bool {
  @checked.count(((auditor, seen)) => seen == page and auditor < @compared_count) == @compared_count
}

pub const page_count = 4
pub const defect_count = 24

pub fn random_small_audit(edit rng: random.Rng) -> SmallAudit {
  auditor_count = 2 + rng.below(3)
  compared_count = 2 + rng.below(auditor_count - 1)
  var small = SmallAudit {
    auditor_count,
    compared_count,
    checked: [],
    findings: [],
    duplicates: [],
  }

  for auditor in 0..auditor_count {
    skipped = rng.below(2 * page_count)
    for page in 0..page_count {
      if page != skipped { small.checked.push((auditor, page)) }
    }
  }

  for _ in 0..=rng.below(60) {
    small.findings.push((rng.below(auditor_count), rng.below(page_count), rng.below(defect_count)))
  }

  ids = small.findings.map(finding => finding.2)
  for _ in 0..rng.below(6) {
    small.duplicates.push((ids[rng.below(ids.size)], ids[rng.below(ids.size)]))
  }

  small
}

pub fn report_on(small: SmallAudit) -> Text {
  checked = small.checked.map(((auditor, page)) => "{auditor},{page}\n")
  findings = small.findings.map(((auditor, page, id)) => "{auditor},{page},{id},kind{id % 3}\n")
  pairs = small.duplicates.map(((id, same_as)) => "{id},{same_as}\n")
  audit = input.read_audit(
    "auditor,page\n" + checked.join(""),
    "auditor,page,defect,category\n" + findings.join(""),
    "defect,same_as\n" + pairs.join(""),
  )

  report.write(audit, Set.of(List.filled_by(small.compared_count, auditor => "{auditor}")), 1)
}
