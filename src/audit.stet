// What the auditors handed in. Each name has one spelling here, so names are compared with `==`.

// One auditor's report of one defect on one page.
pub data Finding { auditor: Text, page: Text, defect: Text, category: Text? }

// A declaration that two ids name the same defect.
pub data Duplicate { defect: Text, same_as: Text }

pub data Audit {
  checked: Map<Text, Set<Text>>,  // Each auditor's pages, including those where they found nothing.
  findings: List<Finding>,
  duplicates: List<Duplicate> = [],
}

pub fn Audit.has_checked(self, auditor: Str, page: Str) -> Bool {
  claim result == (@checked.has(auditor) and @checked[auditor].has(page))

  @checked.get(auditor) is some(pages) and pages.has(page)
}
