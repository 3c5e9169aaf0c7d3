// What the auditors handed in. Each name has one spelling here, so names are compared with `==`.

// One auditor's report of one defect on one page.
pub data Finding { auditor: Text, page: Text, defect: Text, category: Text? }

// A declaration that two ids name the same defect.
pub data Duplicate { defect: Text, same_as: Text }

pub data Audit {
  checked: Map<Text, Set<Text>>,  // Each auditor's pages, including those where they found nothing.
  findings: List<Finding>,
  duplicates: List<Duplicate> = [],
}

pub fn Audit.has_checked(self, auditor: Str, page: Str) -> Bool {
  claim result == (@checked.has(auditor) and @checked[auditor].has(page))

  @checked.get(auditor) is some(pages) and pages.has(page)
}

// Every page that was checked, or that has a finding.
pub fn Audit.pages(self) -> Set<Text> {
  claim every page: Text { result.has(page) == is_page(self, page) }

  var pages = Set<Text>()
  for _, checked in @checked { pages.add_all(checked) }
  for finding in @findings { pages.add(finding.page) }
  pages
}

pub spec fn is_page(audit: Audit, page: Text) -> Bool {
  (any _, checked in audit.checked { checked.has(page) })
    or any finding in audit.findings { finding.page == page }
}

pub fn Audit.defects(self) -> Set<Text> {
  claim every id: Text {
    result.has(id) == any finding in @findings { finding.defect == id }
  }

  var defects = Set<Text>()
  for finding in @findings { defects.add(finding.defect) }
  defects
}

pub fn Audit.defects_on(self, pages: Set<Text>) -> Set<Text> {
  claim every id: Text {
    result.has(id) == any finding in @findings { finding.defect == id and pages.has(finding.page) }
  }

  var defects = Set<Text>()
  for finding in @findings {
    if pages.has(finding.page) { defects.add(finding.defect) }
  }

  defects
}
