// Splits a site into groups of pages that can each be compared fairly, and gives each defect to
// one.
import ./audit { Audit, Finding }

// The pages that exactly these compared auditors checked.
pub data Group { auditors: Set<Text>, pages: Set<Text> }

pub type Grouping {
  pub readonly groups: List<Group>,
  positions: Map<Text, Size>,  // Where each page's group is in that list.
}

// Groups with more auditors come first, and ties go by the order of the compared auditors.
pub fn Grouping.new(audit: Audit, compared: Set<Text>) -> Grouping {
  var by_checkers = Map<List<Text>, Set<Text>>()
  for page, auditors in checkers(audit, compared) {
    by_checkers.get_or_insert(auditors, Set()).add(page)
  }

  groups = by_checkers
    .map((auditors, pages) => Group { auditors: Set.of(auditors), pages })
    .sorted_by(group => (-group.auditors.size, ranks(group.auditors, compared)))
  Grouping { positions: page_positions(groups), groups }
}

// For each page, the compared auditors who checked it. This goes through each auditor's pages,
// since asking every auditor about every page is slow when there are many of both.
fn checkers(audit: Audit, compared: Set<Text>) -> Map<Text, List<Text>> {
  var by_page = Map.of(audit.pages().keys(), page => (page, List<Text>()))
  for auditor in compared {
    pages = audit.checked.get(auditor) else continue
    for page in pages { by_page[page].push(auditor) }
  }

  by_page
}

fn ranks(auditors: Set<Text>, compared: Set<Text>) -> List<Int> {
  auditors.map(auditor => compared.position(auditor) else panic("a group's auditors are compared"))
}

fn page_positions(groups: [Group]) -> Map<Text, Size> {
  var positions = Map<Text, Size>()
  for at, group in groups {
    for page in group.pages { positions[page] = at }
  }

  positions
}

// The reports that count, which are each defect's in the first group where anyone reported it.
// Call this after duplicates are merged.
pub fn Grouping.counted(self, findings: [Finding]) -> List<Finding> {
  var first_group = Map<Text, Size>()
  for finding in findings {
    at = @positions[finding.page]
    first_group[finding.defect] = min(at, first_group.get(finding.defect) else at)
  }

  findings.filter(finding => @positions[finding.page] == first_group[finding.defect])
}

// The findings on each group's pages.
pub fn Grouping.split(self, findings: [Finding]) -> List<List<Finding>> {
  var by_group = List.filled(@groups.size, List<Finding>())
  for finding in findings { by_group[@positions[finding.page]].push(finding) }
  by_group
}
