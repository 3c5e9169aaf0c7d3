// Splits a site into groups of pages that can each be compared fairly, and gives each defect to
// one.
import ./audit { Audit, Finding, is_page }
import ./names { sorted_by_name }

// The pages that exactly these compared auditors checked.
pub data Group { auditors: Set<Text>, pages: Set<Text> }

pub type Grouping {
  pub readonly groups: List<Group>,
  positions: Map<Text, Size>,  // Where each page's group is in that list.
}
  claim are_positions(@positions, @groups)

// Groups with more auditors come first. Ties go by their auditors' names, since this order decides
// where a defect counts, and so mustn't depend on how the auditors were listed.
pub fn Grouping.new(audit: Audit, compared: Set<Text>) -> Grouping {
  claim are_groups(result.groups, audit, compared), is_largest_first(result.groups)

  groups = in_order(unordered_groups(audit, compared), compared)
  Grouping { positions: page_positions(groups), groups }
}

// Whether each page is in the one group of just those compared auditors who checked it.
pub spec fn are_groups(groups: [Group], audit: Audit, compared: Set<Text>) -> Bool {
  (every page: Text {
    is_page(audit, page) == any group in groups { group.pages.has(page) }
  })
    and every group in groups {
      not group.pages.is_empty() and every page in group.pages {
        group.auditors.keys() == checked_by(audit, compared.keys(), page)
      }
    }
    and groups.all_distinct(group => group.auditors.keys())
}

pub spec fn checked_by(audit: Audit, auditors: [Text], page: Text) -> [Text] {
  auditors.filter(auditor => audit.has_checked(auditor, page))
}

// Whether no page is in two groups.
pub spec fn are_apart(groups: [Group]) -> Bool {
  every i in 0..groups.size {
    every j in 0..i {
      every page in groups[i].pages { not groups[j].pages.has(page) }
    }
  }
}

spec fn are_positions(positions: Map<Text, Size>, groups: [Group]) -> Bool {
  (every page, at in positions { at < groups.size and groups[at].pages.has(page) })
    and every at, group in groups {
      every page in group.pages { positions.get(page) == at }
    }
}

pub spec fn is_largest_first(groups: [Group]) -> Bool {
  every i in 0..groups.size {
    every j in 0..i { groups[j].auditors.size >= groups[i].auditors.size }
  }
}

fn unordered_groups(audit: Audit, compared: Set<Text>) -> List<Group> {
  claim are_groups(result, audit, compared)

  by_checkers = pages_by_checkers(checkers(audit, compared))
  prove every auditors, pages in by_checkers { auditors.all_distinct(auditor => auditor) } by {
    prove auditors == checked_by(audit, compared.keys(), pages.keys()[0])
  }

  by_checkers.map((auditors, pages) => Group(auditors, pages))
}

fn Group.new(auditors: [Text], pages: Set<Text>) -> Group {
  claim identical(result.pages, pages)
  claim if auditors.all_distinct(auditor => auditor) { result.auditors.keys() == auditors }

  Group { auditors: Set.of(auditors), pages }
}

fn in_order(groups: [Group], compared: Set<Text>) -> List<Group> {
  claim is_permutation(result, groups), is_largest_first(result)

  sorted_names = Set.of(sorted_by_name(compared.keys(), auditor => auditor))
  groups.sorted_by(group => (-group.auditors.size, ranks(group.auditors, sorted_names)))
}

// Where these auditors come among the sorted names, lowest first.
fn ranks(auditors: Set<Text>, sorted_names: Set<Text>) -> List<Int> {
  auditors
    .map(auditor => sorted_names.position(auditor) else panic("a group's auditors are compared"))
    .sorted()
}

// For each page, the compared auditors who checked it. This goes through each auditor's pages,
// since asking every auditor about every page is slow when there are many of both.
fn checkers(audit: Audit, compared: Set<Text>) -> Map<Text, List<Text>> {
  claim every page: Text { result.has(page) == is_page(audit, page) }
  claim every page, auditors in result { auditors == checked_by(audit, compared.keys(), page) }

  var by_page = Map.of(audit.pages().keys(), page => (page, List<Text>()))
  auditors = compared.keys()
  for at, auditor in auditors {
    invariant every page: Text { by_page.has(page) == is_page(audit, page) }
    invariant every page, listed in by_page { listed == checked_by(audit, auditors[..at], page) }

    pages = audit.checked.get(auditor) else continue
    for next in pages {
      invariant every page: Text { by_page.has(page) == is_page(audit, page) }
      invariant every page, listed in by_page {
        listed == checked_by(audit, auditors[..if _rest.has(page) { at } else { at + 1 }], page)
      }

      by_page[next].push(auditor)
    }
  }

  by_page
}

fn pages_by_checkers(by_page: Map<Text, List<Text>>) -> Map<List<Text>, Set<Text>> {
  claim every page, auditors in by_page { result.has(auditors) and result[auditors].has(page) }
  claim every auditors, pages in result {
    not pages.is_empty() and every page in pages { by_page.get(page) == auditors }
  }

  var by_checkers = Map<List<Text>, Set<Text>>()
  for page, auditors in by_page { by_checkers.get_or_insert(auditors, Set()).add(page) }
  by_checkers
}

fn page_positions(groups: [Group]) -> Map<Text, Size> {
  proved require are_apart(groups)

  claim are_positions(result, groups)

  var positions = Map<Text, Size>()
  for at, group in groups {
    for page in group.pages { positions[page] = at }
  }

  positions
}

// The reports that count, which are each defect's in the first group where anyone reported it.
// Call this after duplicates are merged.
pub fn Grouping.counted(self, findings: [Finding]) -> List<Finding> {
  claim every finding: Finding { result.has(finding) == counts(@groups, findings, finding) }

  first_group = @first_groups(findings)
  findings.filter(finding => @positions[finding.page] == first_group[finding.defect])
}

fn Grouping.first_groups(self, findings: [Finding]) -> Map<Text, Size> {
  claim are_first(result, @positions, findings)

  var first_group = Map<Text, Size>()
  for finding in findings {
    at = @positions[finding.page]
    first_group[finding.defect] = min(at, first_group.get(finding.defect) else at)
  }

  first_group
}

spec fn are_first(
  first_group: Map<Text, Size>,
  positions: Map<Text, Size>,
  findings: [Finding],
) -> Bool {
  (every finding in findings {
    positions.get(finding.page) is some(at)
      and first_group.get(finding.defect) is some(first)
      and first <= at
  })
    and every defect, first in first_group {
      any finding in findings {
        finding.defect == defect and positions.get(finding.page) == first
      }
    }
}

// Whether this is one of the findings, and nobody reported its defect in an earlier group.
pub spec fn counts(groups: [Group], findings: [Finding], finding: Finding) -> Bool {
  findings.has(finding) and every at, group in groups {
    if group.pages.has(finding.page) {
      every earlier in 0..at {
        not is_reported_in(groups[earlier], findings, finding.defect)
      }
    }
  }
}

pub spec fn is_reported_in(group: Group, findings: [Finding], defect: Text) -> Bool {
  any finding in findings { finding.defect == defect and group.pages.has(finding.page) }
}

// The findings on each group's pages.
pub fn Grouping.split(self, findings: [Finding]) -> List<List<Finding>> {
  claim result.size == @groups.size
  claim every at, group in @groups {
    every finding: Finding {
      result[at].has(finding) == (findings.has(finding) and group.pages.has(finding.page))
    }
  }

  var by_group = List.filled(@groups.size, List<Finding>())
  for finding in findings { by_group[@positions[finding.page]].push(finding) }
  by_group
}
