// Why the groups' defects add up to those of the audit as it was handed in.
part of site

spec fn are_comparisons(comparisons: [Comparison], groups: [Group], counted: [Finding]) -> Bool {
  comparisons.size == groups.size and every at, comparison in comparisons {
    identical(comparison.group, groups[at]) and every id: Text {
      comparison.defects.has(id) == is_reported_in(groups[at], counted, id)
    }
  }
}

// What `Comparison.new` claims of an estimate: it compares just the group's auditors, and gives no
// advice to stop on a mere minimum or while many remain.
spec fn keeps_group_rules(comparison: Comparison, worth: Int) -> Bool {
  own = comparison.estimate else return true
  estimate = own.figures.estimate
  own.overlap.alone.size == comparison.group.auditors.size
    and (own.figures.verdict is not :not_worthwhile
      or (not estimate.is_minimum() and few_remain(estimate.found, estimate.remaining, worth)))
}

proof fn auditors_checked_their_pages(groups: [Group], audit: Audit, compared: Set<Text>) {
  require are_groups(groups, audit, compared)

  claim every group in groups {
    every page in group.pages {
      every auditor in group.auditors { audit.has_checked(auditor, page) }
    }
  }
}

proof fn groups_hold_every_finding(
  groups: [Group],
  submitted: Audit,
  merged: Audit,
  compared: Set<Text>,
) {
  require analysis.is_merged(submitted, merged), are_groups(groups, submitted, compared)

  claim every finding in merged.findings {
    any group in groups { group.pages.has(finding.page) }
  }
}

proof fn shared_group_loses_nothing(
  groups: [Group],
  audit: Audit,
  compared: Set<Text>,
  findings: [Finding],
  counted: [Finding],
) {
  require are_groups(groups, audit, compared), is_largest_first(groups), are_apart(groups)
  require every finding: Finding { counted.has(finding) == counts(groups, findings, finding) }

  claim every at, group in groups {
    if group.auditors.keys() == compared.keys() {
      keeps_shared_pages(group, audit, compared, findings, counted)
    }
  } by {
    shared_group_is_first(groups, audit, compared, at)
    prove every page: Text {
      is_shared(audit, compared, page)
        == (checked_by(audit, compared.keys(), page) == compared.keys())
    } by {
      shared_means_checked_by_all(audit, compared, page)
    }
  }
}

proof fn shared_means_checked_by_all(audit: Audit, compared: Set<Text>, page: Text) {
  spec checkers = checked_by(audit, compared.keys(), page)
  claim is_shared(audit, compared, page) == (checkers == compared.keys())
  claim is_shared(audit, compared, page) == (checkers.size >= compared.size)
}

proof fn shared_group_is_first(groups: [Group], audit: Audit, compared: Set<Text>, at: Int) {
  require are_groups(groups, audit, compared), is_largest_first(groups), 0 <= at < groups.size

  claim if groups[at].auditors.keys() == compared.keys() { at == 0 }
}

proof fn defects_are_placed(
  comparisons: [Comparison],
  groups: [Group],
  findings: [Finding],
  counted: [Finding],
) {
  require are_apart(groups), are_comparisons(comparisons, groups, counted)
  require every finding: Finding { counted.has(finding) == counts(groups, findings, finding) }

  claim are_placed(comparisons, findings)
}

proof fn placed_defects_add_up(comparisons: [Comparison], submitted: Audit, merged: Audit) {
  require analysis.is_merged(submitted, merged), are_placed(comparisons, merged.findings)
  require every finding in merged.findings {
    any comparison in comparisons { comparison.group.pages.has(finding.page) }
  }

  claim comparisons.sum(comparison => comparison.defects.size) == census.defects(submitted).size

  ids = ids_in(merged.findings)
  parts = comparisons.map(comparison => comparison.defects)
  prove every id in ids {
    any own in parts { own.has(id) }
  } by {
    at = comparisons.find_where(comparison => is_reported_in(comparison.group, merged.findings, id))
      else 0
    prove is_reported_in(comparisons[at].group, merged.findings, id)
    reported_is_placed(comparisons, merged.findings, id, at)
  }

  prove every own in parts {
    every id in own { ids.has(id) }
  }

  prove every i in 0..parts.size {
    every j in 0..i {
      every id in parts[i] { not parts[j].has(id) }
    }
  }

  sizes_add_up(parts, ids)
  analysis.merged_ids_are_counted(submitted, merged, ids)
}

proof fn reported_is_placed(comparisons: [Comparison], findings: [Finding], id: Text, at: Int) {
  require are_placed(comparisons, findings), 0 <= at < comparisons.size
  require is_reported_in(comparisons[at].group, findings, id)

  claim any comparison in comparisons { comparison.defects.has(id) }
  decreases at

  if comparisons[..at].find_where(comparison => is_reported_in(comparison.group, findings, id))
      is some(earlier) {
    reported_is_placed(comparisons, findings, id, earlier)
  }
}

spec fn ids_in(findings: [Finding]) -> [Text] {
  claim result.all_distinct(id => id), result.size <= findings.size
  claim every id: Text {
    result.has(id) == any finding in findings { finding.defect == id }
  }

  latest = findings.last() else return []
  earlier = ids_in(findings[..findings.size - 1])
  if earlier.has(latest.defect) { earlier } else { earlier + [latest.defect] }
}

// The sizes of sets that hold each id once between them add up to the number of ids.
proof fn sizes_add_up(parts: [Set<Text>], ids: [Text]) {
  require ids.all_distinct(id => id)
  require every id in ids {
    any own in parts { own.has(id) }
  }

  require every own in parts {
    every id in own { ids.has(id) }
  }

  require every i in 0..parts.size {
    every j in 0..i {
      every id in parts[i] { not parts[j].has(id) }
    }
  }

  claim parts.sum(own => own.size) == ids.size

  if parts.is_empty() {
    prove ids.is_empty() or ids.has(ids[0])
    return
  }

  last = parts[parts.size - 1].keys()
  in_last = ids.filter(id => last.has(id))
  pigeonhole(last, id => id, in_last)
  pigeonhole(in_last, id => id, last)
  sizes_add_up(parts[..parts.size - 1], ids.filter(id => not last.has(id)))
}
