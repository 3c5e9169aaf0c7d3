// Why the counts that are taken after merging are those of the audit as it was handed in.
part of analysis

// What `duplicates.merge` claims of its result.
pub spec fn is_merged(submitted: Audit, merged: Audit) -> Bool {
  identical(merged.checked, submitted.checked)
    and merged.findings.size == submitted.findings.size
    and every at, finding in submitted.findings {
      merged.findings[at].auditor == finding.auditor
        and merged.findings[at].page == finding.page
        and is_same_defect(submitted.duplicates, finding.defect, merged.findings[at].defect)
    }
    and every i, first in submitted.findings {
      every j, second in submitted.findings {
        (merged.findings[i].defect == merged.findings[j].defect)
          == is_same_defect(submitted.duplicates, first.defect, second.defect)
      }
    }
}

// Each merged id stands for a defect of its own, and for just the findings that were given it.
proof fn merged_ids_are_defects(submitted: Audit, merged: Audit, ids: [Text]) {
  require is_merged(submitted, merged), ids.all_distinct(id => id)
  require every id in ids {
    any finding in merged.findings { finding.defect == id }
  }

  claim census.stand_for_defects(submitted, ids)
  claim every id in ids {
    every at, finding in submitted.findings {
      is_same_defect(submitted.duplicates, finding.defect, id) == (merged.findings[at].defect == id)
    }
  }

  census.same_defect_is_an_equivalence(submitted.duplicates)
}

proof fn found_on_all_pages_is_right(submitted: Audit, merged: Audit, ids: Set<Text>) {
  require is_merged(submitted, merged)
  require every id: Text {
    ids.has(id) == any finding in merged.findings { finding.defect == id }
  }

  claim ids.size == census.defects(submitted).size

  merged_ids_are_counted(submitted, merged, ids.keys())
}

pub proof fn merged_ids_are_counted(submitted: Audit, merged: Audit, ids: [Text]) {
  require is_merged(submitted, merged), ids.all_distinct(id => id)
  require every id: Text {
    ids.has(id) == any finding in merged.findings { finding.defect == id }
  }

  claim ids.size == census.defects(submitted).size

  merged_ids_are_defects(submitted, merged, ids)
  prove every finding in merged.findings { ids.has(finding.defect) }
  census.count_of_defects(submitted, _ => true, ids, _ => true)
}

proof fn found_is_right(submitted: Audit, merged: Audit, compared: Set<Text>, ids: Set<Text>) {
  require is_merged(submitted, merged)
  require every id: Text {
    ids.has(id) == any finding in merged.findings {
      finding.defect == id and is_shared(submitted, compared, finding.page)
    }
  }

  claim ids.size == census.found(submitted, compared)

  merged_ids_are_defects(submitted, merged, ids.keys())
  prove every at, finding in submitted.findings {
    census.is_found(submitted, compared, finding.defect) == ids.has(merged.findings[at].defect)
  }

  census.count_of_defects(
    submitted,
    id => census.is_found(submitted, compared, id),
    ids.keys(),
    _ => true,
  )
}

// What `Sample.new` claims of its finders.
spec fn are_finders(finders: Map<Text, Set<Text>>, merged: Audit, compared: Set<Text>) -> Bool {
  (every _, found_by in finders { found_by.size >= 1 }) and every defect: Text, auditor: Text {
    is_finder(finders, defect, auditor) == any finding in merged.findings {
      finding.defect == defect
        and finding.auditor == auditor
        and compared.has(auditor)
        and is_shared(merged, compared, finding.page)
    }
  }
}

// The same, in terms of the audit as it was handed in.
spec fn match_census(finders: Map<Text, Set<Text>>, audit: Audit, compared: Set<Text>) -> Bool {
  census.stand_for_defects(audit, finders.keys())
    and every finding in audit.findings {
      census.finder_count(audit, compared, finding.defect) == 0
        or census.is_listed(audit.duplicates, finders.keys(), finding.defect)
    }
    and every finding in audit.findings {
      every id, found_by in finders {
        if is_same_defect(audit.duplicates, finding.defect, id) {
          found_by.size == census.finder_count(audit, compared, finding.defect)
            and every auditor in compared {
              found_by.has(auditor) == census.is_found_by(audit, compared, finding.defect, auditor)
            }
        }
      }
    }
}

proof fn finders_are_counted(audit: Audit, compared: Set<Text>, id: Text, found_by: Set<Text>) {
  require every auditor: Text {
    found_by.has(auditor)
      == (compared.has(auditor) and census.is_found_by(audit, compared, id, auditor))
  }

  claim found_by.size == census.finder_count(audit, compared, id)

  counted = compared.keys().filter(auditor => census.is_found_by(audit, compared, id, auditor))
  pigeonhole(found_by.keys(), auditor => auditor, counted)
  pigeonhole(counted, auditor => auditor, found_by.keys())
}

proof fn finders_of_finding(
  submitted: Audit,
  merged: Audit,
  compared: Set<Text>,
  finders: Map<Text, Set<Text>>,
  at: Int,
) {
  require is_merged(submitted, merged), are_finders(finders, merged, compared)
  require 0 <= at < submitted.findings.size

  spec id = submitted.findings[at].defect
  spec merged_id = merged.findings[at].defect
  claim every auditor: Text {
    is_finder(finders, merged_id, auditor)
      == (compared.has(auditor) and census.is_found_by(submitted, compared, id, auditor))
  }

  claim census.finder_count(submitted, compared, id) == (finders.get(merged_id)?.size else 0)

  prove every auditor: Text {
    is_finder(finders, merged_id, auditor)
      == (compared.has(auditor) and census.is_found_by(submitted, compared, id, auditor))
  }

  if finders.get(merged_id) is some(found_by) {
    finders_are_counted(submitted, compared, id, found_by)
  }
}

proof fn finders_match_census(
  submitted: Audit,
  merged: Audit,
  compared: Set<Text>,
  finders: Map<Text, Set<Text>>,
) {
  require is_merged(submitted, merged), are_finders(finders, merged, compared)

  claim match_census(finders, submitted, compared)

  prove every id, found_by in finders { is_finder(finders, id, found_by.keys()[0]) }

  merged_ids_are_defects(submitted, merged, finders.keys())
  prove every at, finding in submitted.findings {
    census.finder_count(submitted, compared, finding.defect)
      == (finders.get(merged.findings[at].defect)?.size else 0)
  } by {
    finders_of_finding(submitted, merged, compared, finders, at)
  }

  prove every at, finding in submitted.findings {
    every auditor in compared {
      is_finder(finders, merged.findings[at].defect, auditor)
        == census.is_found_by(submitted, compared, finding.defect, auditor)
    }
  } by {
    finders_of_finding(submitted, merged, compared, finders, at)
  }
}

proof fn counts_are_right(audit: Audit, compared: Set<Text>, finders: Map<Text, Set<Text>>) {
  require match_census(finders, audit, compared),
    every _, found_by in finders { found_by.size >= 1 }

  spec entries = finders.entry_list()
  claim finders.size == census.found_by_compared(audit, compared) by {
    census.count_of_defects(
      audit,
      id => census.finder_count(audit, compared, id) >= 1,
      finders.keys(),
      _ => true,
    )
  }

  claim every n in 1..3 {
    entries.count(entry => entry.value.size == n) == census.found_by_exactly(audit, compared, n)
  } by {
    census.count_of_defects(
      audit,
      id => census.finder_count(audit, compared, id) == n,
      finders.keys(),
      id => (finders.get(id)?.size else 0) == n,
    )
  }

  claim entries.sum(entry => entry.value.size - 1) == census.recaptures(audit, compared) by {
    census.sum_of_defects(
      audit,
      id => max(census.finder_count(audit, compared, id) - 1, 0),
      finders.keys(),
      id => (finders.get(id)?.size else 0) - 1,
    )
  }

  claim every auditor in compared {
    entries.count(entry => entry.value.size == 1 and entry.value.has(auditor))
      == census.found_alone(audit, compared, auditor)
  } by {
    census.count_of_defects(
      audit,
      id => census.finder_count(audit, compared, id) == 1
        and census.is_found_by(audit, compared, id, auditor),
      finders.keys(),
      id => (finders.get(id)?.size else 0) == 1 and is_finder(finders, id, auditor),
    )
  }
}

proof fn overlap_is_real(
  submitted: Audit,
  merged: Audit,
  compared: Set<Text>,
  finders: Map<Text, Set<Text>>,
) {
  require is_merged(submitted, merged), are_finders(finders, merged, compared)

  claim census.has_overlap(submitted, compared) == any _, found_by in finders { found_by.size >= 2 }

  prove every id, found_by in finders {
    if found_by.size >= 2 { census.has_overlap(submitted, compared) }
  } by {
    prove is_finder(finders, id, found_by.keys()[0]) and is_finder(finders, id, found_by.keys()[1])
  }

  prove every at, finding in submitted.findings {
    if compared.has(finding.auditor) and is_shared(submitted, compared, finding.page) {
      is_finder(finders, merged.findings[at].defect, finding.auditor)
    }
  }
}

proof fn same_finds_give_same_figures(
  audit: Audit,
  other: Audit,
  compared: Set<Text>,
  worth: Threshold,
) {
  require compared.size >= 2, census.have_same_finds(audit, other, compared)

  claim if Analysis(audit, compared, worth) returns first
      and Analysis(other, compared, worth) returns second {
    have_same_figures(first, second)
  }

  census.same_finds_give_same_counts(audit, other, compared)
  if Analysis(audit, compared, worth) returns first
      and Analysis(other, compared, worth) returns second {
    tallies_are_equal(first.overlap, audit, second.overlap, other, compared)
  }
}

proof fn tallies_are_equal(
  first: Overlap,
  audit: Audit,
  second: Overlap,
  other: Audit,
  compared: Set<Text>,
) {
  require census.have_same_finds(audit, other, compared)
  require is_tally(first, audit, compared), is_tally(second, other, compared)

  claim first == second

  census.same_finds_give_same_counts(audit, other, compared)
}
