// Why the counts that are taken after merging are those of the audit as it was handed in.
part of analysis

// What `duplicates.merge` claims of its result.
spec fn is_merged(submitted: Audit, merged: Audit) -> Bool {
  identical(merged.checked, submitted.checked)
    and merged.findings.size == submitted.findings.size
    and every at, finding in submitted.findings {
      merged.findings[at].auditor == finding.auditor
        and merged.findings[at].page == finding.page
        and is_same_defect(submitted.duplicates, finding.defect, merged.findings[at].defect)
    }
    and every i, first in submitted.findings {
      every j, second in submitted.findings {
        (merged.findings[i].defect == merged.findings[j].defect)
          == is_same_defect(submitted.duplicates, first.defect, second.defect)
      }
    }
}

// Each merged id stands for a defect of its own, and for just the findings that were given it.
proof fn merged_ids_are_defects(submitted: Audit, merged: Audit, ids: [Text]) {
  require is_merged(submitted, merged), ids.all_distinct(id => id)
  require every id in ids {
    any finding in merged.findings { finding.defect == id }
  }

  claim census.stand_for_defects(submitted, ids)
  claim every id in ids {
    every at, finding in submitted.findings {
      is_same_defect(submitted.duplicates, finding.defect, id) == (merged.findings[at].defect == id)
    }
  }

  census.same_defect_is_an_equivalence(submitted.duplicates)
}

proof fn found_on_site_is_right(submitted: Audit, merged: Audit, ids: Set<Text>) {
  require is_merged(submitted, merged)
  require every id: Text {
    ids.has(id) == any finding in merged.findings { finding.defect == id }
  }

  claim ids.size == census.defects(submitted).size

  merged_ids_are_defects(submitted, merged, ids.keys())
  prove every finding in merged.findings { ids.has(finding.defect) }
  census.count_of_defects(submitted, _ => true, ids.keys(), _ => true)
}

proof fn found_is_right(submitted: Audit, merged: Audit, compared: Set<Text>, ids: Set<Text>) {
  require is_merged(submitted, merged)
  require every id: Text {
    ids.has(id) == any finding in merged.findings {
      finding.defect == id and is_shared(submitted, compared, finding.page)
    }
  }

  claim ids.size == census.found(submitted, compared)

  merged_ids_are_defects(submitted, merged, ids.keys())
  prove every at, finding in submitted.findings {
    census.is_found(submitted, compared, finding.defect) == ids.has(merged.findings[at].defect)
  }

  census.count_of_defects(
    submitted,
    id => census.is_found(submitted, compared, id),
    ids.keys(),
    _ => true,
  )
}
