// Says what each count means, for an audit as it was handed in, before anything is merged or left
// out. Only claims use this. It's slow and plain on purpose, so keep it apart from the real code.
import ./audit { Audit, Duplicate, Finding }
import ./duplicates { is_same_defect }
import ./sample { is_shared }

part proofs/census

// One id for each distinct defect that anyone reported on any page.
pub spec fn defects(audit: Audit) -> [Text] { first_ids(audit.duplicates, audit.findings) }

spec fn first_ids(duplicates: [Duplicate], findings: [Finding]) -> [Text] {
  claim are_different(duplicates, result)
  claim every finding in findings { is_listed(duplicates, result, finding.defect) }
  claim every id in result {
    any finding in findings { finding.defect == id }
  }

  claim result.size <= findings.size

  latest = findings.last() else return []
  earlier = first_ids(duplicates, findings[..findings.size - 1])
  if is_listed(duplicates, earlier, latest.defect) { earlier } else { earlier + [latest.defect] }
}

pub spec fn is_listed(duplicates: [Duplicate], ids: [Text], id: Text) -> Bool {
  any listed in ids { is_same_defect(duplicates, id, listed) }
}

pub spec fn are_different(duplicates: [Duplicate], ids: [Text]) -> Bool {
  every i in 0..ids.size {
    every j in 0..i { not is_same_defect(duplicates, ids[i], ids[j]) }
  }
}

// Whether anyone reported this defect, under any of its ids, on a shared page.
pub spec fn is_found(audit: Audit, compared: Set<Text>, id: Text) -> Bool {
  any finding in audit.findings {
    is_same_defect(audit.duplicates, finding.defect, id)
      and is_shared(audit, compared, finding.page)
  }
}

// Whether this auditor did, however often.
pub spec fn is_found_by(audit: Audit, compared: Set<Text>, id: Text, auditor: Text) -> Bool {
  any finding in audit.findings {
    is_same_defect(audit.duplicates, finding.defect, id)
      and is_shared(audit, compared, finding.page)
      and finding.auditor == auditor
  }
}

// How many of the compared auditors did.
pub spec fn finder_count(audit: Audit, compared: Set<Text>, id: Text) -> Int {
  compared.keys().count(auditor => is_found_by(audit, compared, id, auditor))
}

// The distinct defects that anyone found on the shared pages.
pub spec fn found(audit: Audit, compared: Set<Text>) -> Int {
  defects(audit).count(id => is_found(audit, compared, id))
}

// Those of them that a compared auditor found there.
pub spec fn found_by_compared(audit: Audit, compared: Set<Text>) -> Int {
  defects(audit).count(id => finder_count(audit, compared, id) >= 1)
}

// f1 and f2, for 1 and 2 finders.
pub spec fn found_by_exactly(audit: Audit, compared: Set<Text>, finders: Int) -> Int {
  defects(audit).count(id => finder_count(audit, compared, id) == finders)
}

// Zi, for a compared auditor.
pub spec fn found_alone(audit: Audit, compared: Set<Text>, auditor: Text) -> Int {
  defects(audit).count(
    id => finder_count(audit, compared, id) == 1 and is_found_by(audit, compared, id, auditor)
  )
}

// Every find of a defect after its first.
pub spec fn recaptures(audit: Audit, compared: Set<Text>) -> Int {
  defects(audit).sum(id => max(finder_count(audit, compared, id) - 1, 0))
}

// Whether two compared auditors reported the same defect, each on a shared page.
pub spec fn has_overlap(audit: Audit, compared: Set<Text>) -> Bool {
  any first in audit.findings {
    any second in audit.findings {
      first.auditor != second.auditor
        and compared.has(first.auditor)
        and is_shared(audit, compared, first.page)
        and compared.has(second.auditor)
        and is_shared(audit, compared, second.page)
        and is_same_defect(audit.duplicates, first.defect, second.defect)
    }
  }
}
