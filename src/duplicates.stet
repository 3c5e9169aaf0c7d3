// Merges the defects that were declared to be duplicates.
import graph
import ./audit { Audit, Duplicate, Finding }

// Returns the audit with one id for each defect.
pub fn merge(audit: Audit) -> Audit {
  claim identical(result.checked, audit.checked)
  claim result.findings.size == audit.findings.size

  // Only a finding's id changes.
  claim every at, finding in audit.findings {
    finding == Finding { ..result.findings[at], defect: finding.defect }
  }

  // Its new id still names the defect that was reported.
  claim every at, finding in audit.findings {
    is_same_defect(audit.duplicates, finding.defect, result.findings[at].defect)
  }

  // Findings end up with the same id if they began with it, or were declared duplicates. The next
  // claim only covers this if `is_same_defect` is right, so this one checks that by not using it.
  claim every i, first in audit.findings {
    every j, second in audit.findings {
      if first.defect == second.defect
          or audit.duplicates.has(Duplicate { defect: first.defect, same_as: second.defect }) {
        result.findings[i].defect == result.findings[j].defect
      }
    }
  }

  // They end up with the same id exactly when a chain of declarations joins their ids.
  claim every i, first in audit.findings {
    every j, second in audit.findings {
      (result.findings[i].defect == result.findings[j].defect)
        == is_same_defect(audit.duplicates, first.defect, second.defect)
    }
  }

  // Merging can't fake an overlap: ids that no declaration ties to the rest stay apart from them.
  claim every ids: Set<Text> {
    if is_closed(audit.duplicates, ids) {
      every at, finding in audit.findings {
        ids.has(result.findings[at].defect) == ids.has(finding.defect)
      }
    }
  } by {
    chains_stay_inside(audit.duplicates, ids)
  }

  merged_ids = MergedIds(audit.duplicates)
  findings =
    audit.findings.map(finding => Finding { ..finding, defect: merged_ids.id_of(finding.defect) })
  Audit { checked: audit.checked, findings, duplicates: [] }
}

// Whether the ids are equal, or a chain of these declarations leads from one to the other.
pub spec fn is_same_defect(duplicates: [Duplicate], first: Text, second: Text) -> Bool {
  opaque

  claim if first == second { result }

  pair = duplicates.last() else return first == second
  earlier = duplicates[..duplicates.size - 1]
  is_same_defect(earlier, first, second)
    or (is_same_defect(earlier, first, pair.defect)
      and is_same_defect(earlier, second, pair.same_as))
    or (is_same_defect(earlier, first, pair.same_as)
      and is_same_defect(earlier, second, pair.defect))
}

// Whether no declaration pairs one of these ids with an id that isn't among them.
spec fn is_closed(duplicates: [Duplicate], ids: Set<Text>) -> Bool {
  every pair in duplicates { ids.has(pair.defect) == ids.has(pair.same_as) }
}

proof fn pairs_are_same(duplicates: [Duplicate]) {
  claim every pair in duplicates { is_same_defect(duplicates, pair.defect, pair.same_as) }

  if not duplicates.is_empty() { pairs_are_same(duplicates[..duplicates.size - 1]) }
}

proof fn chains_stay_inside(duplicates: [Duplicate], ids: Set<Text>) {
  require is_closed(duplicates, ids)

  claim every first: Text, second: Text {
    if is_same_defect(duplicates, first, second) { ids.has(first) == ids.has(second) }
  }

  if not duplicates.is_empty() { chains_stay_inside(duplicates[..duplicates.size - 1], ids) }
}

// `leaders[i]` is the position of the id that replaces the one at position i.
type MergedIds { ids: Set<Text>, leaders: List<Size> }
  claim @leaders.size == @ids.size
  claim every leader in @leaders { leader < @ids.size }

fn MergedIds.new(duplicates: [Duplicate]) -> MergedIds {
  claim every pair in duplicates { result.id_of(pair.defect) == result.id_of(pair.same_as) }
  claim every id: Text { is_same_defect(duplicates, id, result.id_of(id)) }
  claim every first: Text, second: Text {
    (result.id_of(first) == result.id_of(second)) == is_same_defect(duplicates, first, second)
  }

  ids = Set.of(duplicates.map(pair => pair.same_as) + duplicates.map(pair => pair.defect))
  var links = graph.UnionFind()
  for at, pair in duplicates {
    invariant every first: Text, second: Text {
      is_same_defect(duplicates[..at], first, second)
        == (first == second
          or (ids.position(first) is some(i)
            and ids.position(second) is some(j)
            and links.smallest_in_set(i) == links.smallest_in_set(j)))
    }

    _ = links.union(position(ids, pair.defect), position(ids, pair.same_as))
  }

  proof pairs_are_same(duplicates)
  MergedIds { leaders: links.labels(ids.size), ids }
}

fn MergedIds.id_of(self, defect: Str) -> Text {
  at = @ids.position(defect) else return defect
  @ids.key_at(@leaders[at])
}

fn position(ids: Set<Text>, id: Str) -> Size {
  ids.position(id) else panic("every id of a duplicate was collected")
}
