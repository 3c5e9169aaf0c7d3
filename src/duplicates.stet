// Merges the defects that were declared to be duplicates.
import graph
import ./audit { Audit, Duplicate, Finding }

// Returns the audit with one id for each group of duplicates.
pub fn merge(audit: Audit) -> Audit {
  claim identical(result.checked, audit.checked)
  claim result.findings.size == audit.findings.size

  // Only a finding's id changes.
  claim every at, finding in audit.findings {
    finding == Finding { ..result.findings[at], defect: finding.defect }
  }

  // Findings end up with the same id if they began with it, or were declared duplicates.
  claim every i, first in audit.findings {
    every j, second in audit.findings {
      if first.defect == second.defect
          or audit.duplicates.has(Duplicate { defect: first.defect, same_as: second.defect }) {
        result.findings[i].defect == result.findings[j].defect
      }
    }
  }

  groups = Groups(audit.duplicates)
  findings =
    audit.findings.map(finding => Finding { ..finding, defect: groups.id_of(finding.defect) })
  Audit { checked: audit.checked, findings, duplicates: [] }
}

// `leaders[i]` is the position of the id that stands for the group of the id at position i.
type Groups { ids: Set<Text>, leaders: List<Size> }
  claim @leaders.size == @ids.size
  claim every leader in @leaders { leader < @ids.size }

fn Groups.new(duplicates: [Duplicate]) -> Groups {
  claim every pair in duplicates { result.id_of(pair.defect) == result.id_of(pair.same_as) }

  ids = Set.of(duplicates.map(pair => pair.same_as) + duplicates.map(pair => pair.defect))
  var links = graph.UnionFind()
  for pair in duplicates {
    _ = links.union(position(ids, pair.defect), position(ids, pair.same_as))
  }

  Groups { leaders: links.labels(ids.size), ids }
}

fn Groups.id_of(self, defect: Str) -> Text {
  at = @ids.position(defect) else return defect
  @ids.key_at(@leaders[at])
}

fn position(ids: Set<Text>, id: Str) -> Size {
  ids.position(id) else panic("every id of a duplicate was collected")
}
