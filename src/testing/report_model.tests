// A slow model of the figures without --site, which shares no code with the program.
import ./small_audits { SmallAudit, defect_count }

pub data Model {
  auditors: List<Int>,         // The compared ones.
  defects: List<ModelDefect>,  // Those on the shared pages.
  found_on_all_pages: Int,
}

pub data ModelDefect { finders: List<Int>, category: Int }

pub fn model_of(small: SmallAudit) -> Model {
  var group = List.filled_by(defect_count, id => id)
  for (id, same_as) in small.duplicates {
    (from, to) = (group[id], group[same_as])
    group = group.map(label => if label == from { to } else { label })
  }

  auditors = List.filled_by(small.compared_count, auditor => auditor)
  usable = small.findings.filter(((_, page, _)) => {
    auditors.all(auditor => small.checked.has((auditor, page)))
  })

  var defects = List<ModelDefect>()
  for defect in 0..defect_count {
    reports = usable.filter(finding => group[finding.2] == defect)
    if reports.is_empty() { continue }
    var votes = List.filled(3, 0)
    for at, (auditor, _, id) in reports {
      if reports[..at].all(earlier => earlier.0 != auditor) { votes[id % 3] += 1 }
    }

    defects.push(ModelDefect {
      finders: auditors.filter(auditor => reports.any(finding => finding.0 == auditor)),
      category: votes.find_where(count => votes.all(other => count >= other))
        else panic("one is largest"),
    })
  }

  Model {
    auditors,
    defects,
    found_on_all_pages: Set.of(small.findings.map(finding => group[finding.2])).size,
  }
}

pub fn Model.found_by(self, count: Int) -> Int {
  @defects.count(defect => defect.finders.size == count)
}

pub fn Model.has_overlap(self) -> Bool { @defects.any(defect => defect.finders.size >= 2) }

// The pairs of lone finds that two different auditors made.
fn Model.lone_pairs(self) -> Int {
  lone = @defects.filter(defect => defect.finders.size == 1)
  lone.sum(first => lone.count(second => first.finders[0] < second.finders[0]))
}

pub fn Model.missed(self) -> Int { rounded(@lone_pairs(), @found_by(2) + 1) }

pub fn Model.weight(self) -> F64 {
  F64(2 * @lone_pairs() + @found_by(1)) / F64(@found_by(2) + 1)
}

pub fn Model.remaining(self) -> Int { max(@missed() - @found_by(0), 0) }

pub fn rounded(numerator: Int, denominator: Int) -> Int {
  (F64(numerator) / F64(denominator)).round().to_int() else panic("it's finite")
}
