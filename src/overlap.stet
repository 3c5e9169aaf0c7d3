// Tabulates how far the auditors' findings overlap.
import ./sample { Sample }

// The counts that the estimators work from.
pub data Overlap {
  found: Size,        // Distinct defects.
  once: Size,         // Those that exactly one auditor found.
  twice: Size,        // Those that exactly two found.
  recaptures: Size,   // Finds of a defect that another auditor had already found.
  alone: List<Size>,  // For each auditor, those that nobody else found.
} where alone.size >= 2

pub fn Overlap.new(sample: Sample) -> Overlap {
  claim result.found == sample.finders.size
  claim result.alone.size == sample.auditors.size
  claim result.exists() == any _, found_by in sample.finders { found_by.size >= 2 }

  // f1, f2, the recaptures and each Zi are counts of the sample's defects.
  spec entries = sample.finders.entry_list()
  claim result.once == entries.count(entry => entry.value.size == 1)
  claim result.twice == entries.count(entry => entry.value.size == 2)
  claim result.recaptures == entries.sum(entry => entry.value.size - 1)
  claim every at, auditor in sample.auditors.keys() {
    result.alone[at] == entries.count(entry => entry.value.size == 1 and entry.value.has(auditor))
  }

  var alone = Map<Text, Size>()
  for _, found_by in sample.finders {
    invariant every auditor: Text {
      (alone.get(auditor) else 0) == entries[..entries.size - _rest.size()].count(
        entry => entry.value.size == 1 and entry.value.has(auditor)
      )
    }

    if found_by.size == 1 { alone.get_or_insert(found_by.key_at(0), 0) += 1 }
  }

  Overlap {
    found: sample.finders.size,
    once: found_by_exactly(sample, 1),
    twice: found_by_exactly(sample, 2),
    recaptures: sample.finders.map((_, found_by) => found_by.size - 1).sum(),
    alone: sample.auditors.map(auditor => alone.get(auditor) else 0),
  }
}

// Whether any defect was found by more than one auditor.
pub fn Overlap.exists(self) -> Bool { @found > @once }

// With fewer than 7 recaptures, estimates tend to run low (Robson and Regier's rule, 1964).
pub fn Overlap.is_thin(self) -> Bool { @recaptures < 7 }

pub fn Overlap.auditor_count(self) -> Size { @alone.size }

pub fn found_by_exactly(sample: Sample, auditor_count: Int) -> Size {
  sample.finders.count((_, found_by) => found_by.size == auditor_count)
}

// For each pair of auditors, how many defects both found. The diagonal has each one's own count.
pub fn in_common(sample: Sample) -> List<List<Int>> {
  var table = List.filled(sample.auditors.size, List.filled(sample.auditors.size, 0))
  for _, found_by in sample.finders {
    positions = found_by.map(auditor => {
      sample.auditors.position(auditor) else panic("every finder is a compared auditor")
    })

    for row in positions {
      for column in positions { table[row][column] += 1 }
    }
  }

  table
}
