// Plans which groups of pages to review next, and who to send to each.
import ./advice { Yield }
import ./audit { Audit }
import ./comparison { Comparison }
import ./groups { Group }

pub data Review {
  group: Group,
  expected: Yield?,       // It's unknown if the group's total is only a minimum.
  auditor: Text? = none,  // There's none to send if all the compared auditors are in the group.
}

pub fn plan(comparisons: [Comparison], audit: Audit, compared: Set<Text>) -> List<Review> {
  var loads = Map.of(compared.keys(), auditor => (auditor, audit.checked.get(auditor)?.size else 0))
  var reviews = by_urgency(comparisons)
  for edit review in reviews {
    outsiders = compared.keys().filter(auditor => not review.group.auditors.has(auditor))
    auditor = outsiders.min_by(name => loads[name]) else continue
    loads[auditor] += review.group.pages.size
    review.auditor = auditor
  }

  reviews
}

// The groups to review, with nobody sent yet. Both sorts keep the groups' order on a tie.
fn by_urgency(comparisons: [Comparison]) -> List<Review> {
  var unknown = List<Review>(), known = List<(Group, Yield)>()
  for comparison in comparisons {
    if comparison.forecast() is some(forecast) {
      known.push((comparison.group, forecast.likely))
    } else {
      unknown.push(Review { group: comparison.group, expected: none })
    }
  }

  unknown.sort_by(review => review.group.auditors.size)
  known.retain(((_, expected)) => expected.tenths > 0)

  // This compares the yields per page exactly, by multiplying across.
  known.sort_with(((group, expected), (other, other_expected)) => {
    expected.tenths * other.pages.size > other_expected.tenths * group.pages.size
  })

  unknown + known.map(((group, expected)) => Review { group, expected })
}
