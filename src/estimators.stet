// Capture-recapture formulas for how many defects all of the compared auditors missed. Each answer
// is rounded to the nearest whole defect, with a half rounded up.
import ./overlap { Overlap }

// Chao's (1989) estimator for model Mt, in which each auditor has their own chance of finding a
// defect. For two auditors it's Chapman's form of the Lincoln-Petersen estimator.
pub fn unequal_skill(overlap: Overlap) -> Size {
  claim is_nearest(result, cross_products(overlap.alone), overlap.twice + 1)

  nearest(lone_pairs(overlap.alone), overlap.twice + 1)
}

// The sum, over all pairs of auditors, of one's lone finds times the other's.
pub fn lone_pairs(counts: [Size]) -> Size {
  claim result == cross_products(counts)

  var products: Size = 0, earlier: Size = 0
  for alone in counts {
    products += alone * earlier
    earlier += alone
  }

  products
}

// Chao's (1987) bias-corrected estimator for model Mh, in which some defects are harder to find.
pub fn unequal_difficulty(overlap: Overlap) -> Size {
  claim is_nearest(
    result,
    (overlap.alone.size - 1) * overlap.once * (overlap.once - 1),
    2 * overlap.alone.size * (overlap.twice + 1),
  )

  auditors = overlap.auditor_count()
  nearest((auditors - 1) * overlap.once * (overlap.once - 1), auditors * 2 * (overlap.twice + 1))
}

// Burnham and Overton's (1978) first-order jackknife, which is also for model Mh.
pub fn jackknife(overlap: Overlap) -> Size {
  claim is_nearest(result, (overlap.alone.size - 1) * overlap.once, overlap.alone.size)

  auditors = overlap.auditor_count()
  nearest((auditors - 1) * overlap.once, auditors)
}

fn nearest(numerator: Int, denominator: Int) -> Size {
  require numerator >= 0 and denominator > 0

  claim is_nearest(result, numerator, denominator)

  (2 * numerator + denominator) / (2 * denominator)
}

// Whether `whole` is within a half of the fraction.
pub spec fn is_nearest(whole: Int, numerator: Int, denominator: Int) -> Bool {
  (2 * whole - 1) * denominator <= 2 * numerator < (2 * whole + 1) * denominator
}

// The sum of counts[i] * counts[j] over all i < j.
pub spec fn cross_products(counts: [Size]) -> Int {
  last = counts.last() else return 0
  others = counts[..counts.size - 1]
  cross_products(others) + last * others.sum()
}
