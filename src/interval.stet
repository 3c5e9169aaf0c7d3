// An approximate 95% range for the remainder. It's the only calculation in floating point.
import ./estimate { Estimate }
import ./overlap { Overlap }

const z_95 = 1.96

pub data Interval { low: Size, high: Size }

pub fn Interval.new(estimate: Estimate, overlap: Overlap) -> Interval {
  // Both ends come down by what auditors outside the comparison found, as the remainder does.
  claim result.low == max(missed_interval(overlap).low - estimate.found_by_others, 0)
  claim result.high == max(missed_interval(overlap).high - estimate.found_by_others, 0)

  missed = missed_interval(overlap)
  Interval {
    low: max(missed.low - estimate.found_by_others, 0),
    high: max(missed.high - estimate.found_by_others, 0),
  }
}

fn missed_interval(overlap: Overlap) -> Interval {
  // A sum in floating point depends on its order, so the auditors' own order mustn't reach it.
  counts = overlap.alone.sorted()
  if counts.count(alone => alone > 0) >= 2 { return log_normal(counts, overlap.twice) }

  // The estimate and its variance are both 0 here, which would claim certainty. So the top of the
  // range is taken as if the auditor with the most lone finds had one more, and one other had one.
  most = counts[counts.size - 1]
  Interval { low: 0, high: log_normal([most + 1, 1], overlap.twice).high }
}

// Listing the auditors in another order moves neither end of the range.
pub proof fn order_changes_nothing(estimate: Estimate, overlap: Overlap, other: Overlap) {
  require is_permutation(other.alone, overlap.alone), other.twice == overlap.twice

  claim if Interval(estimate, overlap) returns first and Interval(estimate, other) returns second {
    first == second
  }

  permutation_sorted(other.alone.sorted(), overlap.alone.sorted(), (a, b) => a < b)
}

// Chao's log-normal interval around `estimators.unequal_skill`, rounded outward. The variance comes
// from the delta method, with each count, and the number missed, taken as Poisson. Its last term is
// Seber's (1970) instead, which doesn't vanish when no defect was found exactly twice.
fn log_normal(alone: [Int], twice: Int) -> Interval {
  (counts, divisor) = (alone.map(count => F64(count)), F64(twice + 1))
  once = counts.sum()
  missed = counts.sum(count => count * (once - count)) / (2.0 * divisor)
  variance = missed
    + counts.sum(count => count * ((once - count) / divisor).powi(2))
    + missed.powi(2) / (divisor + 1.0)
  factor = (z_95 * (1.0 + variance / missed.powi(2)).ln().sqrt()).exp()
  Interval { low: to_size((missed / factor).floor()), high: to_size((missed * factor).ceil()) }
}

fn to_size(bound: F64) -> Size {
  bound.to_int() else panic("a positive estimate has finite bounds")
}
