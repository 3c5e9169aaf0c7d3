// Decides whether another review is worthwhile, for the shared pages or for one group's.
import ./estimate { Estimate }
import ./interval { Interval }
import ./overlap { Overlap }

// How many new defects a review has to find to be worth its cost.
pub type Threshold = Int where it >= 1, "must be at least 1"

// What every output tells the client about another review.
pub type Verdict = worthwhile | unclear | not_worthwhile

// The verdict on one comparison, which also says why it's unclear.
pub type ReasonedVerdict = worthwhile | unclear(Doubt) | not_worthwhile
pub type Doubt = minimum | thin_overlap | wide_range | many_remain

pub fn ReasonedVerdict.without_reason(self) -> Verdict {
  match self {
    :worthwhile => :worthwhile
    :unclear(_) => :unclear
    :not_worthwhile => :not_worthwhile
  }
}

pub fn verdict(
  estimate: Estimate,
  range: Interval,
  overlap: Overlap,
  worth: Threshold,
) -> ReasonedVerdict {
  claim (result is :worthwhile) == reaches(overlap, estimate.remaining, worth)

  // Nobody is told to pay for more defects than are thought to remain.
  claim if result is :worthwhile { estimate.remaining >= worth }

  // A client is told to stop exactly when the evidence is sound, a review wouldn't pay even at the
  // top of the range, and few defects remain. If many do, they're told that instead.
  spec would_not_pay = overlap.recaptures >= 7
    and not estimate.is_minimum()
    and not reaches(overlap, estimate.remaining, worth)
    and not reaches(overlap, range.high, worth)
  spec are_few = few_remain(estimate.found, estimate.remaining, worth)
  claim (result is :not_worthwhile) == (would_not_pay and are_few)
  claim (result is :unclear(:many_remain)) == (would_not_pay and not are_few)

  if Yield(overlap, estimate.remaining).whole() >= worth { return :worthwhile }
  if estimate.is_minimum() { return :unclear(:minimum) }
  if overlap.is_thin() { return :unclear(:thin_overlap) }
  if Yield(overlap, range.high).whole() >= worth { return :unclear(:wide_range) }
  if many_remain(estimate.found, estimate.remaining, worth) { return :unclear(:many_remain) }
  :not_worthwhile
}

// The rule of a fifth: nobody is told to stop while the remainder is at least `worth`, and over a
// fifth of the total. With many weak auditors, one more finds little however much is left.
pub fn many_remain(found: Size, remaining: Size, worth: Threshold) -> Bool {
  claim result == not few_remain(found, remaining, worth)

  remaining >= worth and 5 * remaining > found + remaining
}

// The same rule, as every claim states it. Keep it apart from `many_remain`, which it checks.
pub spec fn few_remain(found: Int, remaining: Int, worth: Int) -> Bool {
  remaining < worth or 5 * remaining <= found + remaining
}

// The yield of another review, and what it would be if the remainder were at the top of its range.
pub data Forecast { likely: Yield, at_top: Yield }

pub fn Forecast.new(estimate: Estimate, range: Interval, overlap: Overlap) -> Forecast {
  Forecast { likely: Yield(overlap, estimate.remaining), at_top: Yield(overlap, range.high) }
}

// The new defects that one more auditor of average skill should find. It's rounded down, so that
// the figure shown never reaches a threshold that the exact one misses.
pub type Yield { pub readonly tenths: Size }

// This is Chao, Colwell, Lin and Gotelli's (2009) extrapolation, for one more sample.
pub fn Yield.new(overlap: Overlap, remaining: Size) -> Yield {
  claim every worth: Threshold {
    (result.whole() >= worth) == reaches(overlap, remaining, worth)
  }

  // The tenths that the client is shown are right too.
  spec exact_divisor = overlap.alone.size * remaining + overlap.once
  claim if remaining == 0 {
    result.tenths == 0
  } else {
    result.tenths * exact_divisor
      <= 10 * remaining * overlap.once
      < (result.tenths + 1) * exact_divisor
  }

  if remaining == 0 { return Yield { tenths: 0 } }
  divisor = i128(remaining) * overlap.auditor_count() + overlap.once
  Yield { tenths: Int(10 * i128(remaining) * overlap.once / divisor) }
}

pub fn Yield.sum(yields: [Yield]) -> Yield { Yield { tenths: yields.sum(each => each.tenths) } }

pub fn Yield.whole(self) -> Size { @tenths / 10 }

pub Yield is Shown {
  fn text(self) -> Text { "{@whole()}.{@tenths % 10}" }
}

// Whether remaining * once / (auditors * remaining + once) is at least `worth`.
spec fn reaches(overlap: Overlap, remaining: Int, worth: Int) -> Bool {
  remaining > 0
    and remaining * overlap.once >= worth * (overlap.alone.size * remaining + overlap.once)
}
