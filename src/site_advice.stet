// Decides whether another review of the whole site is worthwhile.
import ./advice { Forecast, Threshold, Verdict, Yield, few_remain, many_remain }
import ./comparison { Comparison }
import ./site_estimate { SiteEstimate }

// Adds up the groups' forecasts, if any has one.
pub fn forecast(comparisons: [Comparison]) -> Forecast? {
  forecasts = comparisons.filter_map(comparison => comparison.forecast())
  if forecasts.is_empty() { return none }
  Forecast {
    likely: Yield.sum(forecasts.map(each => each.likely)),
    at_top: Yield.sum(forecasts.map(each => each.at_top)),
  }
}

pub fn verdict(
  comparisons: [Comparison],
  estimate: SiteEstimate?,
  yields: Forecast?,
  worth: Threshold,
) -> Verdict {
  claim (result is :worthwhile)
    == (estimate is not none and yields is some(sums) and sums.likely.tenths >= 10 * worth)
  claim (result is :not_worthwhile)
    == (estimate is some(site)
      and yields is some(sums)
      and sums.likely.tenths < 10 * worth
      and sums.at_top.tenths < 10 * worth
      and few_remain(site.found, site.remaining, worth)
      and every comparison in comparisons {
        comparison.estimate is some(own) and own.figures.verdict is :not_worthwhile
      })

  (some(site), some(expected)) = (estimate, yields) else return :unclear
  if expected.likely.whole() >= worth { return :worthwhile }
  if not comparisons.all(comparison => comparison.says_stop()) { return :unclear }

  // Groups that each have little left can still add up to a lot.
  if expected.at_top.whole() >= worth { return :unclear }
  if many_remain(site.found, site.remaining, worth) { return :unclear }
  :not_worthwhile
}
