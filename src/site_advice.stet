// Decides whether another review of the whole site is worthwhile.
import ./advice { Threshold, Yield }
import ./comparison { Comparison }
import ./site_estimate { SiteEstimate }

pub type SiteVerdict = worthwhile | unclear | not_worthwhile

// What one more auditor should find on the pages that have a full estimate.
pub data Forecast { likely: Yield, at_top: Yield }

// There's none if no group has a full estimate.
pub fn forecast(comparisons: [Comparison]) -> Forecast? {
  full = comparisons
    .filter(comparison => comparison.has_full_estimate())
    .filter_map(comparison => comparison.estimate)
  if full.is_empty() { return none }
  Forecast {
    likely: Yield.sum(full.map(estimate => estimate.likely_yield())),
    at_top: Yield.sum(full.map(estimate => estimate.top_yield())),
  }
}

pub fn verdict(
  comparisons: [Comparison],
  estimate: SiteEstimate?,
  yields: Forecast?,
  worth: Threshold,
) -> SiteVerdict {
  (some(site), some(expected)) = (estimate, yields) else return :unclear
  if expected.likely.whole() >= worth { return :worthwhile }
  if not comparisons.all(comparison => comparison.says_stop()) { return :unclear }

  // Groups that each have little left can still add up to a lot.
  if expected.at_top.whole() >= worth { return :unclear }
  if site.remaining >= worth and 5 * site.remaining > site.total() { return :unclear }
  :not_worthwhile
}
