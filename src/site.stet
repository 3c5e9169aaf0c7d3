// Works out the figures for the whole site, starting with the audit as it was handed in.
import ./advice { Threshold }
import ./audit { Audit }
import ./comparison { Comparison }
import ./duplicates
import ./groups { Grouping }
import ./reviews { Review }
import ./site_advice { Forecast, SiteVerdict }
import ./site_estimate { SiteEstimate }

pub type Site {
  pub readonly counted: Audit,  // The merged audit, with each defect's reports in its own group.
  pub readonly comparisons: List<Comparison>,
  pub readonly estimate: SiteEstimate?,
  pub readonly forecast: Forecast?,
  pub readonly verdict: SiteVerdict,
  pub readonly next: List<Review>,
}

pub fn Site.new(submitted: Audit, compared: Set<Text>, worth: Threshold) -> Site {
  // A total is offered exactly when some group has an estimate, and it adds up their remainders.
  claim (result.estimate is not none)
    == any comparison in result.comparisons { comparison.estimate is not none }
  claim if result.estimate is some(site) {
    site.remaining == result.comparisons.sum(
      comparison => comparison.estimate?.figures.estimate.remaining else 0
    )
  }

  // It's a minimum, with no range, exactly when some group lacks a full estimate.
  spec is_full = every comparison in result.comparisons { comparison.has_full_estimate() }
  claim if result.estimate is some(site) { (site.range is not none) == is_full }

  // Nobody is told to stop then, or while much remains on the site or in any one group.
  claim if result.verdict is :not_worthwhile {
    is_full
      and result.estimate is some(site)
      and (site.remaining < worth or 5 * site.remaining <= site.total())
      and every comparison in result.comparisons {
        comparison.estimate is some(own)
          and (own.remaining() < worth or 5 * own.remaining() <= own.figures.estimate.total())
      }
  }

  merged = duplicates.merge(submitted)
  grouping = Grouping(merged, compared)
  counted = Audit { ..merged, findings: grouping.counted(merged.findings) }
  findings = grouping.split(counted.findings)
  comparisons =
    List.filled_by(findings.size, at => Comparison(grouping.groups[at], findings[at], worth))
  estimate = site_estimate.add_up(comparisons)
  forecast = site_advice.forecast(comparisons)
  verdict = site_advice.verdict(comparisons, estimate, forecast, worth)
  next: List<Review> = if verdict is :not_worthwhile {
    []
  } else {
    reviews.plan(comparisons, merged, compared)
  }

  Site { counted, comparisons, estimate, forecast, verdict, next }
}

pub fn Site.found(self) -> Int { @comparisons.sum(comparison => comparison.found) }
