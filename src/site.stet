// Works out the figures for the whole site, starting with the audit as it was handed in.
import ./advice { Threshold }
import ./audit { Audit }
import ./comparison { Comparison }
import ./duplicates
import ./groups { Grouping }
import ./reviews { Review }
import ./site_advice { Forecast, SiteVerdict }
import ./site_estimate { SiteEstimate }

pub type Site {
  pub readonly counted: Audit,  // The merged audit, with each defect's reports in its own group.
  pub readonly comparisons: List<Comparison>,
  pub readonly estimate: SiteEstimate?,
  pub readonly forecast: Forecast?,
  pub readonly verdict: SiteVerdict,
  pub readonly next: List<Review>,
}

pub fn Site.new(submitted: Audit, compared: Set<Text>, worth: Threshold) -> Site {
  merged = duplicates.merge(submitted)
  grouping = Grouping(merged, compared)
  counted = Audit { ..merged, findings: grouping.counted(merged.findings) }
  findings = grouping.split(counted.findings)
  comparisons =
    List.filled_by(findings.size, at => Comparison(grouping.groups[at], findings[at], worth))
  estimate = site_estimate.add_up(comparisons)
  forecast = site_advice.forecast(comparisons)
  verdict = site_advice.verdict(comparisons, estimate, forecast, worth)
  next: List<Review> = if verdict is :not_worthwhile {
    []
  } else {
    reviews.plan(comparisons, merged, compared)
  }

  Site { counted, comparisons, estimate, forecast, verdict, next }
}

pub fn Site.found(self) -> Int { @comparisons.sum(comparison => comparison.found) }
