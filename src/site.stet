// Works out the figures for the whole site, starting with the audit as it was handed in.
import ./advice { Forecast, Threshold, Verdict, few_remain }
import ./analysis
import ./audit { Audit, Finding, is_page }
import ./census
import ./comparison { Comparison, has_overlap }
import ./duplicates
import ./groups {
  Group, Grouping, are_apart, are_groups, checked_by, counts, is_largest_first, is_reported_in,
}
import ./reviews { Review }
import ./sample { is_shared }
import ./site_advice
import ./site_estimate { SiteEstimate }

part proofs/site

pub type Site {
  pub readonly counted: Audit,  // The merged audit, with each defect's reports in its own group.
  pub readonly comparisons: List<Comparison>,
  pub readonly estimate: SiteEstimate?,
  pub readonly forecast: Forecast?,
  pub readonly verdict: Verdict,
  pub readonly next: List<Review>,
}

pub fn Site.new(submitted: Audit, compared: Set<Text>, worth: Threshold) -> Site {
  spec groups = result.comparisons.map(comparison => comparison.group)
  claim are_groups(groups, submitted, compared), is_largest_first(groups)

  // Each defect counts in the first group where anyone reported it, and in no other.
  claim are_placed(result.comparisons, duplicates.merge(submitted).findings)

  // So the groups add up to the distinct defects handed in, and no total is below that.
  claim result.comparisons.sum(comparison => comparison.defects.size)
    == census.defects(submitted).size
  claim if result.estimate is some(site) {
    site.found == census.defects(submitted).size
      and site.total() == site.found + site.remaining
      and site.total() >= census.defects(submitted).size
  }

  // An auditor can only be counted as missing a defect that was reported on a page they checked.
  claim every comparison in result.comparisons {
    (comparison.estimate?.overlap.alone.size else comparison.group.auditors.size)
        == comparison.group.auditors.size
      and every page in comparison.group.pages {
        every auditor in comparison.group.auditors { submitted.has_checked(auditor, page) }
      }
  }

  // The group of all the compared auditors has just the shared pages, and every report on them.
  claim every comparison in result.comparisons {
    if comparison.group.auditors.keys() == compared.keys() {
      keeps_shared_pages(
        comparison.group,
        submitted,
        compared,
        duplicates.merge(submitted).findings,
        result.counted.findings,
      )
    }
  }

  // A group has an estimate exactly when two of its auditors reported a defect that counts there.
  claim every finding: Finding {
    result.counted.findings.has(finding)
      == counts(groups, duplicates.merge(submitted).findings, finding)
  }

  claim every comparison in result.comparisons {
    (comparison.estimate is not none) == has_overlap(comparison.group, result.counted.findings)
  }

  // A total is offered exactly when some group has an estimate, and it adds up their remainders.
  claim (result.estimate is not none)
    == any comparison in result.comparisons { comparison.estimate is not none }
  claim if result.estimate is some(site) {
    site.remaining == result.comparisons.sum(
      comparison => comparison.estimate?.figures.estimate.remaining else 0
    )
  }

  // It's only a minimum, with no range, exactly when some group's total is.
  spec is_minimum = any comparison in result.comparisons { comparison.is_minimum() }
  claim if result.estimate is some(site) {
    site.is_minimum() == is_minimum and (site.range is none) == is_minimum
  }

  // Nobody is told to stop then, or while much remains on the site or in any one group.
  claim if result.verdict is :not_worthwhile {
    not is_minimum
      and result.estimate is some(site)
      and few_remain(site.found, site.remaining, worth)
      and every comparison in result.comparisons {
        comparison.estimate is some(own)
          and few_remain(own.figures.estimate.found, own.figures.estimate.remaining, worth)
      }
  }

  merged = duplicates.merge(submitted)
  grouping = Grouping(submitted, compared)
  counted = Audit { ..merged, findings: grouping.counted(merged.findings) }
  comparisons = compare_each(grouping, counted.findings, worth)
  proof auditors_checked_their_pages(grouping.groups, submitted, compared)
  proof groups_hold_every_finding(grouping.groups, submitted, merged, compared)
  proof shared_group_loses_nothing(
    grouping.groups, submitted, compared, merged.findings, counted.findings,
  )
  proof defects_are_placed(comparisons, grouping.groups, merged.findings, counted.findings)
  proof placed_defects_add_up(comparisons, submitted, merged)
  estimate = site_estimate.add_up(comparisons)
  forecast = site_advice.forecast(comparisons)
  verdict = site_advice.verdict(comparisons, estimate, forecast, worth)
  next: List<Review> = if verdict is :not_worthwhile {
    []
  } else {
    reviews.plan(comparisons, merged, compared)
  }

  Site { counted, comparisons, estimate, forecast, verdict, next }
}

fn compare_each(grouping: Grouping, counted: [Finding], worth: Threshold) -> List<Comparison> {
  claim are_comparisons(result, grouping.groups, counted)
  claim every comparison in result { keeps_group_rules(comparison, worth) }
  claim every comparison in result {
    (comparison.estimate is not none) == has_overlap(comparison.group, counted)
  }

  findings = grouping.split(counted)
  List.filled_by(findings.size, at => Comparison(grouping.groups[at], findings[at], worth))
}

spec fn keeps_shared_pages(
  group: Group,
  audit: Audit,
  compared: Set<Text>,
  findings: [Finding],
  counted: [Finding],
) -> Bool {
  (every page: Text {
    group.pages.has(page) == (is_page(audit, page) and is_shared(audit, compared, page))
  })
    and every finding in findings {
      if group.pages.has(finding.page) { counted.has(finding) }
    }
}

spec fn are_placed(comparisons: [Comparison], findings: [Finding]) -> Bool {
  every at, comparison in comparisons {
    every id: Text {
      comparison.defects.has(id)
        == (is_reported_in(comparison.group, findings, id) and every earlier in 0..at {
          not is_reported_in(comparisons[earlier].group, findings, id)
        })
    }
  }
}

pub fn Site.found(self) -> Int { @comparisons.sum(comparison => comparison.defects.size) }
