// Works out the figures that the report is made from, starting with the audit as it was handed in.
import ./advice { ReasonedVerdict, Threshold, few_remain, verdict }
import ./audit { Audit, Finding, is_page }
import ./categories { Category, share_remainder, tabulate }
import ./census
import ./duplicates { is_same_defect }
import ./estimate { Estimate, NoEstimate }
import ./estimators { cross_products, is_nearest, unequal_skill }
import ./interval { Interval }
import ./overlap { Overlap }
import ./sample { Sample, is_finder, is_shared }

part proofs/analysis

pub type Analysis {
  pub readonly merged: Audit,  // The audit, with one id for each defect.
  pub readonly sample: Sample,
  pub readonly overlap: Overlap,
  pub readonly outcome: Outcome,
}

// Only an estimate comes with a verdict, so nobody can be told to stop reviewing without one.
pub type Outcome = estimated(Conclusions) | no_estimate(NoEstimate)

pub data Conclusions {
  estimate: Estimate,
  range: Interval,
  categories: List<Category>,
  verdict: ReasonedVerdict,
}

pub fn Analysis.new(submitted: Audit, compared: Set<Text>, worth: Threshold) -> Analysis {
  require compared.size >= 2

  claim is_tally(result.overlap, submitted, compared)
  claim if result.merged.defects() returns ids { ids.size == census.defects(submitted).size }

  // Merging keeps every page, and the estimate takes in just the shared ones.
  claim every page: Text { is_page(result.merged, page) == is_page(submitted, page) }
  claim every page: Text {
    result.sample.pages.has(page) == is_shared(submitted, compared, page)
  }

  // A total is offered exactly when there's some overlap.
  claim (result.outcome is :estimated(_)) == result.overlap.exists()
  claim (result.outcome is :estimated(_)) == census.has_overlap(submitted, compared)

  // "Nothing was found" is never the reason if anyone found a defect on the shared pages.
  claim if result.outcome is :no_estimate(:nothing_found) { census.found(submitted, compared) == 0 }

  // The remainder is Chao's estimate from those counts, less what only other auditors found.
  claim if result.outcome is :estimated(figures) {
    missed = unequal_skill(result.overlap)
    by_others = census.found(submitted, compared) - census.found_by_compared(submitted, compared)
    is_nearest(missed, cross_products(result.overlap.alone), result.overlap.twice + 1)
      and figures.estimate.found_by_others == by_others
      and figures.estimate.remaining == max(missed - by_others, 0)
  }

  // What was found is the number of distinct defects handed in, and no total is below it.
  claim if result.outcome is :estimated(figures) {
    figures.estimate.found == census.found(submitted, compared)
      and figures.estimate.found_on_all_pages == census.defects(submitted).size
      and figures.estimate.total() >= census.found(submitted, compared)
      and figures.estimate.total_with_other_pages() >= census.defects(submitted).size
  }

  // Each total adds the remainder, and nothing else, to what was found.
  claim if result.outcome is :estimated(figures) {
    figures.estimate.total() == census.found(submitted, compared) + figures.estimate.remaining
      and figures.estimate.total_with_other_pages()
        == census.defects(submitted).size + figures.estimate.remaining
  }

  // The categories' shares add up to the remainder, and none is negative.
  claim if result.outcome is :estimated(figures) {
    figures.categories.sum(category => category.remaining) == figures.estimate.remaining
      and every category in figures.categories { category.remaining >= 0 }
  }

  // The categories account for as many defects as were found.
  claim if result.outcome is :estimated(figures) {
    figures.categories.sum(category => category.found) == census.found(submitted, compared)
  }

  // The range and the verdict come from the same figures as the total.
  claim if result.outcome is :estimated(figures) {
    figures.range == Interval(figures.estimate, result.overlap)
      and figures.verdict == verdict(figures.estimate, figures.range, result.overlap, worth)
  }

  // Nobody is told to stop while the remainder is at least `worth`, and over a fifth of the total.
  claim if result.outcome is :estimated(figures) and figures.verdict is :not_worthwhile {
    few_remain(figures.estimate.found, figures.estimate.remaining, worth)
  }

  merged = duplicates.merge(submitted)
  sample = Sample(merged, compared)
  overlap = Overlap(sample)
  outcome = conclude(merged, sample, overlap, worth)
  proof finders_match_census(submitted, merged, compared, sample.finders)
  proof counts_are_right(submitted, compared, sample.finders)
  proof overlap_is_real(submitted, merged, compared, sample.finders)
  proof found_is_right(submitted, merged, compared, merged.defects_on(sample.pages))
  proof if merged.defects() returns ids { found_on_all_pages_is_right(submitted, merged, ids) }
  Analysis { merged, sample, overlap, outcome }
}

pub fn Analysis.pages_left_out(self) -> Int {
  claim (result > 0) == any page: Text { is_page(@merged, page) and not @sample.pages.has(page) }

  @merged.pages().difference(@sample.pages).size
}

// Whether the counts that the estimators work from are those of the findings on the shared pages.
pub spec fn is_tally(overlap: Overlap, audit: Audit, compared: Set<Text>) -> Bool {
  overlap.found == census.found_by_compared(audit, compared)
    and overlap.once == census.found_by_exactly(audit, compared, 1)
    and overlap.twice == census.found_by_exactly(audit, compared, 2)
    and overlap.recaptures == census.recaptures(audit, compared)
    and overlap.alone.size == compared.size
    and every at, auditor in compared.keys() {
      overlap.alone[at] == census.found_alone(audit, compared, auditor)
    }
}

fn conclude(merged: Audit, sample: Sample, overlap: Overlap, worth: Threshold) -> Outcome {
  estimate = Estimate(merged, sample.pages, overlap) catch reason { return :no_estimate(reason) }
  range = Interval(estimate, overlap)
  :estimated(Conclusions {
    estimate,
    range,
    categories: share_remainder(estimate.remaining, tabulate(merged, sample)),
    verdict: verdict(estimate, range, overlap, worth),
  })
}

// Adding, removing or changing findings on pages that were left out moves none of the figures
// that `have_same_figures` compares.
pub proof fn left_out_pages_change_nothing(
  audit: Audit,
  other: Audit,
  compared: Set<Text>,
  worth: Threshold,
) {
  require compared.size >= 2
  require identical(other.checked, audit.checked), identical(other.duplicates, audit.duplicates)
  require every finding: Finding {
    if is_shared(audit, compared, finding.page) {
      other.findings.has(finding) == audit.findings.has(finding)
    }
  }

  claim if Analysis(audit, compared, worth) returns first
      and Analysis(other, compared, worth) returns second {
    have_same_figures(first, second)
  }

  same_finds_give_same_figures(audit, other, compared, worth)
}

// Nor does an auditor who reports a defect again, under any of its ids and on any page, once
// they've reported it on a shared page.
pub proof fn a_repeat_changes_nothing(
  audit: Audit,
  repeat: Finding,
  other: Audit,
  compared: Set<Text>,
  worth: Threshold,
) {
  require compared.size >= 2
  require identical(other.checked, audit.checked), identical(other.duplicates, audit.duplicates)
  require census.is_found_by(audit, compared, repeat.defect, repeat.auditor)
  require every finding: Finding {
    other.findings.has(finding) == (audit.findings.has(finding) or finding == repeat)
  }

  claim if Analysis(audit, compared, worth) returns first
      and Analysis(other, compared, worth) returns second {
    have_same_figures(first, second)
  }

  same_finds_give_same_figures(audit, other, compared, worth)
}

// This leaves out the categories, and the total that takes in the other pages.
spec fn have_same_figures(first: Analysis, second: Analysis) -> Bool {
  first.overlap == second.overlap and match (first.outcome, second.outcome) {
    (:estimated(a), :estimated(b)) => a.estimate.remaining == b.estimate.remaining
      and a.estimate.total() == b.estimate.total()
      and a.range == b.range
      and a.verdict == b.verdict
    (:no_estimate(_), :no_estimate(_)) => true
    else => false
  }
}
