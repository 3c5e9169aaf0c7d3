// The estimate that's offered to the client, and the reasons for offering none.
import ./audit { Audit }
import ./estimators
import ./overlap { Overlap }
import ./sample { Sample }

pub data Estimate {
  found: Size,          // Distinct defects found on the shared pages.
  remaining: Size,      // Those there that nobody has found yet.
  found_on_site: Size,  // Distinct defects found on any page.
}

pub type NoEstimate = no_shared_pages | nothing_found | no_overlap

pub fn Estimate.new(audit: Audit, sample: Sample) -> Estimate {
  // There's an estimate exactly when two auditors found the same defect.
  claim succeeds == any _, found_by in sample.finders { found_by.size >= 2 }
  claim if succeeds {
    result.found == sample.finders.size and result.total() >= result.found
  }

  claim if succeeds { result.site_total() >= audit.defects().size }

  overlap = Overlap(sample)
  if not overlap.exists() { fail why_none(sample) }
  Estimate {
    found: overlap.found,
    remaining: estimators.unequal_skill(overlap),
    found_on_site: audit.defects().size,
  }
}

pub fn Estimate.total(self) -> Int { @found + @remaining }

pub fn Estimate.site_total(self) -> Int { @found_on_site + @remaining }

fn why_none(sample: Sample) -> NoEstimate {
  if sample.pages.is_empty() { return :no_shared_pages }
  if sample.finders.is_empty() { :nothing_found } else { :no_overlap }
}
