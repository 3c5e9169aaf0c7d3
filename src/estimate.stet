// The estimate that's offered to the client, and the reasons for offering none.
import ./audit { Audit }
import ./estimators
import ./overlap { Overlap }

pub data Estimate {
  found: Size,               // Distinct defects that anyone found on the shared pages.
  found_by_others: Size,     // Those of them that only auditors outside the comparison found there.
  remaining: Size,           // Defects on the shared pages that nobody has found yet.
  found_on_all_pages: Size,  // Distinct defects that anyone found on any page.
}

pub type NoEstimate = no_shared_pages | nothing_found | only_others_found | no_overlap

// `overlap` is that of the compared auditors on these pages.
pub fn Estimate.new(audit: Audit, pages: Set<Text>, overlap: Overlap) -> Estimate {
  // There's an estimate exactly when two auditors found the same defect.
  claim succeeds == overlap.exists()
  claim if fails NoEstimate.nothing_found { audit.defects_on(pages).is_empty() }

  claim if succeeds {
    result.found == audit.defects_on(pages).size
      and result.found_by_others == result.found - overlap.found
      and result.found_on_all_pages == audit.defects().size
  }

  // The remainder is the main estimator's answer, less what others have already found.
  claim if succeeds {
    result.remaining == max(estimators.unequal_skill(overlap) - result.found_by_others, 0)
  }

  found = audit.defects_on(pages).size
  if not overlap.exists() { fail why_none(pages, found, overlap) }

  // The estimator counts what the compared auditors missed, and others may have found some of that.
  found_by_others = found - overlap.found
  remaining = max(estimators.unequal_skill(overlap) - found_by_others, 0)
  Estimate { found, found_by_others, remaining, found_on_all_pages: audit.defects().size }
}

// Whether the total is only a minimum, since other auditors have found all that the compared ones
// are thought to have missed. A remainder of 0 then doesn't mean that the pages are clean.
pub fn Estimate.is_minimum(self) -> Bool {
  // Other claims call this, so a slip here mustn't be able to change what they mean.
  claim result == (@found_by_others > 0 and @remaining == 0)

  @found_by_others > 0 and @remaining == 0
}

pub fn Estimate.total(self) -> Int { @found + @remaining }

pub fn Estimate.total_with_other_pages(self) -> Int { @found_on_all_pages + @remaining }

fn why_none(pages: Set<Text>, found: Size, overlap: Overlap) -> NoEstimate {
  if pages.is_empty() { return :no_shared_pages }
  if found == 0 { return :nothing_found }
  if overlap.found == 0 { :only_others_found } else { :no_overlap }
}
