// Estimates one group of pages, as a comparison of its own.
import ./advice { Forecast, Threshold, few_remain }
import ./analysis { Analysis, Conclusions }
import ./audit { Audit, Finding }
import ./categories { Category }
import ./groups { Group }
import ./overlap { Overlap }
import ./sample { is_shared }

pub data Comparison {
  group: Group,
  defects: Set<Text>,  // Those that count in this group.
  estimate: GroupEstimate?,
  categories: List<Category>,
}

pub data GroupEstimate { overlap: Overlap, figures: Conclusions }

// The findings are those that count in this group, after duplicates are merged.
pub fn Comparison.new(group: Group, findings: [Finding], worth: Threshold) -> Comparison {
  claim identical(result.group, group)
  claim every id: Text {
    result.defects.has(id) == any finding in findings { finding.defect == id }
  }

  // Only the group's own auditors are compared, and an estimate needs an overlap between two of
  // them.
  claim if result.estimate is some(own) { own.overlap.alone.size == group.auditors.size }
  claim (result.estimate is not none) == has_overlap(group, findings)

  // A group is never told to stop on a mere minimum, or while much of it remains.
  claim if result.estimate is some(own) and own.figures.verdict is :not_worthwhile {
    not result.is_minimum()
      and few_remain(own.figures.estimate.found, own.figures.estimate.remaining, worth)
  }

  audit = audit_of(group, findings)
  estimate = estimate_of(audit, group.auditors, worth)
  listed = match estimate {
    some(own) => own.figures.categories
    none => categories.without_estimate(audit, group.pages)
  }

  Comparison { group, defects: audit.defects(), estimate, categories: listed }
}

pub spec fn has_overlap(group: Group, findings: [Finding]) -> Bool {
  any first in findings {
    any second in findings {
      first.defect == second.defect
        and first.auditor != second.auditor
        and group.auditors.has(first.auditor)
        and group.pages.has(first.page)
        and group.auditors.has(second.auditor)
        and group.pages.has(second.page)
    }
  }
}

// An audit of just this group, so that the work on it doesn't grow with the rest of the site.
fn audit_of(group: Group, findings: [Finding]) -> Audit {
  claim result.findings == findings and result.duplicates.is_empty()
  claim every page: Text {
    if not group.auditors.is_empty() {
      is_shared(result, group.auditors, page) == group.pages.has(page)
    }
  }

  Audit { checked: Map.of(group.auditors.keys(), auditor => (auditor, group.pages)), findings }
}

fn estimate_of(audit: Audit, auditors: Set<Text>, worth: Threshold) -> GroupEstimate? {
  if auditors.size < 2 { return none }
  analyzed = Analysis(audit, auditors, worth)
  :estimated(figures) = analyzed.outcome else return none
  GroupEstimate { overlap: analyzed.overlap, figures }
}

// What this group adds to the site's remainder.
pub fn Comparison.remaining(self) -> Size {
  if @estimate is some(estimate) { estimate.remaining() } else { 0 }
}

// Whether what this group adds to the site's total is only a minimum. It is if its estimate is, or
// if it has none and so adds just what was found. Otherwise the report calls its estimate "full".
pub fn Comparison.is_minimum(self) -> Bool {
  claim result
    == (@estimate is none or (@estimate is some(own) and own.figures.estimate.is_minimum()))

  estimate = @estimate else return true
  estimate.figures.estimate.is_minimum()
}

// There's no forecast from a mere minimum.
pub fn Comparison.forecast(self) -> Forecast? {
  if @is_minimum() { return none }
  @estimate.map(own => Forecast(own.figures.estimate, own.figures.range, own.overlap))
}

pub fn Comparison.says_stop(self) -> Bool {
  @estimate is some(estimate) and estimate.figures.verdict is :not_worthwhile
}

pub fn GroupEstimate.remaining(self) -> Size { @figures.estimate.remaining }
