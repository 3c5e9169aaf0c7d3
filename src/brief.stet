// Gives the answer in one line, for --brief. It starts from the same analysis as the full report.
import ./advice { Threshold, Verdict }
import ./analysis { Analysis }
import ./audit { Audit, is_page }
import ./census
import ./sample { is_shared }
import ./site { Site }
import ./warnings
import ./wording

pub data Brief {
  found: Size,  // Distinct defects that anyone found on any page.
  figures: Figures?,
  verdict: Verdict,
  pages_left_out: Int,  // Those that the remainder and the verdict don't cover.
  has_warnings: Bool,
}

pub data Figures { remaining: Size, total: Int, is_minimum: Bool, is_thin: Bool }

pub fn of_shared_pages(submitted: Audit, compared: Set<Text>, worth: Threshold) -> Brief {
  require compared.size >= 2

  claim counts_every_defect(result, submitted), has_safe_verdict(result)
  claim (result.figures is not none) == census.has_overlap(submitted, compared)

  // No page drops out of the estimate without being counted as left out.
  claim (result.pages_left_out > 0) == any page: Text {
    is_page(submitted, page) and not is_shared(submitted, compared, page)
  }

  // The figures and the verdict are those that the full report is made from.
  claim if Analysis(submitted, compared, worth) returns full and full.outcome is :estimated(own) {
    result.figures is some(figures)
      and figures.remaining == own.estimate.remaining
      and figures.total == own.estimate.total_with_other_pages()
      and figures.is_minimum == own.estimate.is_minimum()
      and (result.verdict is :worthwhile) == (own.verdict is :worthwhile)
      and (result.verdict is :not_worthwhile) == (own.verdict is :not_worthwhile)
  }

  analyzed = Analysis(submitted, compared, worth)
  without_total = Brief {
    found: analyzed.merged.defects().size,
    figures: none,
    verdict: :unclear,
    pages_left_out: analyzed.pages_left_out(),
    has_warnings: not warnings.on_shared_pages(submitted, analyzed).is_empty(),
  }

  :estimated(conclusions) = analyzed.outcome else return without_total
  estimate = conclusions.estimate
  Brief {
    ..without_total,
    figures: Figures {
      remaining: estimate.remaining,
      total: estimate.total_with_other_pages(),  // The shared pages' total could be below `found`.
      is_minimum: estimate.is_minimum(),
      is_thin: analyzed.overlap.is_thin(),
    },
    verdict: conclusions.verdict.without_reason(),
  }
}

pub fn of_site(submitted: Audit, compared: Set<Text>, worth: Threshold) -> Brief {
  claim counts_every_defect(result, submitted), has_safe_verdict(result)

  // The figures and the verdict are those that the full report is made from.
  claim if Site(submitted, compared, worth) returns full {
    result.verdict == full.verdict and match (result.figures, full.estimate) {
      (some(figures), some(own)) => figures.remaining == own.remaining
        and figures.total == own.total()
        and figures.is_minimum == own.is_minimum()
      (none, none) => true
      else => false
    }
  }

  site = Site(submitted, compared, worth)
  Brief {
    found: site.found(),
    figures: site.estimate.map(estimate => Figures {
      remaining: estimate.remaining,
      total: estimate.total(),
      is_minimum: estimate.is_minimum(),
      is_thin: estimate.is_thin,
    }),
    verdict: site.verdict,
    pages_left_out: 0,
    has_warnings: not warnings.on_site(submitted, site).is_empty(),
  }
}

// Whether any total is the distinct defects handed in plus the remainder, and so never below them.
spec fn counts_every_defect(brief: Brief, submitted: Audit) -> Bool {
  brief.found == census.defects(submitted).size and match brief.figures {
    some(figures) =>
      figures.total == brief.found + figures.remaining and figures.total >= brief.found
    none => true
  }
}

// Whether the verdict is left open with no total, and isn't to stop on a mere minimum.
spec fn has_safe_verdict(brief: Brief) -> Bool {
  match brief.figures {
    some(figures) => not (figures.is_minimum and brief.verdict is :not_worthwhile)
    none => brief.verdict is :unclear
  }
}

pub fn Brief.line(self) -> Text {
  // A total never passes for the whole site's while pages were left out.
  claim if @figures is not none and @pages_left_out > 0 {
    result.contains(" left out isn't estimated.")
  }

  var sentences: List<Text> = ["Defects found: {@found}."]
  if @figures is some(figures) {
    sentences.push("Likely remaining: {figures.remaining}. Estimated total: {figures.total}.")
    if @pages_left_out > 0 {
      left_out = @pages_left_out.with_noun("page")
      sentences.push("What remains on the {left_out} left out isn't estimated.")
    }

    if figures.is_minimum { sentences.push("The total is only a minimum.") }
    if figures.is_thin { sentences.push(wording.thin_overlap) }
  } else {
    sentences.push("No total is offered.")
  }

  sentences.push(wording.verdict_sentence(@verdict))
  if @verdict is :not_worthwhile and @pages_left_out > 0 {
    sentences.push(wording.limit_of_stop(@pages_left_out))
  }

  if @has_warnings { sentences.push("Check the input: see the full report.") }
  sentences.join(" ") + "\n"
}
