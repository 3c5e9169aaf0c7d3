// Words the report on the shared pages.
import ./advice { Forecast, ReasonedVerdict, Threshold }
import ./analysis { Analysis, Conclusions }
import ./audit { Audit }
import ./estimate { Estimate, NoEstimate }
import ./estimators
import ./interval { Interval }
import ./layout { grid, paragraph, section, stack }
import ./overlap { Overlap, found_by_exactly, in_common }
import ./sample { Sample }
import ./warnings
import ./wording

pub fn write(submitted: Audit, compared: Set<Text>, worth: Threshold) -> Text {
  analyzed = Analysis(submitted, compared, worth)
  Analysis { merged, sample, overlap, outcome } = analyzed
  evidence: List<Text> = [
    scope_section(merged, sample),
    wording.warning_section(warnings.on_shared_pages(submitted, analyzed)),
    overlap_section(sample, overlap),
  ]

  conclusions: List<Text> = match outcome {
    :no_estimate(reason) => no_estimate_sections(reason, compared.size)
    :estimated(figures) => [
      estimate_section(figures.estimate, figures.range, overlap),
      wording.category_section(figures.categories, ["Found", "Once", "Twice"], category => {
        [category.found, category.once(), category.twice]
      }),
      advice_section(figures, overlap, worth, analyzed.pages_left_out()),
    ]
  }

  stack(evidence + conclusions)
}

fn scope_section(audit: Audit, sample: Sample) -> Text {
  pages = audit.pages()
  var left_out: List<List<Text>> = [["Page left out", "Not checked by"]]
  for page in pages.difference(sample.pages) {
    skipped_by = sample.auditors.filter(auditor => not audit.has_checked(auditor, page))
    left_out.push([page, skipped_by.keys().join(", ")])
  }

  summary: List<List<Text>> = [
    ["Auditors compared", sample.auditors.keys().join(", ")],
    ["Pages they all checked", "{sample.pages.size} of {pages.size} (the shared pages)"],
    ["Defects on all pages", "{audit.defects().size}"],
  ]

  section("Scope", [grid(summary, 0), if left_out.size > 1 { grid(left_out, 0) } else { "" }])
}

fn overlap_section(sample: Sample, overlap: Overlap) -> Text {
  if overlap.found == 0 { return "" }

  var frequencies: List<List<Text>> = [["Found by exactly", "Defects"]]
  for count in 1..=sample.auditors.size {
    frequencies.push([count.with_noun("auditor"), "{found_by_exactly(sample, count)}"])
  }

  section("Overlap on the shared pages", [auditor_table(sample, overlap), grid(frequencies, 1)])
}

fn auditor_table(sample: Sample, overlap: Overlap) -> Text {
  headings: List<Text> = ["Auditor", "Found", "Alone"]
  var rows: List<List<Text>> = [headings + sample.auditors.map(auditor => "With {auditor}")]
  for at, counts in in_common(sample) {
    var row: List<Text> = [sample.auditors.key_at(at), "{counts[at]}", "{overlap.alone[at]}"]
    for other, count in counts {
      row.push(if other == at { "-" } else { "{count}" })
    }

    rows.push(row)
  }

  grid(rows, sample.auditors.size + 2)
}

fn no_estimate_sections(reason: NoEstimate, auditor_count: Size) -> List<Text> {
  (why, next_step) = match reason {
    :no_shared_pages => (
      "no page was checked by every compared auditor",
      "Have the auditors check the same pages"
        + if auditor_count > 2 { ", or compare fewer of them with --auditor." } else { "." },
    )
    :nothing_found => (
      "the compared auditors found nothing on the shared pages",
      "The pages may be clear, or the auditors may share a blind spot.",
    )
    :only_others_found => (
      "only auditors outside the comparison found defects on the shared pages",
      "The compared auditors missed them all, so more may remain.",
    )
    :no_overlap => (
      "no two of the compared auditors found the same defect on the shared pages",
      "Check for undeclared duplicates. If there are none, many defects may remain, so review again.",
    )
  }

  [
    section("Estimate", [paragraph("No total is offered, because {why}.")]),
    section("Advice", [paragraph("{wording.verdict_sentence(:unclear)} {next_step}")]),
  ]
}

fn estimate_section(estimate: Estimate, range: Interval, overlap: Overlap) -> Text {
  shown_range: Interval? = if estimate.is_minimum() { none } else { range }
  section("Estimate for the shared pages", [
    wording.totals(estimate.found, estimate.remaining, estimate.total(), shown_range),
    wording.thin_overlap_note(overlap.is_thin()),
    other_auditors_note(estimate),
    other_pages_note(estimate),
    estimator_table(overlap),
  ])
}

fn other_auditors_note(estimate: Estimate) -> Text {
  if estimate.found_by_others == 0 { return "" }
  effect = if estimate.is_minimum() {
    "That uses up the estimated remainder, so the total is only a minimum."
  } else {
    "The remainder has been lowered to match."
  }

  count = estimate.found_by_others.with_noun("defect")
  paragraph("Those found include {count} that only auditors outside the comparison saw. {effect}")
}

fn other_pages_note(estimate: Estimate) -> Text {
  elsewhere = estimate.found_on_all_pages - estimate.found
  if elsewhere == 0 { return "" }
  paragraph(
    "With the {elsewhere.with_noun("defect")} found only on pages left out, the total is "
      + "{estimate.total_with_other_pages()}. What remains on those pages isn't estimated."
  )
}

fn estimator_table(overlap: Overlap) -> Text {
  skill = if overlap.auditor_count() == 2 { "Chapman" } else { "Chao Mt" }
  rows: List<List<Text>> = [
    ["Estimator", "Missed", "Allows for"],
    [skill, "{estimators.unequal_skill(overlap)}", "auditors of unequal skill (used above)"],
    ["Chao Mh", "{estimators.unequal_difficulty(overlap)}", "defects of unequal difficulty"],
    ["Jackknife", "{estimators.jackknife(overlap)}", "defects of unequal difficulty"],
  ]

  grid(rows, 1)
}

fn advice_section(
  figures: Conclusions,
  overlap: Overlap,
  worth: Threshold,
  pages_left_out: Int,
) -> Text {
  Conclusions { estimate, range, verdict, .. } = figures
  forecast = Forecast(estimate, range, overlap)
  section("Advice", [
    paragraph(verdict_with_reason(verdict)),
    if verdict is :not_worthwhile and pages_left_out > 0 {
      paragraph(wording.limit_of_stop(pages_left_out))
    } else {
      ""
    },
    if estimate.is_minimum() {
      ""
    } else {
      wording.forecast_note(forecast, worth, "the shared pages", "the range")
    },
  ])
}

fn verdict_with_reason(verdict: ReasonedVerdict) -> Text {
  sentence = wording.verdict_sentence(verdict.without_reason())
  match verdict {
    :worthwhile | :not_worthwhile => sentence
    :unclear(:minimum) => "{sentence} Compare all of the auditors to find out."
    :unclear(:thin_overlap) => "{sentence} The overlap is too thin to rule it out."
    :unclear(:many_remain) => "{sentence} Over a fifth of the defects likely remain."
    :unclear(:wide_range) => {
      wording.verdict_sentence(:unclear, ", if the remainder is toward the top of its range")
    }
  }
}
