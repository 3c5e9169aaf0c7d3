// Words the report on the whole site, for --site.
import ./advice { Threshold }
import ./audit { Audit }
import ./comparison { Comparison }
import ./layout { grid, paragraph, section, stack }
import ./reviews { Review }
import ./site { Site }
import ./site_estimate { SiteEstimate }
import ./warnings
import ./wording

pub fn write(submitted: Audit, compared: Set<Text>, worth: Threshold) -> Text {
  site = Site(submitted, compared, worth)
  stack([
    scope_section(site, compared, submitted.pages().size),
    wording.warning_section(warnings.on_site(submitted, site)),
    group_section(site.comparisons),
    section("Estimate for the whole site", estimate_blocks(site.estimate)),
    if site.estimate is some(estimate) {
      wording.category_section(estimate.categories, ["Found"], category => [category.found])
    } else {
      ""
    },
    advice_section(site, worth),
    section("Where to look next", site.next.map(review => review_paragraph(review))),
  ])
}

fn scope_section(site: Site, compared: Set<Text>, page_count: Size) -> Text {
  estimated = site.comparisons.sum(comparison => {
    if comparison.estimate is none { 0 } else { comparison.group.pages.size }
  })

  summary: List<List<Text>> = [
    ["Auditors compared", compared.keys().join(", ")],
    ["Pages with an estimate", "{estimated} of {page_count}"],
    ["Defects on all pages", "{site.found()}"],
  ]

  section("Scope", [grid(summary, 0)])
}

fn group_section(comparisons: [Comparison]) -> Text {
  var rows: List<List<Text>> = [["Checked by", "Pages", "Found", "Remaining"]]
  for comparison in comparisons {
    group = comparison.group
    names: Text = if group.auditors.is_empty() {
      "(nobody)"
    } else {
      group.auditors.keys().join(", ")
    }

    (remaining, remark) = remainder_cells(comparison)
    rows.push([names, "{group.pages.size}", "{comparison.defects.size}", remaining, remark])
  }

  section("Groups of pages", [grid(rows, 3)])
}

fn remainder_cells(comparison: Comparison) -> (Text, Text) {
  if comparison.group.auditors.size < 2 { return ("-", "(needs two auditors)") }
  estimate = comparison.estimate else return ("-", "(no overlap)")
  range = estimate.figures.range
  remark: Text = if comparison.is_minimum() {
    "or more"
  } else {
    "(about {range.low} to {range.high})"
  }

  ("{estimate.remaining()}", remark)
}

fn estimate_blocks(offered: SiteEstimate?) -> List<Text> {
  estimate = offered
    else return [paragraph("No total is offered, because no group of pages has any overlap.")]
  minimum = paragraph("Not every page has a full estimate, so the total is only a minimum.")
  [
    wording.totals(estimate.found, estimate.remaining, estimate.total(), estimate.range),
    wording.thin_overlap_note(estimate.is_thin),
    if estimate.is_minimum() { minimum } else { "" },
  ]
}

fn advice_section(site: Site, worth: Threshold) -> Text {
  note = site.forecast.map(forecast => {
    wording.forecast_note(forecast, worth, "the pages with a full estimate", "their ranges")
  })

  section("Advice", [paragraph(wording.verdict_sentence(site.verdict)), note else ""])
}

fn review_paragraph(review: Review) -> Text {
  auditor = review.auditor else "someone new"
  expected = review.expected.map(count => "about {count} new defects") else "yield unknown"
  paragraph("Send {auditor} ({expected}) to: {review.group.pages.keys().join(", ")}")
}
