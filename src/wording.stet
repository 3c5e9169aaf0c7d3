// The sentences and blocks that more than one output prints. The two reports and the line take them
// from here, and nothing from each other.
import ./advice { Forecast, Threshold, Verdict }
import ./categories { Category }
import ./interval { Interval }
import ./layout { grid, paragraph, section, stack }

pub fn warning_section(messages: [Text]) -> Text {
  section("Check the input", messages.map(message => paragraph(message)))
}

// The main figures, with the caution that follows every total. A minimum has no range.
pub fn totals(found: Size, remaining: Size, total: Int, range: Interval?) -> Text {
  remark = range.map(ends => "(95% range: about {ends.low} to {ends.high})") else "or more"
  figures: List<List<Text>> = [
    ["Distinct defects found", "{found}"],
    ["Likely remaining", "{remaining}", remark],
    ["Estimated total", "{total}"],
  ]

  stack([
    grid(figures, 1),
    paragraph("These figures run low if some defects are much harder to find than others."),
  ])
}

pub const thin_overlap = "The overlap is thin, so these figures are rough and probably too low."

pub fn thin_overlap_note(is_thin: Bool) -> Text {
  if not is_thin { return "" }
  paragraph(thin_overlap)
}

// Between each category's name and its share come the counts that these headings name.
pub fn category_section(
  categories: [Category],
  headings: [Text],
  counts: fn(Category) -> List<Size>,
) -> Text {
  var rows: List<List<Text>> = [["Category"] + headings + ["Remaining"]]
  for category in categories {
    figures = counts(category) + [category.remaining]
    var row: List<Text> = [category.name] + figures.map(figure => "{figure}")
    if not category.has_overlap { row.push("(a guess: no overlap)") }
    rows.push(row)
  }

  caution = paragraph("Shares are rounded, so a 0 doesn't mean that a category is clear.")
  section("Likely remainder by category", [
    grid(rows, headings.size + 1),
    if categories.any(category => category.remaining == 0) { caution } else { "" },
  ])
}

// A proviso goes at the end of the sentence, so it starts with a comma.
pub fn verdict_sentence(verdict: Verdict, proviso: Str = "") -> Text {
  conclusion = match verdict {
    :worthwhile => "is worthwhile"
    :unclear => "may be worthwhile"
    :not_worthwhile => "is not worthwhile, unless it uses a different method"
  }

  "Another review {conclusion}{proviso}."
}

pub fn limit_of_stop(pages_left_out: Int) -> Text {
  left_out = pages_left_out.with_noun("page")
  "That's only for the shared pages. The {left_out} left out may still need one."
}

// `pages` names the pages that the forecast covers, and `range` their range or ranges.
pub fn forecast_note(forecast: Forecast, worth: Threshold, pages: Str, range: Str) -> Text {
  paragraph(
    "One more auditor like these should find about {forecast.likely} new defects on {pages}, or "
      + "{forecast.at_top} at the top of {range}. A review counts as worthwhile if it finds at "
      + "least {worth}."
  )
}
