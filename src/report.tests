// Checks the whole printed report, with its owner's cases and then against a slow model.
import random
import server/scenarios
import ./testing/audits { two_auditors }
import ./testing/command { run_on, says, with_tool }
import ./testing/printed { prose }
import ./testing/report_model { Model, model_of, rounded }
import ./testing/small_audits { random_small_audit, report_on }

test "the scope names the compared auditors, and each page that's left out" with scenarios {
  checked = "{two_auditors}Ann,/clean\nCy,/\n"
  with_tool(() => {
    outcome = run_on(checked, "Bob,/stray,d1\n", "--auditor Ann --auditor Bob")
    expect says(
      outcome,
      "Auditors compared Ann, Bob Pages they all checked 1 of 3 (the shared pages)",
    )
    expect says(outcome, "Not checked by /clean Bob /stray Ann, Bob Check the input")
  })
}

test "the report says that its figures can run low" with scenarios {
  with_tool(() => {
    expect says(
      run_on(two_auditors, "Ann,/,d1\nBob,/,d1\n"),
      "Estimated total 1 These figures run low if some defects are much harder to find than "
        + "others. The overlap is thin",
    )
  })
}

// For each line of the report that starts with the label, its word at this position, as a number.
fn figures(report: Str, label: Str, position: Int) -> List<Int> {
  rows = report.lines().filter(line => line.starts_with("  {label}  "))
  rows.map(row => row.words().list()[position].to_int() else panic("expected a number"))
}

// The report's lines, each with single spaces between its words.
fn rows_of(report: Str) -> List<Text> { report.lines().map(line => prose(line)) }

fn check_overlap(report: Str, model: Model) {
  rows = rows_of(report)
  expect rows.has("Defects on all pages {model.found_on_site}")
  if model.defects.all(defect => defect.finders.is_empty()) { return }

  for auditor in model.auditors {
    own = model.defects.filter(defect => defect.finders.has(auditor))
    alone = own.count(defect => defect.finders.size == 1)
    in_common = model.auditors.map(other => {
      if other == auditor { "-" } else { "{own.count(defect => defect.finders.has(other))}" }
    })

    expect rows.has("{auditor} {own.size} {alone} {in_common.join(" ")}")
  }

  for count in 1..=model.auditors.size {
    expect rows.has("{count.with_noun("auditor")} {model.found_by(count)}")
  }
}

fn check_estimate(report: Str, model: Model) {
  (found, remaining) = (model.defects.size, model.remaining())
  expect figures(report, "Distinct defects found", 3) == [found]
  expect figures(report, "Likely remaining", 2) == [remaining]
  expect figures(report, "Estimated total", 2) == [found + remaining]

  // Every total has the caution straight after it, in a paragraph of its own.
  caution = "These figures run low if some defects are much harder to find than others."
  expect rows_of(report).join("\n").contains("Estimated total {found + remaining}\n\n{caution}\n\n")

  (t, f1, f2) = (model.auditors.size, model.found_by(1), model.found_by(2))
  expect rows_of(report)
    .any(row => row.starts_with("{if t == 2 { "Chapman" } else { "Chao Mt" }} {model.missed()} "))
  expect figures(report, "Chao Mh", 2) == [rounded((t - 1) * f1 * (f1 - 1), 2 * t * (f2 + 1))]
  expect figures(report, "Jackknife", 1) == [rounded((t - 1) * f1, t)]

  text = prose(report)
  elsewhere = (model.found_on_site - found).with_noun("defect")
  site_total = model.found_on_site + remaining
  expect text.contains(
    "With the {elsewhere} found only on pages left out, the total is {site_total}."
  ) == (model.found_on_site > found)

  by_others = model.found_by(0)
  is_minimum = by_others > 0 and remaining == 0
  expect text.contains("include {by_others.with_noun("defect")} that only auditors outside")
    == (by_others > 0)
  expect text.contains("the total is only a minimum") == is_minimum
  expect text.contains("top of the range") == not is_minimum
  expect text.contains("95% range") == not is_minimum

  is_thin = model.defects.sum(defect => max(defect.finders.size - 1, 0)) < 7
  expect text.contains("The overlap is thin") == is_thin
  expect text.contains("Another review is worthwhile")
    == (remaining > 0 and remaining * f1 >= t * remaining + f1)
  if is_thin or is_minimum { expect not text.contains("not worthwhile") }
}

fn check_categories(report: Str, model: Model) {
  kinds = List.filled_by(3, kind => {
    Model { ..model, defects: model.defects.filter(defect => defect.category == kind) }
  })

  weights = kinds.map(kind => kind.weight())
  shares = List.filled_by(3, at => figures(report, "kind{at}", 4).sum())
  expect shares.sum() == model.remaining()
  for at, kind in kinds {
    counts = "{kind.defects.size} {kind.found_by(1)} {kind.found_by(2)} {shares[at]}"
    mark = if kind.has_overlap() { "" } else { " (a guess: no overlap)" }
    expected: List<Text> = if kind.defects.is_empty() { [] } else { ["kind{at} {counts}{mark}"] }
    expect rows_of(report).filter(row => row.starts_with("kind{at} ")) == expected

    // A share is the exact proportion, rounded up or down.
    if model.remaining() > 0 {
      expect (F64(shares[at]) - F64(model.remaining()) * weights[at] / weights.sum()).abs() < 1.0
    }
  }
}

test "the printed figures match a slow model" {
  var rng = random.new(1), estimates = 0
  for _ in 0..800 {
    small = random_small_audit(edit rng)
    (report, model) = (report_on(small), model_of(small))
    check_overlap(report, model)
    if not model.has_overlap() {
      expect report.contains("No total is offered") and report.count("total") == 1
      expect not report.contains("These figures")
      expect report.contains("Another review may be worthwhile.")
        and report.count("worthwhile") == 1
      continue
    }

    estimates += 1
    check_estimate(report, model)
    check_categories(report, model)
  }

  expect 100 <= estimates <= 700  // Each outcome was tried at least 100 times.
}
