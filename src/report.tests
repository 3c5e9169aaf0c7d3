// Checks the whole printed report, with its owner's cases and then against a slow model.
import random
import server/scenarios { CommandResult, write_file }
import ./testing/audits { audit_with, checked_rows, found_by, two_auditors }
import ./testing/command { run_on, says, with_category, with_tool }
import ./testing/printed { prose }
import ./testing/report_model { Model, model_of, rounded }
import ./testing/small_audits { random_small_audit, report_on }

test "a page left out, an outside auditor and a reused id" with scenarios {
  checked = "Ann,/\nAnn,/pay\nAnn,/news\nBob,/\nBob,/pay\nCy,/\n"
  findings = found_by("Ann Bob", 5)
    + found_by("Ann", 5)
    + found_by("Bob", 4)
    + found_by("Cy", 2)
    + found_by("Ann Bob", 2, "/pay", "forms")
    + found_by("Ann", 2, "/pay", "forms")
    + found_by("Bob", 3, "/pay", "forms")
    + found_by("Ann", 3, "/news", "video")
    + "Ann,/,footer,\nBob,/pay,footer,\n"
  expected = """
    Scope
      Auditors compared       Ann, Bob
      Pages they all checked  2 of 3 (the shared pages)
      Defects on all pages    27

      Page left out  Not checked by
      /news          Bob

    Check the input
      "footer" counts as one defect, though its finders (Ann, Bob) each saw it on
      a different page.

    Overlap on the shared pages
      Auditor  Found  Alone  With Ann  With Bob
      Ann         15      7         -         8
      Bob         15      7         8         -

      Found by exactly  Defects
      1 auditor              14
      2 auditors              8

    Estimate for the shared pages
      Distinct defects found  24
      Likely remaining         3  (95% range: about 0 to 19)
      Estimated total         27

      These figures run low if some defects are much harder to find than others.

      Those found include 2 defects that only auditors outside the comparison saw.
      The remainder has been lowered to match.

      With the 3 defects found only on pages left out, the total is 30. What
      remains on those pages isn't estimated.

      Estimator  Missed  Allows for
      Chapman         5  auditors of unequal skill (used above)
      Chao Mh         5  defects of unequal difficulty
      Jackknife       7  defects of unequal difficulty

    Likely remainder by category
      Category       Found  Once  Twice  Remaining
      (no category)      1     0      1          0
      forms              7     5      2          1
      keys              16     9      5          2

      Shares are rounded, so a 0 doesn't mean that a category is clear.

    Advice
      Another review is worthwhile.

      One more auditor like these should find about 2.1 new defects on the shared
      pages, or 5.1 at the top of the range. A review counts as worthwhile if it
      finds at least 1.

    """

  with_tool(() => {
    outcome = run_on(checked, findings, "--auditor Ann --auditor Bob", with_category)
    expect outcome == CommandResult { exit_code: 0, stdout: expected }
  })
}

test "shared pages that need no more reviews, and two pages left out" with scenarios {
  findings = found_by("Ann Bob", 14) + found_by("Ann", 1) + found_by("Bob", 1)
  expected = """
    Scope
      Auditors compared       Ann, Bob
      Pages they all checked  1 of 3 (the shared pages)
      Defects on all pages    16

      Page left out  Not checked by
      /a             Bob
      /b             Ann

    Overlap on the shared pages
      Auditor  Found  Alone  With Ann  With Bob
      Ann         15      1         -        14
      Bob         15      1        14         -

      Found by exactly  Defects
      1 auditor               2
      2 auditors             14

    Estimate for the shared pages
      Distinct defects found  16
      Likely remaining         0  (95% range: about 0 to 2)
      Estimated total         16

      These figures run low if some defects are much harder to find than others.

      Estimator  Missed  Allows for
      Chapman         0  auditors of unequal skill (used above)
      Chao Mh         0  defects of unequal difficulty
      Jackknife       1  defects of unequal difficulty

    Likely remainder by category
      Category  Found  Once  Twice  Remaining
      keys         16     2     14          0

      Shares are rounded, so a 0 doesn't mean that a category is clear.

    Advice
      Another review is not worthwhile, unless it uses a different method.

      That's only for the shared pages. The 2 pages left out may still need one.

      One more auditor like these should find about 0.0 new defects on the shared
      pages, or 0.6 at the top of the range. A review counts as worthwhile if it
      finds at least 2.

    """

  with_tool(() => {
    outcome = run_on("Ann,/\nAnn,/a\nBob,/\nBob,/b\n", findings, "--worth 2", with_category)
    expect outcome == CommandResult { exit_code: 0, stdout: expected }
  })
}

test "an outside auditor who uses up the remainder" with scenarios {
  findings = found_by("Ann Bob", 7)
    + found_by("Ann", 3)
    + found_by("Bob", 3)
    + found_by("Cy", 2, category: "forms")
  expected = """
    Scope
      Auditors compared       Ann, Bob
      Pages they all checked  1 of 1 (the shared pages)
      Defects on all pages    15

    Overlap on the shared pages
      Auditor  Found  Alone  With Ann  With Bob
      Ann         10      3         -         7
      Bob         10      3         7         -

      Found by exactly  Defects
      1 auditor               6
      2 auditors              7

    Estimate for the shared pages
      Distinct defects found  15
      Likely remaining         0  or more
      Estimated total         15

      These figures run low if some defects are much harder to find than others.

      Those found include 2 defects that only auditors outside the comparison saw.
      That uses up the estimated remainder, so the total is only a minimum.

      Estimator  Missed  Allows for
      Chapman         1  auditors of unequal skill (used above)
      Chao Mh         1  defects of unequal difficulty
      Jackknife       3  defects of unequal difficulty

    Likely remainder by category
      Category  Found  Once  Twice  Remaining
      forms         2     0      0          0  (a guess: no overlap)
      keys         13     6      7          0

      Shares are rounded, so a 0 doesn't mean that a category is clear.

    Advice
      Another review may be worthwhile. Compare all of the auditors to find out.

    """

  with_tool(() => {
    outcome =
      run_on(checked_rows("Ann Bob Cy"), findings, "--auditor Ann --auditor Bob", with_category)
    expect outcome == CommandResult { exit_code: 0, stdout: expected }
  })
}

test "a spreadsheet's export with a chain of duplicates" with scenarios {
  reports = found_by("ANN BOB", 7)
    + found_by("ANN", 3)
    + found_by("BOB", 3)
    + "ANN,/,label,forms\nANN,/,no-label,forms\nBOB,/,unlabelled,forms\n"
  rows = audit_with([], reports).findings.map(finding => {
    `"seen; twice, even";` + "{finding.category else ""}; {finding.defect} ;/;{finding.auditor}\r\n"
  })

  expected = """
    Scope
      Auditors compared       Ann, Bob
      Pages they all checked  1 of 1 (the shared pages)
      Defects on all pages    14

    Overlap on the shared pages
      Auditor  Found  Alone  With Ann  With Bob
      Ann         11      3         -         8
      Bob         11      3         8         -

      Found by exactly  Defects
      1 auditor               6
      2 auditors              8

    Estimate for the shared pages
      Distinct defects found  14
      Likely remaining         1  (95% range: about 0 to 8)
      Estimated total         15

      These figures run low if some defects are much harder to find than others.

      Estimator  Missed  Allows for
      Chapman         1  auditors of unequal skill (used above)
      Chao Mh         1  defects of unequal difficulty
      Jackknife       3  defects of unequal difficulty

    Likely remainder by category
      Category  Found  Once  Twice  Remaining
      forms         1     0      1          0
      keys         13     6      7          1

      Shares are rounded, so a 0 doesn't mean that a category is clear.

    Advice
      Another review may be worthwhile, if the remainder is toward the top of its
      range.

      One more auditor like these should find about 0.7 new defects on the shared
      pages, or 2.1 at the top of the range. A review counts as worthwhile if it
      finds at least 1.

    """

  with_tool(() => {
    write_file("same.csv", "defect,same_as\nlabel,no-label\nno-label,unlabelled\n")
    columns = "\u{feff}Note;Category;Defect;Page;Auditor\r"
    outcome = run_on(two_auditors, rows.join("") + ";;;;\r\n", "--duplicates same.csv", columns)
    expect outcome == CommandResult { exit_code: 0, stdout: expected }
  })
}

test "three auditors with no page in common" with scenarios {
  checked = "Ann,/a\nAnn,/b\nBob,/b\nBob,/c\nCy,/a\nCy,/c\n"
  expected = """
    Scope
      Auditors compared       Ann, Bob, Cy
      Pages they all checked  0 of 3 (the shared pages)
      Defects on all pages    2

      Page left out  Not checked by
      /a             Bob
      /b             Cy
      /c             Ann

    Estimate
      No total is offered, because no page was checked by every compared auditor.

    Advice
      Another review may be worthwhile. Have the auditors check the same pages, or
      compare fewer of them with --auditor.

    """

  with_tool(() => {
    outcome = run_on(checked, found_by("Ann Bob", 2, "/b"), columns: with_category)
    expect outcome == CommandResult { exit_code: 0, stdout: expected }
  })
}

test "defects that only an outside auditor found" with scenarios {
  findings = found_by("Cy", 2)
  expected = """
    Scope
      Auditors compared       Ann, Bob
      Pages they all checked  1 of 1 (the shared pages)
      Defects on all pages    2

    Estimate
      No total is offered, because only auditors outside the comparison found
      defects on the shared pages.

    Advice
      Another review may be worthwhile. The compared auditors missed them all, so
      more may remain.

    """

  with_tool(() => {
    outcome =
      run_on(checked_rows("Ann Bob Cy"), findings, "--auditor Ann --auditor Bob", with_category)
    expect outcome == CommandResult { exit_code: 0, stdout: expected }
  })
}

test "the scope names the compared auditors, and each page that's left out" with scenarios {
  checked = "{two_auditors}Ann,/clean\nCy,/\n"
  with_tool(() => {
    outcome = run_on(checked, "Bob,/stray,d1\n", "--auditor Ann --auditor Bob")
    expect says(
      outcome,
      "Auditors compared Ann, Bob Pages they all checked 1 of 3 (the shared pages)",
    )
    expect says(outcome, "Not checked by /clean Bob /stray Ann, Bob Check the input")
  })
}

test "the report says that its figures can run low" with scenarios {
  with_tool(() => {
    expect says(
      run_on(two_auditors, "Ann,/,d1\nBob,/,d1\n"),
      "Estimated total 1 These figures run low if some defects are much harder to find than "
        + "others. The overlap is thin",
    )
  })
}

// For each line of the report that starts with the label, its word at this position, as a number.
fn figures(report: Str, label: Str, position: Int) -> List<Int> {
  rows = report.lines().filter(line => line.starts_with("  {label}  "))
  rows.map(row => row.words().list()[position].to_int() else panic("expected a number"))
}

// The report's lines, each with single spaces between its words.
fn rows_of(report: Str) -> List<Text> { report.lines().map(line => prose(line)) }

fn check_overlap(report: Str, model: Model) {
  rows = rows_of(report)
  expect rows.has("Defects on all pages {model.found_on_all_pages}")
  if model.defects.all(defect => defect.finders.is_empty()) { return }

  for auditor in model.auditors {
    own = model.defects.filter(defect => defect.finders.has(auditor))
    alone = own.count(defect => defect.finders.size == 1)
    in_common = model.auditors.map(other => {
      if other == auditor { "-" } else { "{own.count(defect => defect.finders.has(other))}" }
    })

    expect rows.has("{auditor} {own.size} {alone} {in_common.join(" ")}")
  }

  for count in 1..=model.auditors.size {
    expect rows.has("{count.with_noun("auditor")} {model.found_by(count)}")
  }
}

fn check_estimate(report: Str, model: Model) {
  (found, remaining) = (model.defects.size, model.remaining())
  expect figures(report, "Distinct defects found", 3) == [found]
  expect figures(report, "Likely remaining", 2) == [remaining]
  expect figures(report, "Estimated total", 2) == [found + remaining]

  // Every total has the caution straight after it, in a paragraph of its own.
  caution = "These figures run low if some defects are much harder to find than others."
  expect rows_of(report).join("\n").contains("Estimated total {found + remaining}\n\n{caution}\n\n")

  (t, f1, f2) = (model.auditors.size, model.found_by(1), model.found_by(2))
  expect rows_of(report)
    .any(row => row.starts_with("{if t == 2 { "Chapman" } else { "Chao Mt" }} {model.missed()} "))
  expect figures(report, "Chao Mh", 2) == [rounded((t - 1) * f1 * (f1 - 1), 2 * t * (f2 + 1))]
  expect figures(report, "Jackknife", 1) == [rounded((t - 1) * f1, t)]

  text = prose(report)
  elsewhere = (model.found_on_all_pages - found).with_noun("defect")
  total_with_other_pages = model.found_on_all_pages + remaining
  expect text.contains(
    "With the {elsewhere} found only on pages left out, the total is {total_with_other_pages}."
  ) == (model.found_on_all_pages > found)

  by_others = model.found_by(0)
  is_minimum = by_others > 0 and remaining == 0
  expect text.contains("include {by_others.with_noun("defect")} that only auditors outside")
    == (by_others > 0)
  expect text.contains("the total is only a minimum") == is_minimum
  expect text.contains("top of the range") == not is_minimum
  expect text.contains("95% range") == not is_minimum

  is_thin = model.defects.sum(defect => max(defect.finders.size - 1, 0)) < 7
  expect text.contains("The overlap is thin") == is_thin
  expect text.contains("Another review is worthwhile")
    == (remaining > 0 and remaining * f1 >= t * remaining + f1)
  if is_thin or is_minimum { expect not text.contains("not worthwhile") }
}

fn check_categories(report: Str, model: Model) {
  kinds = List.filled_by(3, kind => {
    Model { ..model, defects: model.defects.filter(defect => defect.category == kind) }
  })

  weights = kinds.map(kind => kind.weight())
  shares = List.filled_by(3, at => figures(report, "kind{at}", 4).sum())
  expect shares.sum() == model.remaining()
  for at, kind in kinds {
    counts = "{kind.defects.size} {kind.found_by(1)} {kind.found_by(2)} {shares[at]}"
    mark = if kind.has_overlap() { "" } else { " (a guess: no overlap)" }
    expected: List<Text> = if kind.defects.is_empty() { [] } else { ["kind{at} {counts}{mark}"] }
    expect rows_of(report).filter(row => row.starts_with("kind{at} ")) == expected

    // A share is the exact proportion, rounded up or down.
    if model.remaining() > 0 {
      expect (F64(shares[at]) - F64(model.remaining()) * weights[at] / weights.sum()).abs() < 1.0
    }
  }
}

test "the printed figures match a slow model" {
  var rng = random.new(1), estimates = 0
  for _ in 0..800 {
    small = random_small_audit(edit rng)
    (report, model) = (report_on(small), model_of(small))
    check_overlap(report, model)
    if not model.has_overlap() {
      expect report.contains("No total is offered") and report.count("total") == 1
      expect not report.contains("These figures")
      expect report.contains("Another review may be worthwhile.")
        and report.count("worthwhile") == 1
      continue
    }

    estimates += 1
    check_estimate(report, model)
    check_categories(report, model)
  }

  expect 100 <= estimates <= 700  // Each outcome was tried at least 100 times.
}
