import server/scenarios
import ./sample { Sample }
import ./testing/audits { audit_of, set_of, two_auditors }
import ./testing/command { run_on, run_with_outsider, says, with_tool }

fn estimate_of(checked: [Str], findings: [Str]) -> Estimate {
  audit = audit_of(checked, findings)
  sample = Sample(audit, set_of("ann bob"))
  Estimate(audit, sample.pages, Overlap(sample))
}

test "the total is what was found plus what remains" {
  findings = ["ann / both", "bob / both", "ann / a1", "ann / a2", "bob / b1", "bob / b2"]
  estimate = estimate_of(["ann /", "bob /"], findings)
  expect (estimate.found, estimate.remaining, estimate.total()) == (5, 2, 7)
}

test "each reason for offering no total" {
  expect estimate_of(["ann /a", "bob /b"], ["ann /a d1", "bob /b d1"]) fails :no_shared_pages
  expect estimate_of(["ann /", "bob /"], []) fails :nothing_found
  expect estimate_of(["ann /", "bob /"], ["ann / d1"]) fails :no_overlap
  expect estimate_of(["ann /", "bob /"], ["ann / d1", "ann / d1", "bob / d2"]) fails :no_overlap
}

test "what an auditor outside the comparison found isn't remaining, and is in the total" {
  checked = ["ann /", "bob /", "cy / /b"]
  findings: List<Str> = ["ann / both", "bob / both", "ann / a1", "ann / a2", "bob / b1", "bob / b2"]
  lowered = estimate_of(checked, findings + ["cy / a1", "cy / c1", "cy /b c2"])
  expect lowered == Estimate { found: 6, found_by_others: 1, remaining: 1, found_on_all_pages: 7 }
  expect not lowered.is_minimum()

  used_up = estimate_of(checked, findings + ["cy / c1", "cy / c2", "cy / c3"])
  expect used_up.total() == 8 and used_up.is_minimum()
}

test "without overlap, the report says why there's no total" with scenarios {
  (checked, findings, why) = each(
    ("Ann,/a\nBob,/b\n", "Ann,/a,d1\nBob,/b,d1\n", "no page was checked by every"),
    (two_auditors, "", "the compared auditors found nothing"),
    (two_auditors, "Ann,/,d1\nAnn,/,d1\nBob,/,d2\n", "no two of the compared auditors"),
  )

  with_tool(() => {
    outcome = run_on(checked, findings)
    expect says(outcome, "No total is offered, because {why}")
    expect outcome.stdout.count("total") == 1
    expect says(outcome, "Another review may be worthwhile.")
  })
}

test "pages aren't said to be clear when an outside auditor found defects there" with scenarios {
  with_tool(() => {
    outcome = run_on("{two_auditors}Cy,/\n", "Cy,/,d1\n", "--auditor Ann --auditor Bob")
    expect not says(outcome, "may be clear")
    expect says(outcome, "because only auditors outside the comparison found defects")
  })
}

test "the remainder and its range come down by what an outside auditor found" with scenarios {
  (new_defects, remaining) = each(
    (0, "10 (95% range: about 3 to 31)"),
    (2, "8 (95% range: about 1 to 29)"),
    (9, "1 (95% range: about 0 to 22)"),
    (10, "0 or more"),
  )

  with_tool(() => {
    expect says(run_with_outsider(new_defects), "Likely remaining {remaining} Estimated total 39 ")
  })
}

test "the report says what an outside auditor's finds did to the estimate" with scenarios {
  with_tool(() => {
    expect says(run_with_outsider(2), "The remainder has been lowered to match.")
    expect says(
      run_with_outsider(10),
      "may be worthwhile. Compare all of the auditors to find out.",
    )
  })
}
