import random
import server/scenarios { CommandResult }
import ./testing/audits { found_by, overlap_of, ten_missed, two_auditors }
import ./testing/command { run_on, run_with_outsider, says, with_category, with_tool }
import ./testing/printed { prose }
import ./testing/report_model { model_of }
import ./testing/small_audits { random_small_audit, report_on }

fn verdict_for(
  overlap: Overlap,
  remaining: Size,
  worth: Threshold,
  found_by_others: Size = 0,
) -> ReasonedVerdict {
  found = overlap.found + found_by_others
  estimate = Estimate { found, found_by_others, remaining, found_on_all_pages: found }
  verdict(estimate, Interval(estimate, overlap), overlap, worth)
}

test "the verdict follows the threshold" {
  overlap = overlap_of([10, 10], twice: 9)
  expect "{Yield(overlap, 10)}" == "5.0"
  expect verdict_for(overlap, 10, worth: 5) == :worthwhile
  expect verdict_for(overlap, 10, worth: 6) == :unclear(:wide_range)
  expect verdict_for(overlap, 10, worth: 10) == :unclear(:many_remain)
  expect verdict_for(overlap, 10, worth: each(11, Int.max_value())) == :not_worthwhile
}

test "full agreement ends the reviews, unless it rests on too little or others found more" {
  expect verdict_for(overlap_of([0, 0], twice: 7), 0, worth: 1) == :not_worthwhile
  expect verdict_for(overlap_of([0, 0], twice: 6), 0, worth: 1) == :unclear(:thin_overlap)
  expect verdict_for(overlap_of([0, 0], twice: 7), 0, worth: 1, found_by_others: 1)
    == :unclear(:minimum)
}

test "a weak auditor who adds nothing to an expert's list doesn't end the reviews" {
  expect verdict_for(overlap_of([22, 0], twice: 8), 0, worth: 1) == :unclear(:wide_range)
}

test "millions of lone finds with one in common don't overflow" {
  overlap = overlap_of([2_500_000, 2_500_000], twice: 1)
  expect verdict_for(overlap, 3_125_000_000_000, worth: 1) == :worthwhile
}

test "--worth sets how many new defects a review has to find" with scenarios {
  findings = ten_missed()
  with_tool(() => {
    expect says(run_on(two_auditors, findings), "Another review is worthwhile")
    expect says(run_on(two_auditors, findings), "if it finds at least 1.")
    expect says(run_on(two_auditors, findings, "--worth 6"), "Another review may be worthwhile")
    expect says(run_on(two_auditors, findings, "--worth 10"), "Over a fifth of the defects")
    expect says(run_on(two_auditors, findings, "--worth 11"), "Another review is not worthwhile")
    expect run_on(two_auditors, findings, "--worth 0").exit_code == 2
  })
}

test "the advice goes by the lowered range" with scenarios {
  with_tool(() => {
    open = run_with_outsider(0, "--worth 7")
    expect says(open, "may be worthwhile, if the remainder is toward the top of its range.")
    expect says(open, "A review counts as worthwhile if it finds at least 7.")
    expect says(open, "about 5.0 new defects on the shared pages, or 7.5 at the top")

    settled = run_with_outsider(9, "--worth 7")
    expect says(settled, "Another review is not worthwhile")
    expect says(settled, "about 0.9 new defects on the shared pages, or 6.8 at the top")
  })
}

const eight_auditors = "Ann Bob Cy Dee Eli Fay Gus Hal"

// Each of the eight has one lone find, besides these findings.
fn run_with_eight(findings: Str, options: Str = "") -> CommandResult {
  checked = eight_auditors.words().map(auditor => "{auditor},/\n").join("")
  lone = eight_auditors.words().map(auditor => found_by(auditor, 1)).join("")
  run_on(checked, findings + lone, options, with_category)
}

test "a client isn't told to stop while most defects remain" with scenarios {
  many_remain = "may be worthwhile. Over a fifth of the defects likely remain."
  (options, conclusion) = each(
    ("", many_remain),
    ("--worth 28", many_remain),
    ("--worth 29", "is not worthwhile, unless it uses a different method."),
  )

  with_tool(() => {
    outcome = run_with_eight(found_by(eight_auditors, 1), options)
    expect says(outcome, "Likely remaining 28 (95% range: about 5 to 147) Estimated total 37 ")
    expect says(outcome, "Advice Another review {conclusion} One more auditor")
    expect says(outcome, "about 0.9 new defects on the shared pages, or 0.9 at the top")
  })
}

test "a client is still told to stop if exactly a fifth remains" with scenarios {
  with_tool(() => {
    outcome = run_with_eight(found_by("Ann Bob Cy", 2) + found_by("Dee Eli", 6))
    expect says(outcome, "Likely remaining 4 (95% range: about 0 to 19) Estimated total 20 ")
    expect says(outcome, "Another review is not worthwhile")

    just_over = run_with_eight(found_by("Ann Bob Cy", 1) + found_by("Dee Eli", 6))
    expect says(just_over, "Estimated total 19 ") and says(just_over, "Over a fifth")
  })
}

test "the fifth is of the shared pages' total, whatever was found elsewhere" with scenarios {
  elsewhere = List.filled_by(50, id => "Ann,/b,b{id}\n").join("")
  with_tool(() => {
    outcome = run_on("{two_auditors}Ann,/b\n", ten_missed() + elsewhere, "--worth 10")
    expect says(outcome, "Estimated total 39 ") and says(outcome, "the total is 89.")
    expect says(outcome, "Over a fifth of the defects likely remain. One more auditor")
  })
}

test "advice to stop doesn't cover the pages that were left out" with scenarios {
  findings = List.filled_by(7, id => "Ann,/,{id}\nBob,/,{id}\n").join("")
  with_tool(() => {
    expect says(
      run_on("{two_auditors}Ann,/a\nAnn,/b\n", "{findings}Ann,/a,x\n"),
      "is not worthwhile, unless it uses a different method. That's only for the shared pages. "
        + "The 2 pages left out may still need one.",
    )
  })
}

test "without overlap, the client is told to look again" with scenarios {
  with_tool(() => {
    expect says(
      run_on(two_auditors, "Ann,/,d1\nBob,/,d2\n"),
      "many defects may remain, so review again.",
    )
  })
}

test "a client is only told to compare fewer auditors if they can" with scenarios {
  with_tool(() => {
    expect says(run_on("Ann,/a\nBob,/b\n", ""), "Have the auditors check the same pages.")
    expect says(run_on("Ann,/a\nBob,/b\nCy,/b\n", ""), "or compare fewer of them with --auditor.")
  })
}

test "the advice says no more than the findings support" {
  var rng = random.new(2), verdicts_to_stop = Set<Bool>()
  for _ in 0..400 {
    var small = random_small_audit(edit rng)

    // Now and then the compared auditors agree on everything, so that a review wouldn't pay.
    if rng.chance(0.2) {
      small.findings = small.findings.flat_map(((_, page, id)) => {
        List.filled_by(small.compared_count, auditor => (auditor, page, id))
      })
    }

    text = prose(report_on(small))
    pages = Set.of(small.checked.map(pair => pair.1) + small.findings.map(finding => finding.1))
    left_out = pages.count(page => not small.is_shared(page))
    says_stop = text.contains("not worthwhile")
    if says_stop { verdicts_to_stop.add(left_out > 0) }
    expect text.contains("The {left_out.with_noun("page")} left out may still need one.")
      == (says_stop and left_out > 0)
    expect text.contains("may be clear")
      == (left_out < pages.size and model_of(small).defects.is_empty())
  }

  expect verdicts_to_stop.size == 2  // They came both with and without pages left out.
}
