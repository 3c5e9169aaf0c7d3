import random
import server/scenarios { write_file }
import ./report
import ./site_report
import ./testing/audits { found_by, two_auditors }
import ./testing/command { one_line, refusal, run_brief, run_on, with_category, with_tool }
import ./testing/printed { prose, stop, thin }
import ./testing/worlds { random_world }

const both_on_two_pages = "Ann,/\nAnn,/pay\nBob,/\nBob,/pay\n"

test "--brief gives the figures and the verdict, after duplicates are merged" with scenarios {
  findings = found_by("Ann Bob", 6)
    + found_by("Ann", 7)
    + found_by("Bob", 6, "/pay", "forms")
    + "Ann,/pay,card,forms\nBob,/pay,card-label,forms\nAnn,/pay,card,forms\n"
  with_tool(() => {
    write_file("same.csv", "defect,same_as\ncard-label,card\n")
    expect run_brief(both_on_two_pages, findings, "--duplicates same.csv") == one_line(
      "Defects found: 20. Likely remaining: 5. Estimated total: 25. Another review is worthwhile."
    )
  })
}

test "--brief can advise stopping" with scenarios {
  findings = found_by("Ann Bob", 14) + found_by("Ann", 2) + found_by("Bob", 2)
  with_tool(() => {
    expect run_brief(both_on_two_pages, findings, "--worth 2")
      == one_line("Defects found: 18. Likely remaining: 0. Estimated total: 18. {stop}")
  })
}

test "--brief cautions that the overlap is thin, and gives no reason for its verdict"
    with scenarios {
  findings = found_by("Ann Bob", 2) + found_by("Ann", 2) + found_by("Bob", 1)
  with_tool(() => {
    expect run_brief(both_on_two_pages, findings) == one_line(
      "Defects found: 5. Likely remaining: 1. Estimated total: 6. {thin} "
        + "Another review may be worthwhile."
    )
  })
}

test "--brief offers no total without overlap" with scenarios {
  findings = found_by("Ann", 2) + found_by("Bob", 1, "/pay", "forms")
  with_tool(() => {
    expect run_brief(both_on_two_pages, findings, each("", "--site"))
      == one_line("Defects found: 3. No total is offered. Another review may be worthwhile.")
  })
}

test "--brief compares the chosen auditors, and points to any warnings" with scenarios {
  findings = found_by("Ann Bob", 2)
    + found_by("Ann", 5)
    + found_by("Bob", 4)
    + found_by("Cy", 2)
    + "Ann,/,menu,keys\nBob,/,menu,forms\n"
  with_tool(() => {
    expect run_brief("{two_auditors}Cy,/\n", findings, "--auditor Bob --auditor Ann") == one_line(
      "Defects found: 14. Likely remaining: 3. Estimated total: 17. {thin} "
        + "Another review is worthwhile. Check the input: see the full report."
    )
  })
}

test "--brief goes by --site and --worth" with scenarios {
  (worth, verdict) = each((4, stop), (3, "Another review may be worthwhile."))
  findings = found_by("Ann Bob", 9)
    + found_by("Ann", 2)
    + found_by("Bob", 3)
    + found_by("Bob Cy", 8, "/pay", "forms")
    + found_by("Bob", 3, "/pay", "forms")
    + found_by("Cy", 3, "/pay", "forms")
  with_tool(() => {
    expect run_brief("{two_auditors}Bob,/pay\nCy,/pay\n", findings, "--site --worth {worth}")
      == one_line("Defects found: 28. Likely remaining: 2. Estimated total: 30. {verdict}")
  })
}

test "--brief refuses what the full report refuses" with scenarios {
  findings = "Ann,/,menu,keys\nZed,/,menu,keys\n"
  with_tool(() => {
    outcome = run_brief(both_on_two_pages, findings)
    expect outcome.exit_code == 1 and outcome.stdout == "" and outcome.stderr.contains("Zed")
    expect outcome == run_on(both_on_two_pages, findings, columns: with_category)
    expect run_brief("Ann,/\n", "") == refusal(1, "a comparison needs at least two auditors")
  })
}

test "the total in one line takes in the defects on pages that were left out" with scenarios {
  findings = found_by("Ann Bob", 9)
    + found_by("Ann", 10)
    + found_by("Bob", 10)
    + found_by("Ann", 50, "/b", "forms")
  with_tool(() => {
    // The shared pages' total is only 39.
    expect run_brief("{two_auditors}Ann,/b\n", findings) == one_line(
      "Defects found: 79. Likely remaining: 10. Estimated total: 89. What remains on the 1 page left "
        + "out isn't estimated. Another review is worthwhile."
    )
  })
}

test "advice to stop in one line doesn't cover the pages that were left out" with scenarios {
  with_tool(() => {
    expect run_brief("{two_auditors}Ann,/a\n", found_by("Ann Bob", 7) + "Bob,/b,x,\n") == one_line(
      "Defects found: 8. Likely remaining: 0. Estimated total: 8. What remains on the 2 pages left "
        + "out isn't estimated. {stop} That's only for the shared pages. The 2 pages left out may "
        + "still need one. Check the input: see the full report."
    )
  })
}

test "a total in one line is followed by the pages that it doesn't estimate" with scenarios {
  findings = found_by("Ann Bob", 8) + found_by("Ann", 3) + found_by("Ann", 9, "/a", "forms")
  with_tool(() => {
    expect run_brief("{two_auditors}Ann,/a\nAnn,/b\n", findings) == one_line(
      "Defects found: 20. Likely remaining: 0. Estimated total: 20. What remains on the 2 pages left "
        + "out isn't estimated. Another review may be worthwhile."
    )
  })
}

test "a page that's left out is mentioned even if nothing was found there" with scenarios {
  findings = found_by("Ann Bob", 14) + found_by("Ann", 1) + found_by("Bob", 1)
  with_tool(() => {
    expect run_brief("{two_auditors}Ann,/a\n", findings, "--worth 2") == one_line(
      "Defects found: 16. Likely remaining: 0. Estimated total: 16. What remains on the 1 page left "
        + "out isn't estimated. {stop} That's only for the shared pages. The 1 page left out may "
        + "still need one."
    )
  })
}

test "a total that's only a minimum is called one in one line too" with scenarios {
  // Cy checked a page alone, or found what the others are thought to have missed.
  (page, options) = each(("/b", "--site"), ("/", "--auditor Ann --auditor Bob"))
  findings = found_by("Ann Bob", 2) + found_by("Cy", 1, page, "forms")
  with_tool(() => {
    expect run_brief("{two_auditors}Cy,{page}\n", findings, options) == one_line(
      "Defects found: 3. Likely remaining: 0. Estimated total: 3. The total is only a minimum. "
        + "{thin} Another review may be worthwhile."
    )
  })
}

// The word after this label, if the report has it.
fn figure(text: Str, label: Str) -> Int? {
  rest = try text.cut_text("{label} ").1
  rest.cut(' ').0.trim_suffix(".").to_int() else panic("expected a number")
}

// The line, as someone would copy it out of the report by hand.
fn copied_from(printed: Str) -> Text {
  text = prose(printed)
  found = figure(text, "Defects on all pages") else panic("every report has it")
  var sentences: List<Text> = ["Defects found: {found}."]
  if figure(text, "Likely remaining") is some(remaining) {
    total = figure(text, "on pages left out, the total is")
      else figure(text, "Estimated total")
      else panic("a remainder comes with a total")
    expect total == found + remaining and total >= found
    sentences.push("Likely remaining: {remaining}. Estimated total: {total}.")
    if figure(text, "Pages they all checked") is some(shared) {
      pages = figure(text, "Pages they all checked {shared} of") else panic("it says of how many")
      left_out = (pages - shared).with_noun("page")
      if shared < pages {
        sentences.push("What remains on the {left_out} left out isn't estimated.")
      }
    }
  }

  for (phrase, sentence) in [
    ("No total is offered", "No total is offered."),
    ("only a minimum", "The total is only a minimum."),
    (thin, thin),
    ("Another review is worthwhile", "Another review is worthwhile."),
    ("Another review may be worthwhile", "Another review may be worthwhile."),
    (stop, stop),
  ] {
    if text.contains(phrase) { sentences.push(sentence) }
  }

  // Whatever qualifies advice to stop comes between it and the yields.
  limit = (text.cut_text(stop).1 else "").cut_text("One more auditor").0.trim()
  if not limit.is_empty() { sentences.push(limit) }
  if text.contains("Check the input") { sentences.push("Check the input: see the full report.") }
  sentences.join(" ") + "\n"
}

test "the line never disagrees with the full report" {
  is_site = each(false, true)
  var rng = random.new(3), lines = List<Text>()
  for _ in 0..600 {
    world = random_world(edit rng)
    (audit, compared, worth) = (world.audit, Set.of(world.compared), world.worth)
    (answer, printed) = if is_site {
      (of_site(audit, compared, worth), site_report.write(audit, compared, worth))
    } else {
      (of_shared_pages(audit, compared, worth), report.write(audit, compared, worth))
    }

    expect answer.line() == copied_from(printed)
    lines.push(answer.line())
  }

  // Each sentence was tried both present and absent.
  for phrase in ["No total", "minimum", "thin", "is worthwhile", "may be", "is not", "Check the"] {
    expect 5 <= lines.count(line => line.contains(phrase)) <= lines.size - 5
  }

  expect lines.any(line => line.contains("left out")) == not is_site
  expect lines.any(line => line.contains("is not") and not line.contains("left out"))
}
