// These tests run the real main on a simulated machine.
import random
import server/scenarios { CommandResult, run_command, write_file }
import ./testing/audits { checked_by, found_by, ten_missed, two_auditors }
import ./testing/command { refusal, run_on, says, with_category, with_tool }
import ./testing/printed { stop }
import ./testing/worlds { World, random_world }

test "mistakes get a message and an exit code" with scenarios {
  with_tool(() => {
    expect run_on("Ann,/\nANN,/b\n", "") == refusal(1, "a comparison needs at least two auditors")
    expect run_on("Ann,/\nBob,\n", "")
      == refusal(1, `checked file, line 3: the "page" cell is blank`)
    expect run_on(two_auditors, "", "--duplicates x") == refusal(2, `"x": no such file or folder`)
    expect run_command("findings.csv").exit_code == 2
  })
}

test "leaving out an auditor brings back the pages that they skipped" with scenarios {
  checked = "Ann,/\nAnn,/b\nBob,/\nBob,/b\nCy,/\n"
  findings = "Ann,/b,d1\nBob,/b,d1\nCy,/,d2\n"
  with_tool(() => {
    expect says(run_on(checked, findings), "No total is offered")
    pair = run_on(checked, findings, "--auditor ann --auditor Bob")
    expect says(pair, "Estimated total 2 ") and says(pair, "the total is only a minimum")
    expect run_on(checked, findings, "--auditor Ann --auditor Di")
      == refusal(2, `there's no auditor "Di"`)
    expect run_on(checked, findings, "--auditor Ann --auditor ann")
      == refusal(1, "a comparison needs at least two auditors")
  })
}

test "only a category without overlap is marked as a guess" with scenarios {
  findings = "Ann,/,1,all\nBob,/,1,all\nCy,/,1,all\nAnn,/,2,pair\nBob,/,2,pair\n"
    + "Ann,/,3,lone\nAnn,/,3,lone\nAnn,/,4,lone\nBob,/,5,lone\n"
  with_tool(() => {
    outcome = run_on("{two_auditors}Cy,/\n", findings, columns: with_category)
    expect says(outcome, "all 1 0 0 0 lone 3 3 0 1 (a guess: no overlap) pair 1 0 1 0 Shares are")
  })
}

test "the caution about a share of 0 comes only with one" with scenarios {
  with_tool(() => {
    expect says(
      run_on(two_auditors, "Ann,/,d1\nBob,/,d1\n"),
      "a 0 doesn't mean that a category is clear",
    )
    expect says(run_on(two_auditors, ten_missed()), "(no category) 29 20 9 10 Advice")
  })
}

test "the scope names the compared auditors, and each page that's left out" with scenarios {
  checked = "{two_auditors}Ann,/clean\nCy,/\n"
  with_tool(() => {
    outcome = run_on(checked, "Bob,/stray,d1\n", "--auditor Ann --auditor Bob")
    expect says(
      outcome,
      "Auditors compared Ann, Bob Pages they all checked 1 of 3 (the shared pages)",
    )
    expect says(outcome, "Not checked by /clean Bob /stray Ann, Bob Check the input")
  })
}

test "an auditor who reports a defect twice has one vote on its category" with scenarios {
  findings = "Ann,/,d1,keys\nBob,/,d1,keys\nCy,/,d1,forms\nAnn,/,d1,forms\n"
  with_tool(() => {
    outcome = run_on("{two_auditors}Cy,/\n", findings, columns: with_category)
    expect says(outcome, "Remaining keys 1 0 0 0 ")
    expect says(outcome, "several categories (keys, forms), and counts under keys.")
  })
}

test "a file isn't dropped because its option was given twice" with scenarios {
  (options, name) = each(
    ("--duplicates same.csv --duplicates none.csv", "--duplicates"),
    ("--checked checked.csv", "--checked"),
  )

  with_tool(() => {
    write_file("same.csv", "defect,same_as\nb1,a1\n")
    write_file("none.csv", "defect,same_as\n")
    outcome = run_on(two_auditors, "Ann,/,a1\nBob,/,b1\n", options)
    expect outcome.exit_code == 2 and outcome.stderr.contains("{name} was given twice")
  })
}

test "repeating --site or --brief changes nothing" with scenarios {
  flag = each("--site", "--brief")
  with_tool(() => {
    once = run_on(two_auditors, ten_missed(), flag)
    expect once.exit_code == 0 and run_on(two_auditors, ten_missed(), "{flag} {flag}") == once
  })
}

test "a specialist's category doesn't get most of the remainder" with scenarios {
  forms = found_by("Ann Bob", 5, category: "forms") + found_by("Ann", 20, category: "forms")
  keys = found_by("Ann Bob", 5) + found_by("Ann", 5) + found_by("Bob", 5)
  with_tool(() => {
    outcome = run_on(two_auditors, forms + keys, columns: with_category)
    expect says(outcome, "Likely remaining 11 (95% range: about 3 to 36) Estimated total 51 ")
    expect says(outcome, "Remaining forms 25 20 5 3 keys 15 10 5 8 Advice")
  })
}

test "a category that only one auditor reported still gets a share" with scenarios {
  shared = found_by("Ann Bob", 2) + found_by("Bob Cy", 1) + found_by("Ann Bob Cy", 2)
  lone = found_by("Ann", 4)
    + found_by("Bob", 3)
    + found_by("Cy", 2)
    + found_by("Cy", 6, category: "video")
  with_tool(() => {
    outcome = run_on("{two_auditors}Cy,/\n", shared + lone, columns: with_category)
    expect says(outcome, "Likely remaining 17 (95% range: about 4 to 62) Estimated total 37 ")
    expect says(outcome, "Remaining keys 14 9 3 12 video 6 6 0 5 (a guess: no overlap) Advice")
  })
}

test "the report says that its figures can run low" with scenarios {
  with_tool(() => {
    expect says(
      run_on(two_auditors, "Ann,/,d1\nBob,/,d1\n"),
      "Estimated total 1 These figures run low if some defects are much harder to find than "
        + "others. The overlap is thin",
    )
  })
}

test "a category's spelling on a page that's left out doesn't decide a tie" with scenarios {
  // A tie for the one remaining defect, and then one for a defect's category.
  tied = each("Ann,/,a,forms\nBob,/,b,frames\n", "Ann,/,a,forms\nBob,/,a,frames\nBob,/,b,frames\n")
  spelling = each("forms", "FORMS", "f\u{200b}orms", "f\u{ad}orms")
  findings = "Ann,/b,x,{spelling}\n{found_by("Ann Bob", 1)}{tied}"
  with_tool(() => {
    outcome = run_on("{two_auditors}Ann,/b\n", findings, columns: with_category)
    expect says(outcome, " frames 1 1 0 0 ")
  })
}

test "--site reports on every group of pages, for the compared auditors" with scenarios {
  checked = "{two_auditors}Bob,/b\nCy,/b\nDee,/c\n"
  findings = "Ann,/,d1\nBob,/,d1\nCy,/b,d2\n"
  with_tool(() => {
    expect says(
      run_on(checked, findings, "--site --auditor cy --auditor Bob --auditor Ann"),
      "Remaining Bob, Ann 1 1 0 (about 0 to 7) Cy, Bob 1 1 - (no overlap) (nobody) 1 0 - (needs",
    )
    expect not says(run_on(checked, findings), "Groups of pages")
    expect run_on(checked, findings, "--site --auditor Ann")
      == refusal(1, "a comparison needs at least two auditors")
  })
}

test "a team that agrees has a range no wider than if two of them had a lone find" with scenarios {
  team = "Ann Bob Cy Dee Eli Fay"
  lone = each("", found_by("Ann", 1) + found_by("Bob", 1))
  with_tool(() => {
    outcome = run_on(checked_by(team), found_by(team, 20) + lone, columns: with_category)
    expect says(outcome, "(95% range: about 0 to 12)")
  })
}

test "the site's range and advice follow the top for one auditor's lone finds" with scenarios {
  team = "Ann Bob Cy Dee"
  findings = found_by(team, 6) + found_by("Ann Cy", 3) + found_by("Bob Dee", 2) + found_by("Dee", 3)
  with_tool(() => {
    outcome = run_on(checked_by(team), findings, "--site --worth 2", with_category)
    expect says(outcome, "Remaining Ann, Bob, Cy, Dee 1 14 0 (about 0 to 7) Estimate")
    expect says(outcome, "Likely remaining 0 (95% range: about 0 to 7) Estimated total 14 ")
    expect says(outcome, "Advice {stop} One more auditor like these should find about 0.0 new")
    expect says(outcome, "or 0.6 at the top of their ranges.")
  })
}

test "the order of the auditors doesn't decide which group takes a shared defect" with scenarios {
  (home, shop) = (checked_by("Ann Bob"), checked_by("Cy Dee", "/shop"))
  (checked, options) = each(
    (home + shop, ""),
    (shop + home, ""),
    (home + shop, "--auditor Cy --auditor Dee --auditor Ann --auditor Bob"),
  )

  var findings = found_by("Ann Bob", 8) + found_by("Cy Dee", 8, "/shop", "forms")
  for id in 0..12 {
    finder = if id < 6 { "Ann" } else { "Bob" }
    findings.add("Cy,/shop,m{id},menu\nDee,/shop,m{id},menu\n{finder},/,m{id},menu\n")
  }

  with_tool(() => {
    outcome = run_on(checked, findings, "--site {options}", with_category)
    expect says(outcome, "Ann, Bob 1 20 4 (about 0 to 17) Cy, Dee 1 8 0 (about 0 to 3) Estimate")
    expect says(outcome, "Likely remaining 4 (95% range: about 0 to 18) Estimated total 32 ")
    expect says(outcome, "Another review is worthwhile.")
    expect says(outcome, "Where to look next Send Cy (about 2.4 new defects) to: /")
  })
}

// Runs the command with the checked file's rows and any --auditor in a random order. Names come in
// either case, so that the order also decides which spelling is kept.
fn run_shuffled(edit rng: random.Rng, world: World, options: Str) -> CommandResult {
  var checked = List<Text>(), named = world.compared.map(auditor => " --auditor {auditor}")
  for auditor, pages in world.audit.checked {
    for page in pages {
      checked.push("{if rng.chance(0.5) { auditor.upper_ascii() } else { auditor }},{page}\n")
    }
  }

  if named.size == world.audit.checked.size and rng.chance(0.5) { named.clear() }
  rng.shuffle(edit checked)
  rng.shuffle(edit named)
  findings = world.audit.findings.map(finding => {
    "{finding.auditor},{finding.page},{finding.defect},{finding.category else ""}\n"
  })

  pairs = world.audit.duplicates.map(pair => "{pair.defect},{pair.same_as}\n")
  write_file("same.csv", "defect,same_as\n{pairs.join("")}")
  all_options = "{options} --duplicates same.csv --worth {world.worth}{named.join("")}"
  run_on(checked.join(""), findings.join(""), all_options, with_category)
}

// Each group's row without its names, and then the estimate, the categories and the advice.
fn conclusions_in(outcome: CommandResult) -> List<Text> {
  expect outcome.exit_code == 0
  (evidence, some(rest)) = outcome.stdout.cut_text("\nEstimate") else panic("every report has it")
  groups = (evidence.cut_text("Groups of pages\n").1 else "").lines()
  groups.map(row => "{row.trim().cut_text("  ").1 else ""}")
    + ["{rest.cut_text("Where to look next").0}"]
}

test "no figure or verdict depends on the order of the checked file or of --auditor" (seed: u32)
    with scenarios {
  options = each("", "--site")
  with_tool(() => {
    var rng = random.new(seed)
    world = random_world(edit rng)
    first = conclusions_in(run_shuffled(edit rng, world, options))
    expect conclusions_in(run_shuffled(edit rng, world, options)) == first
  })
}
