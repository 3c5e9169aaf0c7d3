// Checks the command line and the exit codes. Any other rule is tested beside the module that has
// it, even if its test runs the command.
import server/scenarios { run_command, write_file }
import ./testing/audits { ten_missed, two_auditors }
import ./testing/command { refusal, run_on, says, with_tool }

test "mistakes get a message and an exit code" with scenarios {
  with_tool(() => {
    expect run_on("Ann,/\nANN,/b\n", "") == refusal(1, "a comparison needs at least two auditors")
    expect run_on("Ann,/\nBob,\n", "")
      == refusal(1, `checked file, line 3: the "page" cell is blank`)
    expect run_on(two_auditors, "", "--duplicates x") == refusal(2, `"x": no such file or folder`)
    expect run_command("findings.csv").exit_code == 2
  })
}

test "leaving out an auditor brings back the pages that they skipped" with scenarios {
  checked = "Ann,/\nAnn,/b\nBob,/\nBob,/b\nCy,/\n"
  findings = "Ann,/b,d1\nBob,/b,d1\nCy,/,d2\n"
  with_tool(() => {
    expect says(run_on(checked, findings), "No total is offered")
    pair = run_on(checked, findings, "--auditor ann --auditor Bob")
    expect says(pair, "Estimated total 2 ") and says(pair, "the total is only a minimum")
    expect run_on(checked, findings, "--auditor Ann --auditor Di")
      == refusal(2, `there's no auditor "Di"`)
    expect run_on(checked, findings, "--auditor Ann --auditor ann")
      == refusal(1, "a comparison needs at least two auditors")
  })
}

test "an unknown auditor is refused with --site too" with scenarios {
  with_tool(() => {
    expect run_on(two_auditors, "Ann,/,d1\nBob,/,d1\n", "--site --auditor Ann --auditor Zed")
      == refusal(2, `there's no auditor "Zed"`)
  })
}

test "a file isn't dropped because its option was given twice" with scenarios {
  (options, name) = each(
    ("--duplicates same.csv --duplicates none.csv", "--duplicates"),
    ("--checked checked.csv", "--checked"),
  )

  with_tool(() => {
    write_file("same.csv", "defect,same_as\nb1,a1\n")
    write_file("none.csv", "defect,same_as\n")
    outcome = run_on(two_auditors, "Ann,/,a1\nBob,/,b1\n", options)
    expect outcome.exit_code == 2 and outcome.stderr.contains("{name} was given twice")
  })
}

test "repeating --site or --brief changes nothing" with scenarios {
  flag = each("--site", "--brief")
  with_tool(() => {
    once = run_on(two_auditors, ten_missed(), flag)
    expect once.exit_code == 0 and run_on(two_auditors, ten_missed(), "{flag} {flag}") == once
  })
}

test "--site reports on every group of pages, for the compared auditors" with scenarios {
  checked = "{two_auditors}Bob,/b\nCy,/b\nDee,/c\n"
  findings = "Ann,/,d1\nBob,/,d1\nCy,/b,d2\n"
  with_tool(() => {
    expect says(
      run_on(checked, findings, "--site --auditor cy --auditor Bob --auditor Ann"),
      "Remaining Bob, Ann 1 1 0 (about 0 to 7) Cy, Bob 1 1 - (no overlap) (nobody) 1 0 - (needs",
    )
    expect not says(run_on(checked, findings), "Groups of pages")
    expect run_on(checked, findings, "--site --auditor Ann")
      == refusal(1, "a comparison needs at least two auditors")
  })
}
