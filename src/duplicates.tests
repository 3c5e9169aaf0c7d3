import server/scenarios { write_file }
import ./testing/audits { audit_of, two_auditors }
import ./testing/command { run_on, says, with_tool }

fn ids_after_merging(pairs: [(Str, Str)]) -> Text {
  var audit = audit_of(["ann /"], ["ann / a", "ann / b", "ann / c", "ann / d"])
  audit.duplicates = pairs.map(((defect, same_as)) => Duplicate { defect, same_as })
  merge(audit).findings.map(finding => finding.defect).join(" ")
}

test "a duplicate takes the id that it's the same as" {
  expect ids_after_merging([]) == "a b c d"
  expect ids_after_merging([("a", "b"), ("d", "c")]) == "b b c c"
}

test "chains, circles and repeats make one defect" {
  expect ids_after_merging([("a", "b"), ("c", "d"), ("a", "c")]) == "b b b b"
  expect ids_after_merging([("a", "b"), ("b", "c"), ("c", "a"), ("a", "b")]) == "b b b d"
  expect ids_after_merging([("a", "a")]) == "a b c d"
}

test "a duplicate makes an overlap between two auditors, but not within one" with scenarios {
  findings = "Ann,/,a1\nAnn,/,a2\nBob,/,b1\n"
  with_tool(() => {
    write_file("own.csv", "defect,same_as\na2,a1\n")
    write_file("across.csv", "defect,same_as\nb1,a1\n")
    expect says(run_on(two_auditors, findings, "--duplicates own.csv"), "No total is offered")
    expect says(run_on(two_auditors, findings, "--duplicates across.csv"), "Estimated total 2 ")
  })
}
