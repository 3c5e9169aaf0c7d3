import ./testing/audits { audit_of }

fn ids_after_merging(pairs: [(Str, Str)]) -> Text {
  var audit = audit_of(["ann /"], ["ann / a", "ann / b", "ann / c", "ann / d"])
  audit.duplicates = pairs.map(((defect, same_as)) => Duplicate { defect, same_as })
  merge(audit).findings.map(finding => finding.defect).join(" ")
}

test "a duplicate takes the id that it's the same as" {
  expect ids_after_merging([]) == "a b c d"
  expect ids_after_merging([("a", "b"), ("d", "c")]) == "b b c c"
}

test "chains, circles and repeats make one group" {
  expect ids_after_merging([("a", "b"), ("c", "d"), ("a", "c")]) == "b b b b"
  expect ids_after_merging([("a", "b"), ("b", "c"), ("c", "a"), ("a", "b")]) == "b b b d"
  expect ids_after_merging([("a", "a")]) == "a b c d"
}
