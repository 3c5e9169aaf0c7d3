import ./testing/audits { audit_of, set_of }

test "a defect that one auditor reports twice, or on two pages, has one finder" {
  audit = audit_of(["ann /a /b", "bob /a /b"], ["ann /a d1", "ann /a d1", "ann /b d1"])
  expect Sample(audit, set_of("ann bob")).finders == Map.of_pairs([("d1", set_of("ann"))])
}

test "a page that one auditor skipped adds neither defects nor finders" {
  audit = audit_of(["ann /a /b", "bob /a"], ["bob /a d1", "ann /b d1", "ann /b d2"])
  sample = Sample(audit, set_of("ann bob"))
  expect sample.pages == set_of("/a")
  expect sample.finders == Map.of_pairs([("d1", set_of("bob"))])
}

test "an auditor who isn't compared neither narrows the pages nor counts as a finder" {
  audit = audit_of(["ann /a /b", "bob /a /b", "cy /a"], ["ann /a d1", "cy /a d1", "cy /a d2"])
  sample = Sample(audit, set_of("ann bob"))
  expect sample.pages == set_of("/a /b")
  expect sample.finders == Map.of_pairs([("d1", set_of("ann"))])
}
