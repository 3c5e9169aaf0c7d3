import ./testing/audits { audit_of, set_of }

fn estimate_of(checked: [Str], findings: [Str]) -> Estimate {
  audit = audit_of(checked, findings)
  Estimate(audit, Sample(audit, set_of("ann bob")))
}

test "the total is what was found plus what remains" {
  findings = ["ann / both", "bob / both", "ann / a1", "ann / a2", "bob / b1", "bob / b2"]
  estimate = estimate_of(["ann /", "bob /"], findings)
  expect (estimate.found, estimate.remaining, estimate.total()) == (5, 2, 7)
}

test "each reason for offering no total" {
  expect estimate_of(["ann /a", "bob /b"], ["ann /a d1", "bob /b d1"]) fails :no_shared_pages
  expect estimate_of(["ann /", "bob /"], []) fails :nothing_found
  expect estimate_of(["ann /", "bob /"], ["ann / d1"]) fails :no_overlap
  expect estimate_of(["ann /", "bob /"], ["ann / d1", "ann / d1", "bob / d2"]) fails :no_overlap
}

test "what an auditor outside the comparison found isn't remaining, and is in the total" {
  checked = ["ann /", "bob /", "cy / /b"]
  findings: List<Str> = ["ann / both", "bob / both", "ann / a1", "ann / a2", "bob / b1", "bob / b2"]
  lowered = estimate_of(checked, findings + ["cy / a1", "cy / c1", "cy /b c2"])
  expect lowered == Estimate { found: 6, found_by_others: 1, remaining: 1, found_on_site: 7 }
  expect not lowered.is_overtaken()

  overtaken = estimate_of(checked, findings + ["cy / c1", "cy / c2", "cy / c3"])
  expect overtaken.total() == 8 and overtaken.is_overtaken()
}
