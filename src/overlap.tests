import server/scenarios
import ./testing/audits { audit_of, set_of, two_auditors }
import ./testing/command { run_on, says, with_tool }

fn sample_of(findings: [Str]) -> Sample {
  Sample(audit_of(["ann /", "bob /", "cy /"], findings), set_of("ann bob cy"))
}

test "defects are counted by how many found them, and by pair" {
  sample = sample_of([
    "ann / all", "bob / all", "cy / all", "ann / pair", "cy / pair", "ann / a1", "ann / a2",
    "bob / b1",
  ])

  expect Overlap(sample) == Overlap { found: 5, once: 3, twice: 1, recaptures: 3, alone: [2, 1, 0] }
  expect in_common(sample) == [[4, 1, 2], [1, 2, 1], [2, 1, 2]]
}

test "an auditor doesn't overlap with themselves" {
  expect not Overlap(sample_of([])).exists()
  expect not Overlap(sample_of(["ann / d1", "ann / d1", "bob / d2"])).exists()
}

test "a defect that three found is overlap, though none was found exactly twice" {
  expect Overlap(sample_of(["ann / d1", "bob / d1", "cy / d1"])).exists()
}

test "the figures carry a caution until there are 7 recaptures" with scenarios {
  // Each of these is a recapture by Bob and another by Cy.
  by_all = List.filled_by(3, id => "Ann,/,{id}\nBob,/,{id}\nCy,/,{id}\n").join("")
  checked = "{two_auditors}Cy,/\n"
  with_tool(() => {
    six = run_on(checked, by_all)
    expect says(six, "The overlap is thin, so these figures are rough and probably too low.")
    expect says(six, "Another review may be worthwhile. The overlap is too thin to rule it out.")

    seven = run_on(checked, "{by_all}Ann,/,last\nBob,/,last\n")
    expect says(seven, "Estimated total 4 ") and not says(seven, " thin")
  })
}
