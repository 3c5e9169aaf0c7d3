import ./testing/audits { audit_of, set_of }

fn sample_of(findings: [Str]) -> Sample {
  Sample(audit_of(["ann /", "bob /", "cy /"], findings), set_of("ann bob cy"))
}

test "defects are counted by how many found them, and by pair" {
  sample = sample_of([
    "ann / all", "bob / all", "cy / all", "ann / pair", "cy / pair", "ann / a1", "ann / a2",
    "bob / b1",
  ])

  expect Overlap(sample) == Overlap { found: 5, once: 3, twice: 1, recaptures: 3, alone: [2, 1, 0] }
  expect in_common(sample) == [[4, 1, 2], [1, 2, 1], [2, 1, 2]]
}

test "an auditor doesn't overlap with themselves" {
  expect not Overlap(sample_of([])).exists()
  expect not Overlap(sample_of(["ann / d1", "ann / d1", "bob / d2"])).exists()
}

test "a defect that three found is overlap, though none was found exactly twice" {
  expect Overlap(sample_of(["ann / d1", "bob / d1", "cy / d1"])).exists()
}
