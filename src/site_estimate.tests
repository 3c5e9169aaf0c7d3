test "distances combine as the root of their squares, rounded up" {
  expect combined([0, 0]) == 0
  expect combined([7]) == 7
  expect combined([3, 4]) == 5
  expect combined([3, 4, 1]) == 6
}

test "distances whose squares don't fit in an Int still combine exactly" {
  expect combined([3_000_000_000_000, 4_000_000_000_000]) == 5_000_000_000_000
  expect combined([3_000_000_000_000, 4_000_000_000_000, 1]) == 5_000_000_000_001
}
