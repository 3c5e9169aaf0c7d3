import ./testing/audits { overlap_of }

test "two auditors get Chapman's estimate" (only_first: u8, only_second: u8, both: u8) {
  overlap = overlap_of([only_first, only_second], twice: both)
  (first, second) = (F64(only_first) + F64(both), F64(only_second) + F64(both))
  chapman = (first + 1.0) * (second + 1.0) / (F64(both) + 1.0) - 1.0
  expect F64(overlap.found + unequal_skill(overlap)) == chapman.round()
}

test "three auditors, worked out by hand" {
  overlap = overlap_of([6, 4, 2], twice: 7)
  expect unequal_skill(overlap) == 6       // (24 + 12 + 8) / 8 = 5.5
  expect unequal_difficulty(overlap) == 6  // 2/3 * 12 * 11 / 16 = 5.5
  expect jackknife(overlap) == 8           // 2/3 * 12
}

test "one expert's lone finds suggest fewer misses than the same number spread evenly" {
  expect unequal_skill(overlap_of([10, 1, 1], twice: 3)) == 5
  expect unequal_skill(overlap_of([4, 4, 4], twice: 3)) == 12
}
