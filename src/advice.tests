import ./testing/audits { overlap_of }

fn verdict_for(
  overlap: Overlap,
  remaining: Size,
  worth: Threshold,
  found_by_others: Size = 0,
) -> Verdict {
  found = overlap.found + found_by_others
  estimate = Estimate { found, found_by_others, remaining, found_on_site: found }
  verdict(estimate, Interval(estimate, overlap), overlap, worth)
}

test "the verdict follows the threshold" {
  overlap = overlap_of([10, 10], twice: 9)
  expect "{Yield(overlap, 10)}" == "5.0"
  expect verdict_for(overlap, 10, worth: 5) == :worthwhile
  expect verdict_for(overlap, 10, worth: 6) == :unclear(:wide_range)
  expect verdict_for(overlap, 10, worth: 10) == :unclear(:many_remain)
  expect verdict_for(overlap, 10, worth: each(11, Int.max_value())) == :not_worthwhile
}

test "full agreement ends the reviews, unless it rests on too little or others found more" {
  expect verdict_for(overlap_of([0, 0], twice: 7), 0, worth: 1) == :not_worthwhile
  expect verdict_for(overlap_of([0, 0], twice: 6), 0, worth: 1) == :unclear(:thin_overlap)
  expect verdict_for(overlap_of([0, 0], twice: 7), 0, worth: 1, found_by_others: 1)
    == :unclear(:overtaken)
}

test "a weak auditor who adds nothing to an expert's list doesn't end the reviews" {
  expect verdict_for(overlap_of([22, 0], twice: 8), 0, worth: 1) == :unclear(:wide_range)
}

test "millions of lone finds with one in common don't overflow" {
  overlap = overlap_of([2_500_000, 2_500_000], twice: 1)
  expect verdict_for(overlap, 3_125_000_000_000, worth: 1) == :worthwhile
}
