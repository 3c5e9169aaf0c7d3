import random
import server/scenarios
import ./audit { Audit, Finding }
import ./estimators
import ./sample { Sample }
import ./testing/audits { checked_rows, found_by, overlap_of, set_of }
import ./testing/command { run_on, says, with_category, with_tool }
import ./testing/printed { stop }

test "a range worked out by hand" {
  // The estimate is 5.5, its variance 19.4, and so the factor is 3.97.
  expect missed_interval(overlap_of([6, 4, 2], twice: 7)) == Interval { low: 1, high: 22 }
}

test "both ends are rounded outward" {
  // The estimate is 55.1, and the factor 2.416, so the range is 22.8 to 133.2.
  expect missed_interval(overlap_of([21, 21], twice: 7)) == Interval { low: 22, high: 134 }
}

test "if only one auditor has lone finds, the top is taken as if they and one other had one more" {
  top = missed_interval(overlap_of([23, 1], twice: 8)).high
  expect missed_interval(overlap_of([22, 0], twice: 8)) == Interval { low: 0, high: top }
  expect missed_interval(overlap_of([0, 0, 22, 0], twice: 8)) == Interval { low: 0, high: top }
}

test "the range stays wide when no defect was found exactly twice" {
  range = missed_interval(overlap_of([100, 100, 100], twice: 0))  // The estimate is 30,000.
  expect range.low < 10_000 and range.high > 90_000
}

test "the range holds the estimate, and never claims that nothing can remain" (
  alone: [u16; 3],
  twice: u16,
) {
  overlap = overlap_of([alone[0], alone[1], alone[2]], twice)
  range = missed_interval(overlap)
  expect range.low <= estimators.unequal_skill(overlap) <= range.high and range.high > 0
}

type TeamSize = Int where 2 <= it <= 40

test "an auditor with no lone finds never moves the range" (
  alone: [u8; 2],
  twice: u8,
  team_size: TeamSize,
  seed: u32,
) {
  // Both of a pair may have lone finds, or one, or neither.
  pair: List<Size> = [each(0, Int(alone[0])), each(0, Int(alone[1]))]
  var team = pair + List.filled(team_size - 2, 0), rng = random.new(seed)
  rng.shuffle(edit team)
  expect missed_interval(overlap_of(team, twice)) == missed_interval(overlap_of(pair, twice))
}

test "the top is never above what it would be after lone finds by the leader and anyone else" (
  most: u8,
  more: [u8; 2],
  twice: u8,
  team_size: TeamSize,
) {
  others: List<Size> = List.filled(team_size - 2, 0)
  before = overlap_of(others + [0, most], twice)
  after = overlap_of(others + [1 + Int(more[0]), 1 + Int(most) + more[1]], twice)
  expect missed_interval(before).high <= missed_interval(after).high
}

// An audit of one page, where each auditor has their own chance of finding each defect.
fn simulated_audit(edit rng: random.Rng, defect_count: Int, skills: [F64]) -> Audit {
  var audit = Audit { checked: Map(), findings: [] }
  for auditor, skill in skills {
    audit.checked["{auditor}"] = set_of("/")
    for id in 0..defect_count {
      if rng.chance(skill) {
        audit.findings.push(Finding {
          auditor: "{auditor}",
          page: "/",
          defect: "{id}",
          category: none,
        })
      }
    }
  }

  audit
}

test "on sites with 100 planted defects, totals average 97 to 103, and 9 in 10 ranges are right" {
  teams: List<List<F64>> = [[0.5, 0.5], [0.8, 0.3], [0.7, 0.5, 0.2], [0.1, 0.2, 0.3, 0.4, 0.5]]
  skills = teams[each(0..4)]
  var rng = random.new(1), sum_of_totals = 0, right_ranges = 0
  for _ in 0..300 {
    audit = simulated_audit(edit rng, 100, skills)
    sample = Sample(audit, Set.of(audit.checked.keys()))
    overlap = Overlap(sample)
    estimate = Estimate(audit, sample.pages, overlap)
    range = Interval(estimate, overlap)
    sum_of_totals += estimate.total()
    if range.low <= 100 - estimate.found <= range.high { right_ranges += 1 }
  }

  expect 97 * 300 <= sum_of_totals <= 103 * 300
  expect right_ranges >= 270
}

test "a team that agrees has a range no wider than if two of them had a lone find" with scenarios {
  team = "Ann Bob Cy Dee Eli Fay"
  lone = each("", found_by("Ann", 1) + found_by("Bob", 1))
  with_tool(() => {
    outcome = run_on(checked_rows(team), found_by(team, 20) + lone, columns: with_category)
    expect says(outcome, "(95% range: about 0 to 12)")
  })
}

test "the site's range and advice follow the top for one auditor's lone finds" with scenarios {
  team = "Ann Bob Cy Dee"
  findings = found_by(team, 6) + found_by("Ann Cy", 3) + found_by("Bob Dee", 2) + found_by("Dee", 3)
  with_tool(() => {
    outcome = run_on(checked_rows(team), findings, "--site --worth 2", with_category)
    expect says(outcome, "Remaining Ann, Bob, Cy, Dee 1 14 0 (about 0 to 7) Estimate")
    expect says(outcome, "Likely remaining 0 (95% range: about 0 to 7) Estimated total 14 ")
    expect says(outcome, "Advice {stop} One more auditor like these should find about 0.0 new")
    expect says(outcome, "or 0.6 at the top of their ranges.")
  })
}
