import server/scenarios
import ./testing/audits { audit_of, found_by, set_of, ten_missed, two_auditors }
import ./testing/command { run_on, says, with_category, with_tool }
import ./testing/printed { site_prose }

fn categories_of(findings: [Str]) -> List<Category> {
  audit = audit_of(["ann / /b", "bob /", "cy /"], findings)
  tabulate(audit, Sample(audit, set_of("ann bob cy")))
}

fn category_of(findings: [Str]) -> Text { categories_of(findings)[0].name }

fn shares_of(remaining: Size, categories: [Category]) -> List<Size> {
  share_remainder(remaining, categories).map(category => category.remaining)
}

// This many lone finds for each of the auditors.
fn lone_finds(auditors: Str, count: Size) -> Map<Text, Size> {
  Map.of(set_of(auditors).keys(), auditor => (auditor, count))
}

test "each category's defects on the shared pages are counted" {
  findings = ["ann / d1 keys", "bob / d1 keys", "cy / d2 keys", "cy / d3 forms", "ann /b d4 video"]
  expect categories_of(findings) == [
    Category { name: "forms", found: 1, alone: lone_finds("cy", 1) },
    Category { name: "keys", found: 2, alone: lone_finds("cy", 1), twice: 1, has_overlap: true },
  ]
}

test "most auditors decide a category, and repeating a report adds no vote" {
  expect category_of(["ann / d a", "ann / d a", "ann / d a", "bob / d b", "cy / d b"]) == "b"
  expect category_of(["ann / d B", "bob / d a"]) == "a"
  expect category_of(["ann / d", "bob / d", "cy / d c"]) == "c"
  expect category_of(["ann / d"]) == "(no category)"
}

test "more of the remainder goes where the auditors agree less" {
  categories = [
    Category { name: "hard", alone: lone_finds("ann bob", 2), twice: 1 },
    Category { name: "easy", alone: lone_finds("ann bob", 2), twice: 7 },
    Category { name: "done", twice: 9 },
  ]

  expect shares_of(10, categories) == [8, 2, 0]
  expect shares_of(1, categories) == [1, 0, 0]
  expect shares_of(0, categories[2..]) == [0]
}

test "a report on a page that's left out doesn't move a defect to another category" {
  expect category_of(["bob / d keys", "ann /b d forms"]) == "keys"
}

test "categories are sorted by name, whatever their case" {
  listed = categories_of(["ann / d1 Video", "ann / d2 forms", "ann / d3 Alerts"])
  expect listed.map(category => category.name).join(" ") == "Alerts forms Video"
}

test "small weights keep their proportions" {
  categories = [
    Category { name: "a", alone: lone_finds("cy", 1), twice: 1 },
    Category { name: "b", alone: lone_finds("cy", 1), twice: 7 },
  ]
  expect shares_of(10, categories) == [8, 2]
}

type FindCount = Int where 2 <= it <= 40

test "lone finds by one auditor weigh less than as many by several" (
  first: FindCount,
  second: FindCount,
  confirmed: FindCount,
) {
  specialist = each("ann", "bob", "cy")
  var findings = List.filled_by(first + second, id => "{specialist} / s{id} special")
    + List.filled_by(first, id => "ann / a{id} mixed")
    + List.filled_by(second, id => "bob / b{id} mixed")
  for name in ["mixed", "special"] {
    for auditor in ["ann", "bob"] {
      findings += List.filled_by(confirmed, id => "{auditor} / {name}{id} {name}")
    }
  }

  shares = shares_of(100, categories_of(findings.map(line => line[..])))
  expect shares is [mixed, special] and mixed > special > 0
}

test "a specialist's category doesn't get most of the remainder" with scenarios {
  forms = found_by("Ann Bob", 5, category: "forms") + found_by("Ann", 20, category: "forms")
  keys = found_by("Ann Bob", 5) + found_by("Ann", 5) + found_by("Bob", 5)
  with_tool(() => {
    outcome = run_on(two_auditors, forms + keys, columns: with_category)
    expect says(outcome, "Likely remaining 11 (95% range: about 3 to 36) Estimated total 51 ")
    expect says(outcome, "Remaining forms 25 20 5 3 keys 15 10 5 8 Advice")
  })
}

test "a category that only one auditor reported still gets a share" with scenarios {
  shared = found_by("Ann Bob", 2) + found_by("Bob Cy", 1) + found_by("Ann Bob Cy", 2)
  lone = found_by("Ann", 4)
    + found_by("Bob", 3)
    + found_by("Cy", 2)
    + found_by("Cy", 6, category: "video")
  with_tool(() => {
    outcome = run_on("{two_auditors}Cy,/\n", shared + lone, columns: with_category)
    expect says(outcome, "Likely remaining 17 (95% range: about 4 to 62) Estimated total 37 ")
    expect says(outcome, "Remaining keys 14 9 3 12 video 6 6 0 5 (a guess: no overlap) Advice")
  })
}

test "only a category without overlap is marked as a guess" with scenarios {
  findings = "Ann,/,1,all\nBob,/,1,all\nCy,/,1,all\nAnn,/,2,pair\nBob,/,2,pair\n"
    + "Ann,/,3,lone\nAnn,/,3,lone\nAnn,/,4,lone\nBob,/,5,lone\n"
  with_tool(() => {
    outcome = run_on("{two_auditors}Cy,/\n", findings, columns: with_category)
    expect says(outcome, "all 1 0 0 0 lone 3 3 0 1 (a guess: no overlap) pair 1 0 1 0 Shares are")
  })
}

test "the caution about a share of 0 comes only with one" with scenarios {
  with_tool(() => {
    expect says(
      run_on(two_auditors, "Ann,/,d1\nBob,/,d1\n"),
      "a 0 doesn't mean that a category is clear",
    )
    expect says(run_on(two_auditors, ten_missed()), "(no category) 29 20 9 10 Advice")
  })
}

test "an auditor who reports a defect twice has one vote on its category" with scenarios {
  findings = "Ann,/,d1,keys\nBob,/,d1,keys\nCy,/,d1,forms\nAnn,/,d1,forms\n"
  with_tool(() => {
    outcome = run_on("{two_auditors}Cy,/\n", findings, columns: with_category)
    expect says(outcome, "Remaining keys 1 0 0 0 ")
    expect says(outcome, "several categories (keys, forms), and counts under keys.")
  })
}

test "a category's spelling on a page that's left out doesn't decide a tie" with scenarios {
  // A tie for the one remaining defect, and then one for a defect's category.
  tied = each("Ann,/,a,forms\nBob,/,b,frames\n", "Ann,/,a,forms\nBob,/,a,frames\nBob,/,b,frames\n")
  spelling = each("forms", "FORMS", "f\u{200b}orms", "f\u{ad}orms")
  findings = "Ann,/b,x,{spelling}\n{found_by("Ann Bob", 1)}{tied}"
  with_tool(() => {
    outcome = run_on("{two_auditors}Ann,/b\n", findings, columns: with_category)
    expect says(outcome, " frames 1 1 0 0 ")
  })
}

test "a category is only a guess if no group has an overlap in it" {
  findings = found_by("Ann Bob", 1, "/", "Video")
    + found_by("Ann", 1, "/", "forms")
    + found_by("Bob Cy", 1, "/b", "forms")
    + found_by("Cy", 1, "/b", "Video")
    + found_by("Cy", 2, "/c", "")
  expect site_prose(["Ann /", "Bob / /b", "Cy /b /c"], findings)
    .contains("Remaining (no category) 2 0 (a guess: no overlap) forms 2 0 Video 2 0 Shares are")
}
