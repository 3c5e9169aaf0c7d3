import ./sample { Sample }
import ./testing/audits { audit_of, set_of }

fn categories_of(findings: [Str]) -> List<Category> {
  audit = audit_of(["ann / /b", "bob /", "cy /"], findings)
  sample = Sample(audit, set_of("ann bob cy"))
  tabulate(audit, sample.pages, sample.finders)
}

fn category_of(findings: [Str]) -> Text { categories_of(findings)[0].name }

// This many lone finds for each of the auditors.
fn lone_finds(auditors: Str, count: Size) -> Map<Text, Size> {
  Map.of(set_of(auditors).keys(), auditor => (auditor, count))
}

test "each category's defects on the shared pages are counted" {
  findings = ["ann / d1 keys", "bob / d1 keys", "cy / d2 keys", "cy / d3 forms", "ann /b d4 video"]
  expect categories_of(findings) == [
    Category { name: "forms", found: 1, alone: lone_finds("cy", 1) },
    Category { name: "keys", found: 2, alone: lone_finds("cy", 1), twice: 1, has_overlap: true },
  ]
}

test "most auditors decide a category, and repeating a report adds no vote" {
  expect category_of(["ann / d a", "ann / d a", "ann / d a", "bob / d b", "cy / d b"]) == "b"
  expect category_of(["ann / d B", "bob / d a"]) == "a"
  expect category_of(["ann / d", "bob / d", "cy / d c"]) == "c"
  expect category_of(["ann / d"]) == "(no category)"
}

test "more of the remainder goes where the auditors agree less" {
  categories = [
    Category { name: "hard", alone: lone_finds("ann bob", 2), twice: 1 },
    Category { name: "easy", alone: lone_finds("ann bob", 2), twice: 7 },
    Category { name: "done", twice: 9 },
  ]

  expect share_remainder(10, categories) == [8, 2, 0]
  expect share_remainder(1, categories) == [1, 0, 0]
  expect share_remainder(0, categories[2..]) == [0]
}

test "a report on a page that's left out doesn't move a defect to another category" {
  expect category_of(["bob / d keys", "ann /b d forms"]) == "keys"
}

test "categories are sorted by name, whatever their case" {
  listed = categories_of(["ann / d1 Video", "ann / d2 forms", "ann / d3 Alerts"])
  expect listed.map(category => category.name).join(" ") == "Alerts forms Video"
}

test "small weights keep their proportions" {
  categories = [
    Category { name: "a", alone: lone_finds("cy", 1), twice: 1 },
    Category { name: "b", alone: lone_finds("cy", 1), twice: 7 },
  ]
  expect share_remainder(10, categories) == [8, 2]
}

type FindCount = Int where 2 <= it <= 40

test "lone finds by one auditor weigh less than as many by several" (
  first: FindCount,
  second: FindCount,
  confirmed: FindCount,
) {
  specialist = each("ann", "bob", "cy")
  var findings = List.filled_by(first + second, id => "{specialist} / s{id} special")
    + List.filled_by(first, id => "ann / a{id} mixed")
    + List.filled_by(second, id => "bob / b{id} mixed")
  for name in ["mixed", "special"] {
    for auditor in ["ann", "bob"] {
      findings += List.filled_by(confirmed, id => "{auditor} / {name}{id} {name}")
    }
  }

  shares = share_remainder(100, categories_of(findings.map(line => line[..])))
  expect shares is [mixed, special] and mixed > special > 0
}
