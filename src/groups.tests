import random
import server/scenarios { CommandResult, write_file }
import ./testing/audits { audit_of, checked_rows, found_by, set_of }
import ./testing/command { run_on, says, with_category, with_tool }
import ./testing/worlds { World, random_world }

// Each group as "AUDITOR...: PAGE...".
fn groups_of(checked: [Str], compared: Str, findings: [Str] = []) -> List<Text> {
  Grouping(audit_of(checked, findings), set_of(compared)).groups.map(group => {
    "{group.auditors.keys().join(" ")}: {group.pages.keys().join(" ")}"
  })
}

test "groups with more auditors come first, and ties go by name" {
  checked = ["ann /a /ab /ac /all", "bob /ab /bc /all", "cy /c /bc /ac /all"]
  expect groups_of(checked, "ann bob cy")
    == ["ann bob cy: /all", "ann bob: /ab", "ann cy: /ac", "bob cy: /bc", "ann: /a", "cy: /c"]
  expect groups_of(checked, "cy ann bob")
    == ["cy ann bob: /all", "ann bob: /ab", "cy ann: /ac", "cy bob: /bc", "ann: /a", "cy: /c"]
}

test "names are sorted one at a time, ignoring case, and with accented letters after z" {
  expect groups_of(["Éva /e", "Zed /z", "bob /b", "Ann /a"], "Éva Zed bob Ann")
    == ["Ann: /a", "bob: /b", "Zed: /z", "Éva: /e"]
  expect groups_of(["Anna /a", "Bob /a", "Zed /z", "Ann /z"], "Anna Bob Zed Ann")
    == ["Zed Ann: /z", "Anna Bob: /a"]
}

test "pages keep the audit's order, and those that no compared auditor checked come last" {
  checked = ["dee /blog /z", "ann /a /z /m", "bob /m /z /a"]
  expect groups_of(checked, "bob ann", ["ann /stray d1"]) == ["bob ann: /z /a /m", ": /blog /stray"]
}

test "a defect's reports count only in the first group where anyone reported it" {
  findings = ["ann /b d1", "bob /c d1", "bob /a d1", "ann /b d2", "bob /c d2", "bob /b d2"]
  audit = audit_of(["ann /a /b", "bob /a /c"], findings)
  grouping = Grouping(audit, set_of("ann bob"))
  reports = audit.findings
  expect grouping.split(grouping.counted(reports)) == [[reports[2]], [reports[3], reports[5]], []]
}

test "the order of the auditors doesn't decide which group takes a shared defect" with scenarios {
  (home, shop) = (checked_rows("Ann Bob"), checked_rows("Cy Dee", "/shop"))
  (checked, options) = each(
    (home + shop, ""),
    (shop + home, ""),
    (home + shop, "--auditor Cy --auditor Dee --auditor Ann --auditor Bob"),
  )

  var findings = found_by("Ann Bob", 8) + found_by("Cy Dee", 8, "/shop", "forms")
  for id in 0..12 {
    finder = if id < 6 { "Ann" } else { "Bob" }
    findings.add("Cy,/shop,m{id},menu\nDee,/shop,m{id},menu\n{finder},/,m{id},menu\n")
  }

  with_tool(() => {
    outcome = run_on(checked, findings, "--site {options}", with_category)
    expect says(outcome, "Ann, Bob 1 20 4 (about 0 to 17) Cy, Dee 1 8 0 (about 0 to 3) Estimate")
    expect says(outcome, "Likely remaining 4 (95% range: about 0 to 18) Estimated total 32 ")
    expect says(outcome, "Another review is worthwhile.")
    expect says(outcome, "Where to look next Send Cy (about 2.4 new defects) to: /")
  })
}

// Runs the command with the checked file's rows and any --auditor in a random order. Names come in
// either case, so that the order also decides which spelling is kept.
fn run_shuffled(edit rng: random.Rng, world: World, options: Str) -> CommandResult {
  var checked = List<Text>(), named = world.compared.map(auditor => " --auditor {auditor}")
  for auditor, pages in world.audit.checked {
    for page in pages {
      checked.push("{if rng.chance(0.5) { auditor.upper_ascii() } else { auditor }},{page}\n")
    }
  }

  if named.size == world.audit.checked.size and rng.chance(0.5) { named.clear() }
  rng.shuffle(edit checked)
  rng.shuffle(edit named)
  findings = world.audit.findings.map(finding => {
    "{finding.auditor},{finding.page},{finding.defect},{finding.category else ""}\n"
  })

  pairs = world.audit.duplicates.map(pair => "{pair.defect},{pair.same_as}\n")
  write_file("same.csv", "defect,same_as\n{pairs.join("")}")
  all_options = "{options} --duplicates same.csv --worth {world.worth}{named.join("")}"
  run_on(checked.join(""), findings.join(""), all_options, with_category)
}

// Each group's row without its names, and then the estimate, the categories and the advice.
fn conclusions_in(outcome: CommandResult) -> List<Text> {
  expect outcome.exit_code == 0
  (evidence, some(rest)) = outcome.stdout.cut_text("\nEstimate") else panic("every report has it")
  groups = (evidence.cut_text("Groups of pages\n").1 else "").lines()
  groups.map(row => "{row.trim().cut_text("  ").1 else ""}")
    + ["{rest.cut_text("Where to look next").0}"]
}

test "no figure or verdict depends on the order of the checked file or of --auditor" (seed: u32)
    with scenarios {
  options = each("", "--site")
  with_tool(() => {
    var rng = random.new(seed)
    world = random_world(edit rng)
    first = conclusions_in(run_shuffled(edit rng, world, options))
    expect conclusions_in(run_shuffled(edit rng, world, options)) == first
  })
}
