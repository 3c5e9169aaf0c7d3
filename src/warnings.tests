import random
import server/scenarios { write_file }
import ./input
import ./report
import ./testing/audits { audit_of, set_of, two_auditors }
import ./testing/command { run_on, says, with_category, with_tool }
import ./testing/printed { prose, site_prose }

const two_shared_pages = ["ann /a /b", "bob /a /b"]

test "findings on a page that their auditor didn't list get one warning" {
  expect unlisted_pages(audit_of(two_shared_pages, ["ann /a d1", "ann /c d2", "ann /c d3"]))
    == [`ann has findings on "/c", but isn't listed as having checked it.`]
}

test "a page is unlisted for one auditor even if another listed it" {
  expect unlisted_pages(audit_of(["ann /a", "bob /b"], ["ann /b d1", "bob /b d1"]))
    == [`ann has findings on "/b", but isn't listed as having checked it.`]
}

test "a finding on a page that its auditor didn't list gets a warning" with scenarios {
  warning = `Check the input Bob has findings on "/b", but isn't listed as having checked it.`
  findings = each("Bob,/b,d1\n", "Ann,/,d1\nBob,/,d1\nBob,/b,d2\n")  // Without and with a total.
  with_tool(() => {
    expect says(run_on(two_auditors, findings), warning)
    listed = run_on("{two_auditors}Bob,/b\n", findings)
    expect says(listed, "Page left out Not checked by /b Ann ")
    expect not says(listed, "Check the input")
  })
}

test "an id is suspect if several auditors use it, and no two on the same page" {
  findings = ["ann /a 1", "bob /b 1", "ann /a 2", "ann /b 2", "bob /b 2", "ann /a 3", "ann /b 3"]
  expect reused_ids(audit_of(two_shared_pages, findings))
    == [`"1" counts as one defect, though its finders (ann, bob) each saw it on a different page.`]
}

test "a reused id gets a warning, and a declared duplicate doesn't" with scenarios {
  checked = "Ann,/a\nAnn,/b\nBob,/a\nBob,/b\n"
  with_tool(() => {
    expect says(run_on(checked, "Ann,/a,1\nBob,/b,1\n"), `Check the input "1" counts as one defect`)
    write_file("same.csv", "defect,same_as\n2,1\n")
    declared = run_on(checked, "Ann,/a,1\nBob,/b,2\n", "--duplicates same.csv")
    expect says(declared, "Estimated total 1 ") and not says(declared, "Check the input")
  })
}

test "a disputed category is named, with the outcome" {
  findings = ["ann /a d1 keys", "bob /a d1 forms", "ann /a d2 keys", "bob /a d2"]
  expect disputed_categories(audit_of(two_shared_pages, findings), set_of("/a"))
    == [`"d1" was given several categories (keys, forms), and counts under forms.`]
}

test "a dispute over a category gets a warning, even across duplicates" with scenarios {
  checked = "{two_auditors}Bob,/b\n"
  warning =
    `Check the input "a" was given several categories (keys, forms), and counts under forms.`
  with_tool(() => {
    write_file("same.csv", "defect,same_as\nb,a\n")
    findings = "Ann,/,a,keys\nBob,/,b,forms\n"
    expect says(run_on(checked, findings, "--duplicates same.csv", with_category), warning)

    // A page that's left out has no say.
    elsewhere = run_on(checked, "Ann,/,a,keys\nBob,/,a,keys\nBob,/b,a,forms\n", "", with_category)
    expect says(elsewhere, "Estimated total 1 ") and not says(elsewhere, "Check the input")
  })
}

test "only reports in a defect's own group dispute its category, in the order of the findings" {
  findings = "Ann,/b,late,keys\nAnn,/b,late,forms\nAnn,/b,calm,video\nAnn,/,calm,keys\n"
    + "Ann,/,early,keys\nBob,/,early,text\nAnn,/b,early,video\n"

  expect site_prose(["Ann / /b", "Bob /"], findings).contains(
    `Check the input "late" was given several categories (keys, forms), and counts under keys. `
      + `"early" was given several categories (keys, text), and counts under keys. Groups of`
  )
}

test "the other warnings take in reports that don't count" {
  report = site_prose(["Ann /", "Bob /"], "Ann,/,d1,\nBob,/stray,d1,\n")
  expect report.contains(`Bob has findings on "/stray", but`)
  expect report.contains(`"d1" counts as one defect, though its finders (Ann, Bob)`)
  expect report.contains("Pages with an estimate 0 of 2 Defects on all pages 1 ")
}

// One auditor's rows for these ids.
fn reports(auditor: Str, ids: Str) -> Text { ids.words().map(id => "{auditor},/,{id}\n").join("") }

test "auditors who each number their findings from 1 get a warning" with scenarios {
  findings = reports("Bob", "F-01 F-02 F-03")
    + reports("Ann", "f-02 f-01 f-03 f-04 f-04")
    + reports("Cy", "F-01 F-02 F-03 F-05")
  with_tool(() => {
    outcome = run_on("{two_auditors}Cy,/\n", findings)
    expect says(
      outcome,
      `Check the input Several auditors (Ann, Bob) number their findings from "F-01". If they `
        + "numbered separately, their overlap is false. Overlap on",
    )
    expect says(outcome, "Likely remaining 1 (95% range: about 0 to 12) Estimated total 6 ")
  })
}

test "the warning about numbering takes in auditors who aren't compared" with scenarios {
  findings = reports("Ann", "1 2 3") + reports("Bob", "keys-a") + reports("Cy", "1 2 3 4")
  with_tool(() => {
    outcome = run_on("{two_auditors}Cy,/\n", findings, "--auditor Ann --auditor Bob")
    expect says(outcome, `Several auditors (Ann, Cy) number their findings from "1".`)
    expect says(outcome, "No total is offered")
  })
}

test "numbering is judged before duplicates are merged" with scenarios {
  (pairs, total) = each(("A1,B3\n", 7), ("A1,B1\nA2,B2\nA3,B3\n", 3))
  findings = reports("Ann", "A1 A2 A3") + reports("Bob", "B1 B2 B3")
  with_tool(() => {
    write_file("same.csv", "defect,same_as\n{pairs}")
    outcome = run_on(two_auditors, findings, "--duplicates same.csv")
    expect says(outcome, "Estimated total {total} ") and not says(outcome, "Check the input")
  })
}

test "the warning about numbering follows the others" with scenarios {
  findings = "Ann,/,1,keys\nAnn,/,2,\nAnn,/,3,\nBob,/,1,forms\nBob,/,2,\nBob,/b,3,\n"
  with_tool(() => {
    outcome = run_on(two_auditors, findings, columns: with_category)
    expect says(outcome, "and counts under forms. Several auditors (Ann, Bob) number")
    expect says(outcome, "their overlap is false. Overlap on")
  })
}

// One auditor's ids, and their id for number 1 if they were made to number from 1.
fn random_numbering(edit rng: random.Rng) -> (List<Text>, Text?) {
  (prefix, width) = (["", "v2-é"][rng.below(2)], 1 + rng.below(2))
  count = 2 + rng.below(10)
  first = "{prefix}{1.zero_pad(width)}"
  var ids: List<Text> = [first]
  for number in 2..=count { ids.push("{prefix}{"0".repeat(rng.below(25))}{number}") }

  // Any one of these spoils the run.
  strays: List<Text> = [
    "{prefix}0",
    "{prefix}001",
    "{prefix}{count + 2}",
    "{prefix}{count + 1}a",
    "x{prefix}{count + 1}",
    "{prefix}+{count + 1}",
    "{prefix}{"9".repeat(30)}",
  ]

  has_stray = rng.chance(0.3)
  if has_stray { ids.push(strays[rng.below(strays.size)]) }
  (ids, if count >= 3 and not has_stray { first } else { none })
}

test "just those auditors who number from the same id are warned of, in order" (seed: u32) {
  var rng = random.new(seed), auditors = set_of("a b c d e f g h").keys()
  rng.shuffle(edit auditors)
  var rows = List<Text>(), starts = List<(Text, Text)>()
  for auditor in auditors {
    (ids, first) = random_numbering(edit rng)
    if first is some(id) { starts.push((auditor, id)) }
    for id in ids {
      spellings: List<Text> = [id, id.replace("v2-é", "V2-É"), id.replace("0", "0\u{200b}")]
      for _ in 0..=rng.below(2) {
        rows.push("{auditor},{rng.below(2)},{spellings[rng.below(3)]}\n")
      }
    }
  }

  var expected = List<Text>()
  for (_, id) in starts {
    alike = starts.filter(start => start.1 == id).map(start => start.0)
    if alike.size < 2 { continue }
    expected.push_unique(
      "several auditors ({alike.join(", ")}) number their findings from \"{id}\". "
        + "if they numbered separately, their overlap is false."
    )
  }

  rng.shuffle(edit rows)
  checked = auditors.map(auditor => "{auditor},0\n").join("")
  audit = input.read_audit("auditor,page\n{checked}", "auditor,page,defect\n" + rows.join(""))
  printed = report.write(audit, set_of("b a"), 1)
  paragraphs = printed.split_text("\n\n")
    .map(block => { name_key(prose(block.trim_prefix("Check the input"))) })

  expect paragraphs.filter(text => text.starts_with("several auditors")) == expected
}
