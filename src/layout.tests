import random
import server/scenarios
import ./audit { Finding }
import ./site_report
import ./testing/audits { audit_of, checked_rows, set_of }
import ./testing/command { run_on, says, with_tool }

test "a long list of pages is wrapped, and names are safe for a terminal" {
  pages = List.filled_by(30, number => "/page\u{1b}{number}").join(" ")
  report =
    site_report.write(audit_of(["A\u{1b}nn {pages}", "Bob /"], []), set_of("A\u{1b}nn Bob"), 1)
  expect report.lines().all(line => line.char_count() <= 78)
  expect report.count("/page") == 30 and not report.contains("\u{1b}")
}

test "a doubled space in a page's name shows in the warning and in where to look next"
    with scenarios {
  with_tool(() => {
    printed = run_on(
      checked_rows("Ann Bob", "Home page"),
      "Ann,Home  page,a\nBob,Home page,b\n",
      "--site",
    ).stdout
    expect printed.contains(
      `Ann has findings on "Home  page", but isn't listed as having checked it.`
    )
    expect printed.ends_with(
      "  Send Ann (yield unknown) to: Home  page\n\n  Send someone new (yield unknown) to: Home page\n"
    )
  })
}

test "a direction mark inside a name is left out of sentences, as it is of tables" with scenarios {
  with_tool(() => {
    outcome = run_on("Dana\u{200f} Levi,/\nBob,/\nBob,/a\n", "Dana Levi,/a,x\n", "--site")
    expect says(outcome, "Auditors compared Dana Levi, Bob ")
    expect says(outcome, `Check the input Dana Levi has findings on "/a", but`)
    expect says(outcome, "Where to look next Send Dana Levi (yield unknown) to: /a Send someone")
  })
}

// A name that may be longer than a line, with odd spaces and characters between its words.
fn awkward_name(edit rng: random.Rng) -> Text {
  gaps = [
    " ",
    " ",
    " ",
    " ",
    "\u{a0}",
    "\t",
    "\n",
    "\u{1b}",
    "\u{200b}",
    "\u{200f}",
    "\u{61c}",
    "\u{202e}",
  ]
  var name = "é"
  for _ in 0..=rng.below(12) {
    for _ in 0..=rng.below(3) { name.add(gaps[rng.below(gaps.size)]) }
    name.add("x".repeat(1 + rng.below(12)))
  }

  name
}

// The section's sentences, with a space for each line break. No break may have a space beside it.
fn unwrapped(printed: Str, title: Str) -> Text {
  body = printed.cut_text("\n{title}\n").1 else panic("the section is missing")
  var lines = List<Str>()
  for line in body.lines() {
    if line.is_empty() { continue }
    text = line.strip_prefix("  ") else break
    seen = unicode.trim_where(text, unicode.is_default_ignorable)
    expect unicode.trim(seen) == seen
    lines.push(text)
  }

  lines.join(" ")
}

test "every name in a sentence reads as it does in a table" (seed: u32) {
  var rng = random.new(seed)
  name = awkward_name(edit rng)

  // It's the name of an auditor, a page, a defect and a category, and is in each kind of warning.
  var audit = audit_of(["A /a", "B /a"], [])
  audit.checked[name] = set_of("/b")
  audit.findings = [
    Finding { auditor: name, page: name, defect: name, category: name },
    Finding { auditor: name, page: name, defect: name, category: "ü" },
  ]

  for number in 1..=3 {
    id = "{name}{number}"
    audit.findings.push(Finding { auditor: "A", page: "/a", defect: id, category: none })
    audit.findings.push(Finding { auditor: "B", page: "/b", defect: id, category: none })
  }

  printed = site_report.write(audit, Set.of([name, "A", "B"]), 1)
  shown = printed.lines()[1].trim_prefix("  Auditors compared").trim().trim_suffix(", A, B")
  warned = unwrapped(printed, "Check the input")
  expect warned.contains("{shown} has findings on \"{shown}\", but")
  expect warned.contains("\"{shown}1\" counts as one defect")
  expect warned.contains(
    "\"{shown}\" was given several categories ({shown}, ü), and counts under {shown}."
  )
  expect warned.contains("number their findings from \"{shown}1\".")
  expect unwrapped(printed, "Where to look next")
    .contains("Send {shown} (yield unknown) to: {shown} ")
}
