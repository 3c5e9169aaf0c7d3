import random
import server/scenarios { write_file }
import ./report
import ./testing/audits { audit_of, set_of, two_auditors }
import ./testing/command { refusal, run_on, with_tool }

const checked = "auditor,page\nAnn,/\nBob,/\n"
const header = "auditor,page,defect\n"

test "a spreadsheet's export is read, whatever its separator and its other columns" {
  findings = "\u{feff}Note; Defect ;PAGE;Auditor;Category\r\n\"a; b\";d1;/;Ann;forms\r\n;;;;\r\n"
  expect read_audit(checked, findings) == audit_of(["Ann /", "Bob /"], ["Ann / d1 forms"])
}

test "a blank row is ignored, however many cells it has and wherever it is" {
  blank = each("", "  ", ",", ",,", " ,\u{a0},\t", ",,,,")
  findings = "{blank}\n{header}{blank}\nAnn,/,d1\n{blank}\n"
  expect read_audit(checked, findings.replace(",", each(",", ";", "\t")))
    == audit_of(["Ann /", "Bob /"], ["Ann / d1"])
}

test "other columns are ignored, even if two have the same name" {
  expect read_audit(checked, "note,auditor,page,defect,Note\na,Ann,/,d1,b\n")
    == audit_of(["Ann /", "Bob /"], ["Ann / d1"])
}

test "a mistake is refused, with its line" {
  (findings, line, message) = each(
    ("", 1, "there's no \"auditor\" column"),
    ("auditor,page\n", 1, "there's no \"defect\" column"),
    ("{header}Ann,/,d1\nAnn,/, \n", 3, "the \"defect\" cell is blank"),
    ("{header}Anne,/,d1\n", 2, "\"Anne\" has no checked pages listed"),
    ("{header}Ann,/\n", 2, "a row has a different number of cells than the header"),
    ("{header} \nAnn,/,d1,x\n", 3, "a row has a different number of cells than the header"),
    ("{header}Ann,/,d\"1\n", 2, "an unquoted cell contains a quote"),
    ("{header}Ann,/,\"d\" 1\n", 2, "there's text after a cell's closing quote"),
    ("{header}Ann,/, \"d1\nBob,/,d2\n", 2, "a quote isn't closed"),
    ("\"who\";\"where\"\n", 1, "there's no \"auditor\" column"),
    ("auditor;page;a, b, c, d\n", 1, "there's no \"defect\" column"),
    (",,\n", 1, "there's no \"auditor\" column"),
    ("\nauditor,page,defect,Defect\n", 2, "two columns have the same name"),
    ("auditor,page,defect,category,Category\n", 1, "two columns have the same name"),
  )

  _ = read_audit(checked, findings) catch e {
    expect e == BadInput { source: :findings, line, message }
    return
  }

  panic("it was accepted")
}

test "a duplicate has to name defects that were reported" {
  findings = "{header}Ann,/,A1\nBob,/,B1\n"
  expect read_audit(checked, findings, "defect,same_as\nb1,a1\n").duplicates
    == [Duplicate { defect: "B1", same_as: "A1" }]
  expect read_audit(
    checked,
    findings,
    "defect,same_as\n{each("B1,A2", "B2,A1")}\n",
  ) fails BadInput { source: :duplicates, line: 2, .. }
}

test "a duplicate that nobody reported is named in the refusal" with scenarios {
  with_tool(() => {
    write_file("same.csv", "defect,same_as\nkeys-a,keys-z\n")
    expect run_on(two_auditors, "Ann,/,keys-a\nBob,/,keys-b\n", "--duplicates same.csv")
      == refusal(1, `duplicates file, line 2: nobody reported a defect "keys-z"`)
  })
}

test "commas in another column don't hide a file's separator" {
  with_tools =
    "auditor;page;Browser, screen reader, OS, version\nAnn;/;Firefox, NVDA, Windows, 11\n"
  expect read_audit(with_tools, header) == audit_of(["Ann /"], [])
}

test "spaces around a quoted cell are ignored" {
  expect read_audit(checked, "{header}Ann, \"/\",\"d1\" \n")
    == audit_of(["Ann /", "Bob /"], ["Ann / d1"])
}

// Writes the cells as a person or a spreadsheet might, with or without spaces and needless quotes.
fn written_row(edit rng: random.Rng, cells: [Text], separator: Str) -> Text {
  written = cells.map(cell => {
    is_quoted = [separator, "\"", "\n"].any(special => cell.contains(special)) or rng.chance(0.2)
    body: Text = if is_quoted { "\"{cell.replace("\"", "\"\"")}\"" } else { cell }
    " ".repeat(rng.below(2)) + body + " ".repeat(rng.below(2))
  })

  written.join(separator) + if rng.chance(0.5) { "\n" } else { "\r\n" }
}

fn awkward_text(edit rng: random.Rng) -> Text {
  marks = [",", ",", ";", ";", "\t", "|", " ", "\"", "\n"]
  "x" + List.filled_by(rng.below(8), _ => "{marks[rng.below(marks.size)]}x").join("")
}

test "findings read back the same, however their file is laid out" (seed: u32) {
  var rng = random.new(seed), order = [0, 1, 2, 3]
  rng.shuffle(edit order)
  findings = List.filled_by(rng.below(4), _ => {
    Finding {
      auditor: "Ann",
      page: awkward_text(edit rng),
      defect: awkward_text(edit rng),
      category: none,
    }
  })

  var rows: List<List<Text>> = [["auditor", "page", "defect", awkward_text(edit rng)]]
  for finding in findings {
    rows.push([finding.auditor, finding.page, finding.defect, awkward_text(edit rng)])
  }

  rows.insert(rng.below(rows.size + 1), ["", "", "", ""])
  separator = each(",", ";", "\t", "|")
  lines = rows.map(row => written_row(edit rng, order.map(at => row[at]), separator))
  expect read_audit(checked, each("", "\u{feff}") + lines.join("")).findings == findings
}

test "a second header is never read as data, in any file or any order of columns" (seed: u32) {
  var rng = random.new(seed)
  var files: List<Text> = [
    "auditor,page,note\nAnn,/,\n",
    "auditor,page,defect,category\nAnn,/,defect,\nAnn,/,same_as,\n",
    "defect,same_as\n",
  ]

  at = each(0..3)
  lines = files[at].lines()
  var columns = lines[0].split(',').map(name => " {name.upper_ascii()}")
  rng.shuffle(edit columns)
  expected = BadInput {
    source: Source.all[at],
    line: lines.size + 1,
    message: "this row repeats the header",
  }

  files[at] += "\u{feff}{columns.join(",")}\n"
  _ = read_audit(files[0], files[1], files[2]) catch e {
    expect e == expected
    return
  }

  panic("it was accepted")
}

test "a row isn't a header just because some of its cells are columns' names" {
  expect read_audit("auditor,page,role\nAnn,page,auditor\nAuditor,/,page\n", header)
    == audit_of(["Ann page", "Auditor /"], [])
}

test "damaged findings are refused, or give a report that's safe for a terminal" {
  intact = "auditor,page,defect,category\nA,/,d1,x\nB,/,d1,\"y\"\nA,/,d2,\nB,/b,d3,z\n"
  for at in 0..intact.size {
    for byte in ",;\"\n\r \u{0}\u{1b}A".bytes {
      var damaged = copy intact.bytes
      damaged[at] = byte
      audit = read_audit("auditor,page\nA,/\nB,/\n", damaged.utf8_lossy()) catch _ { continue }

      expect report.write(audit, set_of("A B"), 1).bytes.all(shown => shown == '\n' or shown >= ' ')
    }
  }
}

test "files that were joined with their headers don't gain an auditor or a defect" with scenarios {
  joined = "Ann,/\nauditor,page\nBob,/\n"
  findings = "Ann,/,d1\nauditor,page,defect\nBob,/,d1\n"
  with_tool(() => {
    expect run_on(joined, findings)
      == refusal(1, "checked file, line 3: this row repeats the header")
  })
}
