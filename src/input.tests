import random
import ./testing/audits { audit_of }

const checked = "auditor,page\nAnn,/\nBob,/\n"
const header = "auditor,page,defect\n"

test "a spreadsheet's export is read, whatever its separator and its other columns" {
  findings = "\u{feff}Note; Defect ;PAGE;Auditor;Category\r\n\"a; b\";d1;/;Ann;forms\r\n;;;;\r\n"
  expect read_audit(checked, findings) == audit_of(["Ann /", "Bob /"], ["Ann / d1 forms"])
}

test "a blank row is ignored, however many cells it has and wherever it is" {
  blank = each("", "  ", ",", ",,", " ,\u{a0},\t", ",,,,")
  findings = "{blank}\n{header}{blank}\nAnn,/,d1\n{blank}\n"
  expect read_audit(checked, findings.replace(",", each(",", ";", "\t")))
    == audit_of(["Ann /", "Bob /"], ["Ann / d1"])
}

test "other columns are ignored, even if two have the same name" {
  expect read_audit(checked, "note,auditor,page,defect,Note\na,Ann,/,d1,b\n")
    == audit_of(["Ann /", "Bob /"], ["Ann / d1"])
}

test "case and spaces don't make a new auditor, defect or category, but case makes a new page" {
  findings = "auditor,page,defect,category\nANN , / ,d1,Forms\nbob,/A, D1,FORMS\nBob,/a,d2, \n"
  expect read_audit(checked, findings)
    == audit_of(["Ann /", "Bob /"], ["Ann / d1 Forms", "Bob /A d1 Forms", "Bob /a d2"])
}

test "a mistake is refused, with its line" {
  (findings, line, message) = each(
    ("", 1, "there's no \"auditor\" column"),
    ("auditor,page\n", 1, "there's no \"defect\" column"),
    ("{header}Ann,/,d1\nAnn,/, \n", 3, "the \"defect\" cell is blank"),
    ("{header}Anne,/,d1\n", 2, "\"Anne\" has no checked pages listed"),
    ("{header}Ann,/\n", 2, "a row has a different number of cells than the header"),
    ("{header} \nAnn,/,d1,x\n", 3, "a row has a different number of cells than the header"),
    ("{header}Ann,/,d\"1\n", 2, "an unquoted cell contains a quote"),
    ("{header}Ann,/,\"d\" 1\n", 2, "there's text after a cell's closing quote"),
    ("{header}Ann,/, \"d1\nBob,/,d2\n", 2, "a quote isn't closed"),
    ("\"who\";\"where\"\n", 1, "there's no \"auditor\" column"),
    ("auditor;page;a, b, c, d\n", 1, "there's no \"defect\" column"),
    (",,\n", 1, "there's no \"auditor\" column"),
    ("\nauditor,page,defect,Defect\n", 2, "two columns have the same name"),
    ("auditor,page,defect,category,Category\n", 1, "two columns have the same name"),
  )

  _ = read_audit(checked, findings) catch e {
    expect e == BadInput { source: :findings, line, message }
    return
  }

  panic("it was accepted")
}

test "a duplicate has to name defects that were reported" {
  findings = "{header}Ann,/,A1\nBob,/,B1\n"
  expect read_audit(checked, findings, "defect,same_as\nb1,a1\n").duplicates
    == [Duplicate { defect: "B1", same_as: "A1" }]
  expect read_audit(
    checked,
    findings,
    "defect,same_as\n{each("B1,A2", "B2,A1")}\n",
  ) fails BadInput { source: :duplicates, line: 2, .. }
}

test "case and spaces are ignored beyond ASCII, and a checked page keeps its case" {
  findings = "{header}\u{a0}ÉVA,/Help\u{a0},Ü1\néva,/Help,ü1\n"
  expect read_audit("auditor,page\nÉva,/Help\n", findings)
    == audit_of(["Éva /Help"], ["Éva /Help Ü1", "Éva /Help Ü1"])
}

test "commas in another column don't hide a file's separator" {
  with_tools =
    "auditor;page;Browser, screen reader, OS, version\nAnn;/;Firefox, NVDA, Windows, 11\n"
  expect read_audit(with_tools, header) == audit_of(["Ann /"], [])
}

test "spaces around a quoted cell are ignored" {
  expect read_audit(checked, "{header}Ann, \"/\",\"d1\" \n")
    == audit_of(["Ann /", "Bob /"], ["Ann / d1"])
}

// Writes the cells as a person or a spreadsheet might, with or without spaces and needless quotes.
fn written_row(edit rng: random.Rng, cells: [Text], separator: Str) -> Text {
  written = cells.map(cell => {
    is_quoted = [separator, "\"", "\n"].any(special => cell.contains(special)) or rng.chance(0.2)
    body: Text = if is_quoted { "\"{cell.replace("\"", "\"\"")}\"" } else { cell }
    " ".repeat(rng.below(2)) + body + " ".repeat(rng.below(2))
  })

  written.join(separator) + if rng.chance(0.5) { "\n" } else { "\r\n" }
}

fn awkward_text(edit rng: random.Rng) -> Text {
  marks = [",", ",", ";", ";", "\t", "|", " ", "\"", "\n"]
  "x" + List.filled_by(rng.below(8), _ => "{marks[rng.below(marks.size)]}x").join("")
}

test "findings read back the same, however their file is laid out" (seed: u32) {
  var rng = random.new(seed), order = [0, 1, 2, 3]
  rng.shuffle(edit order)
  findings = List.filled_by(rng.below(4), _ => {
    Finding {
      auditor: "Ann",
      page: awkward_text(edit rng),
      defect: awkward_text(edit rng),
      category: none,
    }
  })

  var rows: List<List<Text>> = [["auditor", "page", "defect", awkward_text(edit rng)]]
  for finding in findings {
    rows.push([finding.auditor, finding.page, finding.defect, awkward_text(edit rng)])
  }

  rows.insert(rng.below(rows.size + 1), ["", "", "", ""])
  separator = each(",", ";", "\t", "|")
  lines = rows.map(row => written_row(edit rng, order.map(at => row[at]), separator))
  expect read_audit(checked, each("", "\u{feff}") + lines.join("")).findings == findings
}

test "no character that can't be seen changes what's read" {
  for code in 0..=0xe0fff {
    mark = Char.of(u32(code)) else continue
    if not unicode.is_default_ignorable(mark) { continue }

    // It goes around every cell, and inside each but the page.
    audit = read_audit(
      "~\n~audi~tor~,~pa~ge~\nAnn,~ /~\n~,~\n~A~nn ~,/\n".replace("~", "{mark}"),
      "auditor,page,defect,category\nAnn,/,d1,keys\n~A~nn,~/~,d~1~,~ke~ys\nAnn,/,~d2,~\n".replace(
        "~",
        "{mark}",
      ),
      "defect,same_as\n~d~2~,~d~1~\n".replace("~", "{mark}"),
    )

    expect audit == Audit {
      ..audit_of(["Ann /"], ["Ann / d1 keys", "Ann / d1 keys", "Ann / d2"]),
      duplicates: [Duplicate { defect: "d2", same_as: "d1" }],
    }
  }
}

test "a second header is never read as data, in any file or any order of columns" (seed: u32) {
  var rng = random.new(seed)
  var files: List<Text> = [
    "auditor,page,note\nAnn,/,\n",
    "auditor,page,defect,category\nAnn,/,defect,\nAnn,/,same_as,\n",
    "defect,same_as\n",
  ]

  at = each(0..3)
  lines = files[at].lines()
  var columns = lines[0].split(',').map(name => " {name.upper_ascii()}")
  rng.shuffle(edit columns)
  expected = BadInput {
    source: Source.all[at],
    line: lines.size + 1,
    message: "this row repeats the header",
  }

  files[at] += "\u{feff}{columns.join(",")}\n"
  _ = read_audit(files[0], files[1], files[2]) catch e {
    expect e == expected
    return
  }

  panic("it was accepted")
}

test "a row isn't a header just because some of its cells are columns' names" {
  expect read_audit("auditor,page,role\nAnn,page,auditor\nAuditor,/,page\n", header)
    == audit_of(["Ann page", "Auditor /"], [])
}

// The word in capitals and in small letters, as they're written in Turkish and elsewhere, and with
// its accents both joined to their letters and apart from them.
fn recased(word: Str) -> List<Text> {
  cased = [
    unicode.upper(word),
    unicode.lower(word),
    unicode.upper(word.replace("i", "İ")),
    unicode.lower(word.replace("I", "ı").replace("İ", "i")),
  ]

  cased.flat_map(spelling => [spelling, unicode.nfc(spelling), unicode.nfd(spelling)])
}

test "no letter's case makes a second auditor, defect or category" {
  accent = each("", "\u{301}", "\u{307}", "\u{323}")
  for code in 0..0x20000 {
    letter = Char.of(u32(code)) else continue
    if not unicode.is_lower(letter) and not unicode.is_upper(letter) { continue }

    // Greek's iota subscript becomes a letter in capitals, and takes a later accent from its vowel.
    if not accent.is_empty() and unicode.nfd("{letter}").contains("\u{345}") { continue }

    word = "x{letter}{accent}x"
    rows = ([word] + recased(word)).map(name => "{name},/,{name},{name}\n").join("")
    file = "auditor,page,defect,category\n{rows}"
    audit = read_audit(file, file)
    expect audit.checked.keys() == [word]
    expect audit.findings.all(finding => finding.defect == word and finding.category == word)
  }
}

test "other accents, and spaces inside a name, still have to match" {
  ids = [
    "i",
    "í",
    "î",
    "ï",
    "į",
    "iz",
    "iż",
    "is",
    "iş",
    "εικόνα",
    "ΕΙΚΟΝΑ",
    "a b",
    "a  b",
    "a\u{a0}b",
  ]
  expect read_audit(checked, header + ids.map(id => "Ann,/,{id}\n").join("")).defects().size
    == ids.size
}

test "every kind of i is one letter, which sorts as i, even in a column's name" {
  letter = each("I", "i", "İ", "ı")
  expect name_key("hz") < name_key("{letter}a") < name_key("ib")
  expect read_audit("aud{letter}tor,page\nAl{letter},/\nAli,/b\n", header).checked.size == 1
}
