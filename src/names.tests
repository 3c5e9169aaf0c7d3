import server/scenarios
import ./audit { Audit, Duplicate }
import ./input { read_audit }
import ./testing/audits { audit_of, two_auditors }
import ./testing/command { one_line, refusal, run_brief, run_on, says, with_tool }
import ./testing/printed { thin }

const checked = "auditor,page\nAnn,/\nBob,/\n"
const header = "auditor,page,defect\n"

test "case and spaces don't make a new auditor, defect or category, but case makes a new page" {
  findings = "auditor,page,defect,category\nANN , / ,d1,Forms\nbob,/A, D1,FORMS\nBob,/a,d2, \n"
  expect read_audit(checked, findings)
    == audit_of(["Ann /", "Bob /"], ["Ann / d1 Forms", "Bob /A d1 Forms", "Bob /a d2"])
}

test "case and spaces are ignored beyond ASCII, and a checked page keeps its case" {
  findings = "{header}\u{a0}ÉVA,/Help\u{a0},Ü1\néva,/Help,ü1\n"
  expect read_audit("auditor,page\nÉva,/Help\n", findings)
    == audit_of(["Éva /Help"], ["Éva /Help Ü1", "Éva /Help Ü1"])
}

// The word in capitals and in small letters, as they're written in Turkish and elsewhere, and with
// its accents both joined to their letters and apart from them.
fn recased(word: Str) -> List<Text> {
  cased = [
    unicode.upper(word),
    unicode.lower(word),
    unicode.upper(word.replace("i", "İ")),
    unicode.lower(word.replace("I", "ı").replace("İ", "i")),
  ]

  cased.flat_map(spelling => [spelling, unicode.nfc(spelling), unicode.nfd(spelling)])
}

test "no letter's case makes a second auditor, defect or category" {
  accent = each("", "\u{301}", "\u{307}", "\u{323}")
  for code in 0..0x20000 {
    letter = Char.of(u32(code)) else continue
    if not unicode.is_lower(letter) and not unicode.is_upper(letter) { continue }

    // Greek's iota subscript becomes a letter in capitals, and takes a later accent from its vowel.
    if not accent.is_empty() and unicode.nfd("{letter}").contains("\u{345}") { continue }

    word = "x{letter}{accent}x"
    rows = ([word] + recased(word)).map(name => "{name},/,{name},{name}\n").join("")
    file = "auditor,page,defect,category\n{rows}"
    audit = read_audit(file, file)
    expect audit.checked.keys() == [word]
    expect audit.findings.all(finding => finding.defect == word and finding.category == word)
  }
}

test "other accents, and spaces inside a name, still have to match" {
  ids = [
    "i",
    "í",
    "î",
    "ï",
    "į",
    "iz",
    "iż",
    "is",
    "iş",
    "εικόνα",
    "ΕΙΚΟΝΑ",
    "a b",
    "a  b",
    "a\u{a0}b",
  ]
  expect read_audit(checked, header + ids.map(id => "Ann,/,{id}\n").join("")).defects().size
    == ids.size
}

test "every kind of i is one letter, which sorts as i, even in a column's name" {
  letter = each("I", "i", "İ", "ı")
  expect name_key("hz") < name_key("{letter}a") < name_key("ib")
  expect read_audit("aud{letter}tor,page\nAl{letter},/\nAli,/b\n", header).checked.size == 1
}

test "Turkish capitals make neither a second defect nor a second auditor" with scenarios {
  findings = "Ann,/,başlık-yok,\nAnn,/,BAŞLIK-YOK,\nAnn,/,içerik,\nIŞIK,/,İÇERİK,\nCy,/,menü,\n"
  with_tool(() => {
    expect run_brief("Ann,/\nAnn,/a\nIşık,/\nCy,/\n", findings, "--auditor Ann --auditor IŞIK")
      == one_line(
        "Defects found: 3. Likely remaining: 0. Estimated total: 3. What remains on the 1 page left "
          + "out isn't estimated. The total is only a minimum. {thin} Another review may be worthwhile."
      )
    expect run_on("Işık,/\nIŞIK,/\n", "") == refusal(1, "a comparison needs at least two auditors")
  })
}

test "no character that can't be seen changes what's read" {
  for code in 0..=0xe0fff {
    mark = Char.of(u32(code)) else continue
    if not unicode.is_default_ignorable(mark) { continue }

    // It goes around every cell, and inside each but the page.
    audit = read_audit(
      "~\n~audi~tor~,~pa~ge~\nAnn,~ /~\n~,~\n~A~nn ~,/\n".replace("~", "{mark}"),
      "auditor,page,defect,category\nAnn,/,d1,keys\n~A~nn,~/~,d~1~,~ke~ys\nAnn,/,~d2,~\n".replace(
        "~",
        "{mark}",
      ),
      "defect,same_as\n~d~2~,~d~1~\n".replace("~", "{mark}"),
    )

    expect audit == Audit {
      ..audit_of(["Ann /"], ["Ann / d1 keys", "Ann / d1 keys", "Ann / d2"]),
      duplicates: [Duplicate { defect: "d2", same_as: "d1" }],
    }
  }
}

test "an invisible character makes neither a second defect nor an overlap" with scenarios {
  with_tool(() => {
    expect says(
      run_on(two_auditors, "Ann,/,d1\nAnn,/,d1\u{200b}\nBob,/,d1\n"),
      "Distinct defects found 1 ",
    )
    expect run_on(two_auditors, "Ann,/,\u{200b}\nBob,/,\u{200b}\n")
      == refusal(1, `findings file, line 2: the "defect" cell is blank`)
  })
}
