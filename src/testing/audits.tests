// Short ways to write an audit in a test.
import ../audit { Audit, Finding }
import ../overlap { Overlap }

// The auditors or pages that these words name.
pub fn set_of(words: Str) -> Set<Text> { Set.of(words.words().map(word => "{word}")) }

// Each of `checked` is "AUDITOR PAGE...", and each of `findings` is "AUDITOR PAGE DEFECT
// [CATEGORY]".
pub fn audit_of(checked: [Str], findings: [Str]) -> Audit {
  var audit = Audit { checked: Map(), findings: [] }
  for line in checked {
    (auditor, pages) = line.cut(' ')
    audit.checked[auditor] = set_of(pages else "")
  }

  for line in findings {
    words = line.words().list()
    category = words.get(3)
    audit.findings.push(Finding { auditor: words[0], page: words[1], defect: words[2], category })
  }

  audit
}

pub fn overlap_of(alone: [Size], twice: Size) -> Overlap {
  Overlap { found: alone.sum() + twice, once: alone.sum(), twice, recaptures: twice, alone }
}

// The helpers below write rows of the checked file and the findings file, without their headers.

pub const two_auditors = "Ann,/\nBob,/\n"

// Rows that say that each of these auditors checked the page.
pub fn checked_rows(auditors: Str, page: Str = "/") -> Text {
  auditors.words().map(auditor => "{auditor},{page}\n").join("")
}

// Rows for this many defects in a category, each of them found by just these auditors.
pub fn found_by(auditors: Str, count: Size, page: Str = "/", category: Str = "keys") -> Text {
  var rows = ""
  for number in 0..count {
    id = "{category} {number} on {page} by {auditors}"
    for auditor in auditors.words() { rows.add("{auditor},{page},{id},{category}\n") }
  }

  rows
}

// Like `audit_of`, but the findings are rows, each with a cell for its category.
pub fn audit_with(checked: [Str], rows: Str) -> Audit {
  findings = rows.lines().map(row => {
    [auditor, page, defect, category] = row.split(',').list() else panic("a row has four cells")
    Finding { auditor, page, defect, category: if category.is_empty() { none } else { category } }
  })

  Audit { ..audit_of(checked, []), findings }
}

// Ann and Bob each find 10 defects alone and 9 in common, so they've missed 10, or 3 to 31.
pub fn ten_missed() -> Text {
  List.filled_by(19, id => "Ann,/,{id}\nBob,/,{id + 10}\n").join("")
}
