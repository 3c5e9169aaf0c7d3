// Short ways to write an audit in a test.
import ./audit { Audit, Finding }
import ./overlap { Overlap }

pub fn names(words: Str) -> Set<Text> { Set.of(words.words().map(word => "{word}")) }

// Each of `checked` is "AUDITOR PAGE...", and each of `findings` is "AUDITOR PAGE DEFECT
// [CATEGORY]".
pub fn audit_of(checked: [Str], findings: [Str]) -> Audit {
  var audit = Audit { checked: Map(), findings: [] }
  for line in checked {
    (auditor, pages) = line.cut(' ')
    audit.checked[auditor] = names(pages else "")
  }

  for line in findings {
    words = line.words().list()
    category = words.get(3)
    audit.findings.push(Finding { auditor: words[0], page: words[1], defect: words[2], category })
  }

  audit
}

pub fn overlap_of(alone: [Size], twice: Size) -> Overlap {
  Overlap { found: alone.sum() + twice, once: alone.sum(), twice, recaptures: twice, alone }
}
