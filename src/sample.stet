// The part of an audit that can be compared fairly. Missing a defect only says something about an
// auditor who looked at its page.
import ./audit { Audit }

pub type Sample {
  pub readonly auditors: Set<Text>,            // The compared auditors.
  pub readonly pages: Set<Text>,               // The shared pages, which all of them checked.
  pub readonly finders: Map<Text, Set<Text>>,  // For each defect, those of them who found it there.
}
  claim @auditors.size >= 2
  // No defect is counted without a finder.
  claim every _, found_by in @finders { found_by.size >= 1 }

pub fn Sample.new(audit: Audit, auditors: Set<Text>) -> Sample {
  require auditors.size >= 2

  claim identical(result.auditors, auditors)
  claim every page: Text { result.pages.has(page) == is_shared(audit, auditors, page) }

  // An auditor is among a defect's finders exactly when they reported it, however often, on a page
  // that every compared auditor checked.
  claim every defect: Text, auditor: Text {
    is_finder(result.finders, defect, auditor) == any finding in audit.findings {
      finding.defect == defect
        and finding.auditor == auditor
        and auditors.has(auditor)
        and is_shared(audit, auditors, finding.page)
    }
  }

  pages = shared_pages(audit, auditors)
  var finders = Map<Text, Set<Text>>()
  for finding in audit.findings {
    if auditors.has(finding.auditor) and pages.has(finding.page) {
      finders.get_or_insert(finding.defect, Set()).add(finding.auditor)
    }
  }

  Sample { auditors, pages, finders }
}

fn shared_pages(audit: Audit, auditors: Set<Text>) -> Set<Text> {
  require auditors.size >= 1

  claim every page: Text { result.has(page) == is_shared(audit, auditors, page) }

  candidates = audit.checked.get(auditors.key_at(0)) else return Set()
  candidates.filter(page => auditors.all(auditor => audit.has_checked(auditor, page)))
}

pub spec fn is_shared(audit: Audit, auditors: Set<Text>, page: Text) -> Bool {
  every auditor in auditors { audit.has_checked(auditor, page) }
}

pub spec fn is_finder(finders: Map<Text, Set<Text>>, defect: Text, auditor: Text) -> Bool {
  finders.get(defect) is some(found_by) and found_by.has(auditor)
}
