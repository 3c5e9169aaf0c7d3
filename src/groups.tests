import ./testing/audits { audit_of, set_of }

// Each group as "AUDITOR...: PAGE...".
fn groups_of(checked: [Str], compared: Str, findings: [Str] = []) -> List<Text> {
  Grouping(audit_of(checked, findings), set_of(compared)).groups.map(group => {
    "{group.auditors.keys().join(" ")}: {group.pages.keys().join(" ")}"
  })
}

test "groups with more auditors come first, and ties go by name" {
  checked = ["ann /a /ab /ac /all", "bob /ab /bc /all", "cy /c /bc /ac /all"]
  expect groups_of(checked, "ann bob cy")
    == ["ann bob cy: /all", "ann bob: /ab", "ann cy: /ac", "bob cy: /bc", "ann: /a", "cy: /c"]
  expect groups_of(checked, "cy ann bob")
    == ["cy ann bob: /all", "ann bob: /ab", "cy ann: /ac", "cy bob: /bc", "ann: /a", "cy: /c"]
}

test "names are sorted one at a time, ignoring case, and with accented letters after z" {
  expect groups_of(["Éva /e", "Zed /z", "bob /b", "Ann /a"], "Éva Zed bob Ann")
    == ["Ann: /a", "bob: /b", "Zed: /z", "Éva: /e"]
  expect groups_of(["Anna /a", "Bob /a", "Zed /z", "Ann /z"], "Anna Bob Zed Ann")
    == ["Zed Ann: /z", "Anna Bob: /a"]
}

test "pages keep the audit's order, and those that no compared auditor checked come last" {
  checked = ["dee /blog /z", "ann /a /z /m", "bob /m /z /a"]
  expect groups_of(checked, "bob ann", ["ann /stray d1"]) == ["bob ann: /z /a /m", ": /blog /stray"]
}

test "a defect's reports count only in the first group where anyone reported it" {
  findings = ["ann /b d1", "bob /c d1", "bob /a d1", "ann /b d2", "bob /c d2", "bob /b d2"]
  audit = audit_of(["ann /a /b", "bob /a /c"], findings)
  grouping = Grouping(audit, set_of("ann bob"))
  reports = audit.findings
  expect grouping.split(grouping.counted(reports)) == [[reports[2]], [reports[3], reports[5]], []]
}
