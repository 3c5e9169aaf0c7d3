import ./testing/audits { audit_of, set_of }

const checked = ["ann /a /b", "bob /a /b"]

test "findings on a page that their auditor didn't list get one warning" {
  expect unlisted_pages(audit_of(checked, ["ann /a d1", "ann /c d2", "ann /c d3"]))
    == [`ann has findings on "/c", but isn't listed as having checked it.`]
}

test "a page is unlisted for one auditor even if another listed it" {
  expect unlisted_pages(audit_of(["ann /a", "bob /b"], ["ann /b d1", "bob /b d1"]))
    == [`ann has findings on "/b", but isn't listed as having checked it.`]
}

test "an id is suspect if several auditors use it, and no two on the same page" {
  findings = ["ann /a 1", "bob /b 1", "ann /a 2", "ann /b 2", "bob /b 2", "ann /a 3", "ann /b 3"]
  expect reused_ids(audit_of(checked, findings))
    == [`"1" counts as one defect, though its finders (ann, bob) each saw it on a different page.`]
}

test "a disputed category is named, with the outcome" {
  findings = ["ann /a d1 keys", "bob /a d1 forms", "ann /a d2 keys", "bob /a d2"]
  expect disputed_categories(audit_of(checked, findings), set_of("/a"))
    == [`"d1" was given several categories (keys, forms), and counts under forms.`]
}
