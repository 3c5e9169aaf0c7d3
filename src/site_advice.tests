import ./testing/audits { found_by }
import ./testing/printed { site_prose }

test "one page without a full estimate prevents advice to stop, and makes the total a minimum" {
  settled = found_by("Ann Bob", 7)
  checked: List<Str> = ["Ann /", "Bob /", "Cy /"]
  expect site_prose(checked, settled, 99).contains("is not worthwhile")

  // Its auditor was alone, nobody checked it, it seems clean, or an outsider found what was missed.
  (others, findings) = each(
    (["Bob /", "Cy / /b"], ""),
    (["Bob /", "Cy /"], found_by("Cy", 1, "/b")),
    (["Bob / /b", "Cy / /b"], ""),
    (["Bob / /b", "Cy / /b"], found_by("Bob Cy", 7, "/b") + found_by("Ann", 1, "/b")),
  )

  report = site_prose(checked[..1] + others, settled + findings, 99)
  expect report.contains("Likely remaining 0 or more") and report.contains("only a minimum.")
  expect report.contains("Another review may be worthwhile. One more auditor")
}

test "one group's thin overlap prevents advice to stop" {
  findings = found_by("Ann Bob", 7) + found_by("Bob Cy", 6, "/b")
  checked = ["Ann /", "Bob / /b", "Cy /b"]
  expect site_prose(checked, findings, 99).contains("may be worthwhile")
  expect site_prose(checked, findings + found_by("Cy Bob", 1, "/b"), each(99, Int.max_value()))
    .contains("is not worthwhile")
}

test "no yield is given if every estimate is only a minimum" {
  findings = found_by("Ann Bob", 1) + found_by("Cy", 1)
  report = site_prose(["Ann /", "Bob /", "Cy /b"], findings)
  expect report.contains("Estimated total 2 ") and not report.contains("One more auditor")
}
