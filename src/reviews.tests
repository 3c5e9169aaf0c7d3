import ./testing/audits { found_by }
import ./testing/printed { site_prose }

test "yields per page are compared exactly, and a yield of 0.0 is left out" {
  findings = found_by("Ann Bob", 1, "/a")
    + found_by("Ann", 2, "/a")
    + found_by("Bob", 3, "/a")
    + found_by("Ann Cy", 1, "/c")
    + found_by("Ann", 2, "/c")
    + found_by("Cy", 1, "/c")
    + found_by("Bob Cy", 1, "/d")
    + found_by("Bob Dee", 1, "/e")
    + found_by("Bob", 2, "/e")
    + found_by("Dee", 3, "/e")

  // 1.3 over 2 pages beats 0.6 over 1, and 1.3 over 3 doesn't.
  expect site_prose(["Ann /c /a /b /f", "Cy /c /d", "Bob /a /b /f /d /e /g", "Dee /e /g"], findings)
    .ends_with(
      "Where to look next Send Cy (about 1.3 new defects) to: /e, /g "
        + "Send Dee (about 0.6 new defects) to: /c Send Dee (about 1.3 new defects) to: /a, /b, /f"
    )
}

test "there's nowhere to look next if every yield is 0.0" {
  report = site_prose(["Ann /", "Bob /"], found_by("Ann Bob", 1))
  expect report.contains("may be worthwhile") and not report.contains("Where to look next")
}
