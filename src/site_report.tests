// Checks the whole printed report on the site, with its owner's cases and then against a slow
// model.
import random
import ./audit { Duplicate }
import ./testing/audits { audit_with, found_by, set_of }
import ./testing/printed { prose }
import ./testing/site_model { advice_words, estimate_words, model_of }
import ./testing/worlds { random_world, site_report_on }

test "auditors who split the pages in pairs" {
  checked = ["Ann / /news /pay", "Bob / /news /help", "Cy /help /pay"]
  findings = found_by("Ann Bob", 4)
    + found_by("Ann", 4)
    + found_by("Bob", 3)
    + found_by("Ann Bob", 3, "/news", "images")
    + found_by("Ann", 2, "/news", "images")
    + found_by("Bob", 2, "/news", "images")
    + found_by("Ann Cy", 2, "/pay", "forms")
    + found_by("Ann", 3, "/pay", "forms")
    + found_by("Cy", 2, "/pay", "forms")
    + found_by("Bob Cy", 3, "/help")
    + found_by("Bob", 1, "/help")
    + found_by("Cy", 2, "/help")
    + found_by("Cy", 1, "/help", "video")
  expect write(audit_with(checked, findings), set_of("Ann Bob Cy"), 1) == """
    Scope
      Auditors compared       Ann, Bob, Cy
      Pages with an estimate  4 of 4
      Defects on all pages    32

    Groups of pages
      Checked by  Pages  Found  Remaining
      Ann, Bob        2     18          4  (about 0 to 17)
      Ann, Cy         1      7          2  (about 0 to 14)
      Bob, Cy         1      7          1  (about 0 to 8)

    Estimate for the whole site
      Distinct defects found  32
      Likely remaining         7  (95% range: about 2 to 27)
      Estimated total         39

      These figures run low if some defects are much harder to find than others.

      The overlap is thin, so these figures are rough and probably too low.

    Likely remainder by category
      Category  Found  Remaining
      forms         7          2
      images        7          1
      keys         17          4
      video         1          0  (a guess: no overlap)

      Shares are rounded, so a 0 doesn't mean that a category is clear.

    Advice
      Another review is worthwhile.

      One more auditor like these should find about 4.0 new defects on the pages
      with a full estimate, or 7.8 at the top of their ranges. A review counts as
      worthwhile if it finds at least 1.

    Where to look next
      Send Cy (about 2.3 new defects) to: /, /news

      Send Bob (about 1.1 new defects) to: /pay

      Send Ann (about 0.6 new defects) to: /help

    """
}

test "pages that one auditor checked, or that have no overlap" {
  checked = ["Ann / /a /b", "Bob / /c /e", "Cy / /d /e"]
  findings = found_by("Ann Bob Cy", 2)
    + found_by("Ann Bob", 2)
    + found_by("Bob Cy", 1)
    + found_by("Ann", 3)
    + found_by("Bob", 2)
    + found_by("Cy", 1)
    + found_by("Ann", 3, "/a", "forms")
    + found_by("Bob", 1, "/c")
    + found_by("Bob", 1, "/e")
    + found_by("Cy", 2, "/e")
  expect write(audit_with(checked, findings), set_of("Ann Bob Cy"), 1) == """
    Scope
      Auditors compared       Ann, Bob, Cy
      Pages with an estimate  1 of 6
      Defects on all pages    18

    Groups of pages
      Checked by    Pages  Found  Remaining
      Ann, Bob, Cy      1     11          3  (about 0 to 17)
      Bob, Cy           1      3          -  (no overlap)
      Ann               2      3          -  (needs two auditors)
      Bob               1      1          -  (needs two auditors)
      Cy                1      0          -  (needs two auditors)

    Estimate for the whole site
      Distinct defects found  18
      Likely remaining         3  or more
      Estimated total         21

      These figures run low if some defects are much harder to find than others.

      Not every page has a full estimate, so the total is only a minimum.

    Likely remainder by category
      Category  Found  Remaining
      forms         3          0  (a guess: no overlap)
      keys         15          3

      Shares are rounded, so a 0 doesn't mean that a category is clear.

    Advice
      Another review is worthwhile.

      One more auditor like these should find about 1.2 new defects on the pages
      with a full estimate, or 1.7 at the top of their ranges. A review counts as
      worthwhile if it finds at least 1.

    Where to look next
      Send Bob (yield unknown) to: /a, /b

      Send Ann (yield unknown) to: /c

      Send Ann (yield unknown) to: /d

      Send Ann (yield unknown) to: /e

      Send someone new (about 1.2 new defects) to: /

    """
}

test "a defect that was reported in two groups" {
  checked = ["Ann /pay /", "Bob /pay /", "Cy /"]
  named = "Ann,/pay,footer,text\nBob,/pay,footer,text\nCy,/,pale-footer,contrast\n"
    + "Ann,/pay,card,keys\nBob,/pay,card,forms\nAnn,/pay,card,keys\n"
  findings = named
    + found_by("Ann Bob", 1)
    + found_by("Ann", 2)
    + found_by("Bob", 1)
    + found_by("Ann", 2, "/pay", "forms")
    + found_by("Bob", 2, "/pay", "forms")
  var audit = audit_with(checked, findings)
  audit.duplicates = [Duplicate { defect: "pale-footer", same_as: "footer" }]
  expect write(audit, set_of("Ann Bob Cy"), 1) == """
    Scope
      Auditors compared       Ann, Bob, Cy
      Pages with an estimate  2 of 2
      Defects on all pages    10

    Check the input
      "card" was given several categories (keys, forms), and counts under forms.

    Groups of pages
      Checked by    Pages  Found  Remaining
      Ann, Bob, Cy      1      5          3  (about 0 to 19)
      Ann, Bob          1      5          2  (about 0 to 15)

    Estimate for the whole site
      Distinct defects found  10
      Likely remaining         5  (95% range: about 1 to 26)
      Estimated total         15

      These figures run low if some defects are much harder to find than others.

      The overlap is thin, so these figures are rough and probably too low.

    Likely remainder by category
      Category  Found  Remaining
      contrast      1          1  (a guess: no overlap)
      forms         5          2
      keys          4          2

    Advice
      Another review is worthwhile.

      One more auditor like these should find about 1.9 new defects on the pages
      with a full estimate, or 2.9 at the top of their ranges. A review counts as
      worthwhile if it finds at least 1.

    Where to look next
      Send Cy (about 1.0 new defects) to: /pay

      Send someone new (about 0.9 new defects) to: /

    """
}

test "no overlap in any group" {
  checked = ["Ann /", "Bob / /pay", "Cy /pay"]
  named = "Ann,/,menu,keys\nBob,/pay,menu,keys\nCy,/pay,menu,keys\n"
  findings = named + found_by("Bob", 1) + found_by("Cy", 2, "/pay", "forms")
  expect write(audit_with(checked, findings), set_of("Ann Bob Cy"), 1) == """
    Scope
      Auditors compared       Ann, Bob, Cy
      Pages with an estimate  0 of 2
      Defects on all pages    4

    Groups of pages
      Checked by  Pages  Found  Remaining
      Ann, Bob        1      2          -  (no overlap)
      Bob, Cy         1      2          -  (no overlap)

    Estimate for the whole site
      No total is offered, because no group of pages has any overlap.

    Advice
      Another review may be worthwhile.

    Where to look next
      Send Cy (yield unknown) to: /

      Send Ann (yield unknown) to: /pay

    """
}

test "auditors outside a group's comparison" {
  checked = ["Ann / /pay", "Bob / /pay /help", "Cy / /help", "Dee / /blog"]
  findings = found_by("Ann Bob Cy", 2)
    + found_by("Ann", 1)
    + found_by("Bob", 1)
    + found_by("Dee", 2)
    + found_by("Dee", 1, "/blog", "text")
    + found_by("Ann Bob", 1, "/pay", "forms")
    + found_by("Ann", 3, "/pay", "forms")
    + found_by("Bob", 2, "/pay", "forms")
    + found_by("Cy", 1, "/pay", "forms")
    + found_by("Bob Cy", 2, "/help")
    + found_by("Bob", 1, "/help")
  expect write(audit_with(checked, findings), set_of("Cy Bob Ann"), 1) == """
    Scope
      Auditors compared       Cy, Bob, Ann
      Pages with an estimate  3 of 4
      Defects on all pages    17

    Check the input
      Cy has findings on "/pay", but isn't listed as having checked it.

    Groups of pages
      Checked by    Pages  Found  Remaining
      Cy, Bob, Ann      1      6          0  or more
      Bob, Ann          1      7          2  (about 0 to 19)
      Cy, Bob           1      3          0  (about 0 to 8)
      (nobody)          1      1          -  (needs two auditors)

    Estimate for the whole site
      Distinct defects found  17
      Likely remaining         2  or more
      Estimated total         19

      These figures run low if some defects are much harder to find than others.

      The overlap is thin, so these figures are rough and probably too low.

      Not every page has a full estimate, so the total is only a minimum.

    Likely remainder by category
      Category  Found  Remaining
      forms         7          2
      keys          9          0
      text          1          0  (a guess: no overlap)

      Shares are rounded, so a 0 doesn't mean that a category is clear.

    Advice
      Another review is worthwhile.

      One more auditor like these should find about 1.1 new defects on the pages
      with a full estimate, or 2.6 at the top of their ranges. A review counts as
      worthwhile if it finds at least 1.

    Where to look next
      Send Cy (yield unknown) to: /blog

      Send someone new (yield unknown) to: /

      Send Cy (about 1.1 new defects) to: /pay

    """
}

test "a site that needs no more reviews" {
  checked = ["Ann /", "Bob / /pay", "Cy /pay"]
  findings = found_by("Ann Bob", 9)
    + found_by("Ann", 2)
    + found_by("Bob", 3)
    + found_by("Bob Cy", 8, "/pay", "forms")
    + found_by("Bob", 3, "/pay", "forms")
    + found_by("Cy", 3, "/pay", "forms")
  expect write(audit_with(checked, findings), set_of("Ann Bob Cy"), 4) == """
    Scope
      Auditors compared       Ann, Bob, Cy
      Pages with an estimate  2 of 2
      Defects on all pages    28

    Groups of pages
      Checked by  Pages  Found  Remaining
      Ann, Bob        1     14          1  (about 0 to 6)
      Bob, Cy         1     14          1  (about 0 to 8)

    Estimate for the whole site
      Distinct defects found  28
      Likely remaining         2  (95% range: about 0 to 11)
      Estimated total         30

      These figures run low if some defects are much harder to find than others.

    Likely remainder by category
      Category  Found  Remaining
      forms        14          1
      keys         14          1

    Advice
      Another review is not worthwhile, unless it uses a different method.

      One more auditor like these should find about 1.4 new defects on the pages
      with a full estimate, or 3.8 at the top of their ranges. A review counts as
      worthwhile if it finds at least 4.

    """
}

test "groups that would each stop, but together might pay for a review" {
  checked = ["Ann /", "Bob / /pay", "Cy /pay"]
  findings = found_by("Ann Bob", 9)
    + found_by("Ann", 2)
    + found_by("Bob", 3)
    + found_by("Bob Cy", 8, "/pay", "forms")
    + found_by("Bob", 3, "/pay", "forms")
    + found_by("Cy", 3, "/pay", "forms")
  expect write(audit_with(checked, findings), set_of("Ann Bob Cy"), 3) == """
    Scope
      Auditors compared       Ann, Bob, Cy
      Pages with an estimate  2 of 2
      Defects on all pages    28

    Groups of pages
      Checked by  Pages  Found  Remaining
      Ann, Bob        1     14          1  (about 0 to 6)
      Bob, Cy         1     14          1  (about 0 to 8)

    Estimate for the whole site
      Distinct defects found  28
      Likely remaining         2  (95% range: about 0 to 11)
      Estimated total         30

      These figures run low if some defects are much harder to find than others.

    Likely remainder by category
      Category  Found  Remaining
      forms        14          1
      keys         14          1

    Advice
      Another review may be worthwhile.

      One more auditor like these should find about 1.4 new defects on the pages
      with a full estimate, or 3.8 at the top of their ranges. A review counts as
      worthwhile if it finds at least 3.

    Where to look next
      Send Cy (about 0.7 new defects) to: /

      Send Ann (about 0.7 new defects) to: /pay

    """
}

test "groups that would each stop, but together leave over a fifth" {
  checked = ["Ann / /pay", "Bob / /pay", "Cy / /pay", "Dee / /pay", "Eli /", "Fay /pay"]
  findings = found_by("Ann Bob Cy Dee Eli", 1)
    + found_by("Ann Bob", 2)
    + found_by("Cy Dee", 2)
    + found_by("Bob", 1)
    + found_by("Cy", 1)
    + found_by("Dee", 1)
    + found_by("Eli", 1)
    + found_by("Ann", 2)
    + found_by("Ann Bob Cy Dee Fay", 1, "/pay")
    + found_by("Ann Bob", 2, "/pay")
    + found_by("Cy Dee", 2, "/pay")
    + found_by("Bob", 1, "/pay")
    + found_by("Cy", 1, "/pay")
    + found_by("Dee", 1, "/pay")
    + found_by("Fay", 1, "/pay")
    + found_by("Ann", 2, "/pay")
  expect write(audit_with(checked, findings), set_of("Ann Bob Cy Dee Eli Fay"), 6) == """
    Scope
      Auditors compared       Ann, Bob, Cy, Dee, Eli, Fay
      Pages with an estimate  2 of 2
      Defects on all pages    22

    Groups of pages
      Checked by              Pages  Found  Remaining
      Ann, Bob, Cy, Dee, Eli      1     11          3  (about 0 to 16)
      Ann, Bob, Cy, Dee, Fay      1     11          3  (about 0 to 16)

    Estimate for the whole site
      Distinct defects found  22
      Likely remaining         6  (95% range: about 1 to 25)
      Estimated total         28

      These figures run low if some defects are much harder to find than others.

    Likely remainder by category
      Category  Found  Remaining
      keys         22          6

    Advice
      Another review may be worthwhile.

      One more auditor like these should find about 1.6 new defects on the pages
      with a full estimate, or 2.2 at the top of their ranges. A review counts as
      worthwhile if it finds at least 6.

    Where to look next
      Send Fay (about 0.8 new defects) to: /

      Send Eli (about 0.8 new defects) to: /pay

    """
}

test "the report on the whole site matches a slow model" {
  var rng = random.new(1), seen = Map<Text, Int>()
  outcomes = [
    "No total", "minimum", "95%", "is worthwhile", "may be", "is not", "(nobody)", "or more",
  ]
  for _ in 0..600 {
    world = random_world(edit rng)
    (printed, groups) = (prose(site_report_on(world)), model_of(world))
    estimated = groups.filter(group => group.figures is not none).sum(group => group.pages.size)
    expect printed.starts_with(
      "Scope Auditors compared {world.compared.join(", ")} "
        + "Pages with an estimate {estimated} of {world.audit.pages().size} "
        + "Defects on all pages {groups.sum(group => group.defects.size)} "
    )

    expected: List<Text> = [
      "Checked by Pages Found Remaining",
      groups.map(group => group.row()).join(" "),
      "Estimate for the whole site {estimate_words(groups).join(" ")}",
      "Advice Another review {advice_words(world, groups).join(" ")}",
    ]

    expect printed.cut_text("Groups of pages ").1 == expected.join(" ")
    for outcome in outcomes {
      if printed.contains(outcome) { seen.increment(outcome) }
    }
  }

  expect outcomes.all(outcome => (seen.get(outcome) else 0) >= 20)
}
