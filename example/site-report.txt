Scope
  Auditors compared       Ana, Ben, Chi
  Pages with an estimate  4 of 4
  Defects on all pages    22

Groups of pages
  Checked by     Pages  Found  Remaining
  Ana, Ben, Chi      3     20          5  (about 1 to 20)
  Ana, Ben           1      2          0  (about 0 to 10)

Estimate for the whole site
  Distinct defects found  22
  Likely remaining         5  (95% range: about 1 to 24)
  Estimated total         27

  These figures run low if some defects are much harder to find than others.

  The overlap is thin, so these figures are rough and probably too low.

Likely remainder by category
  Category  Found  Remaining
  contrast      3          0
  forms         6          1
  images        4          0
  keyboard      9          4

  Shares are rounded, so a 0 doesn't mean that a category is clear.

Advice
  Another review is worthwhile.

  One more auditor like these should find about 2.1 new defects on the pages
  with a full estimate, or 3.4 at the top of their ranges. A review counts as
  worthwhile if it finds at least 1.

Where to look next
  Send someone new (about 2.1 new defects) to: /, /search, /checkout
