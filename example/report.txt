Scope
  Auditors compared       Ana, Ben, Chi
  Pages they all checked  3 of 4 (the shared pages)
  Defects on all pages    22

  Page left out  Not checked by
  /help          Chi

Overlap on the shared pages
  Auditor  Found  Alone  With Ana  With Ben  With Chi
  Ana         14      5         -         6         5
  Ben         10      4         6         -         2
  Chi          7      2         5         2         -

  Found by exactly  Defects
  1 auditor              11
  2 auditors              7
  3 auditors              2

Estimate for the shared pages
  Distinct defects found  20
  Likely remaining         5  (95% range: about 1 to 20)
  Estimated total         25

  These figures run low if some defects are much harder to find than others.

  With the 2 defects found only on pages left out, the total is 27. What
  remains on those pages isn't estimated.

  Estimator  Missed  Allows for
  Chao Mt         5  auditors of unequal skill (used above)
  Chao Mh         5  defects of unequal difficulty
  Jackknife       7  defects of unequal difficulty

Likely remainder by category
  Category  Found  Once  Twice  Remaining
  contrast      3     1      1          0
  forms         6     3      3          1
  images        3     0      2          0
  keyboard      8     7      1          4

  Shares are rounded, so a 0 doesn't mean that a category is clear.

Advice
  Another review is worthwhile.

  One more auditor like these should find about 2.1 new defects on the shared
  pages, or 3.0 at the top of the range. A review counts as worthwhile if it
  finds at least 1.
