# undiscovered

Several auditors have separately checked a website for accessibility barriers. Did they catch
everything? This command tabulates the overlap among their findings, estimates by capture-recapture
how many defects nobody has found, splits that by category, and advises whether to review again.

    stet build -o tmp/undiscovered
    tmp/undiscovered example/findings.csv --checked example/checked.csv \
      --duplicates example/duplicates.csv

That prints [example/report.txt](example/report.txt), which includes:

    Estimate for the shared pages
      Distinct defects found  20
      Likely remaining         5  (95% range: about 1 to 20)
      Estimated total         25

      These figures run low if some defects are much harder to find than others.

That only covers the pages that every auditor checked. If they split the pages, add `--site`:

    tmp/undiscovered example/findings.csv --checked example/checked.csv \
      --duplicates example/duplicates.csv --site

That prints [example/site-report.txt](example/site-report.txt), which includes:

    Groups of pages
      Checked by     Pages  Found  Remaining
      Ana, Ben, Chi      3     20          5  (about 1 to 20)
      Ana, Ben           1      2          0  (about 0 to 10)

    Estimate for the whole site
      Distinct defects found  22
      Likely remaining         5  (95% range: about 1 to 24)
      Estimated total         27

It ends by saying which pages to review next, and who to send.

For one line to put in an email, add `--brief`, with or without `--site`:

    tmp/undiscovered example/findings.csv --checked example/checked.csv \
      --duplicates example/duplicates.csv --brief

That prints:

    Defects found: 22. Likely remaining: 5. Estimated total: 27. What remains on the 1 page left out isn't estimated. Another review is worthwhile.

The line counts the defects found on all pages, so its total takes in the 2 that were found only on a
page left out. Without `--site`, its remainder and verdict are just for the shared pages, so it says how
many were left out. It also says if the total is only a minimum, if the overlap is thin, if advice to stop
leaves pages out, and if the full report has warnings.

## Input

The files are UTF-8 CSV with a header row, separated by commas, semicolons, tabs or bars. Other
columns are ignored.

| File | Columns | One row for |
|-|-|-|
| `FINDINGS` | `auditor`, `page`, `defect`, optionally `category` | each report. The same `defect` id means the same defect, whoever reports it and on whichever page |
| `--checked` | `auditor`, `page` | each page that an auditor checked, even if they found nothing |
| `--duplicates` (optional) | `defect`, `same_as` | each pair of reported ids that name one defect |

Auditors, ids, categories and column names ignore case, but pages don't. So that Turkish capitals match,
I, i, İ and ı count as one letter, and ids that differ only in those letters are one. Other accents still
have to match, as in Greek, where `εικόνα` and `ΕΙΚΟΝΑ` are two ids. So do spaces inside a name.

- `--auditor Ana --auditor Ben` compares only those auditors, which helps if another checked few pages.
- `--worth 3` says that a review has to find 3 new defects to be worthwhile. The default is 1.
- `--site` reports on the whole site, and not just the pages that all of the compared auditors checked.
- `--brief` prints one line in place of the report.

The exit code is 0 for a report, even one with no total; 1 for bad data or fewer than two auditors;
2 for a bad command line or an unreadable file; and 3 if the report couldn't be written.

## Method

Without `--site`, only the *shared pages*, which all t compared auditors checked, are used. Say that f1
defects were found there by exactly one auditor, f2 by exactly two, and Zi by auditor i alone.

- **The remainder** R is the sum of Zi × Zj over all pairs of auditors, divided by f2 + 1. That's
  Chao's estimator for auditors of unequal skill, and Chapman's when there are two. Chao's Mh and the
  jackknife are shown beside it as cross-checks.
- **The range** is log-normal, and approximate. When fewer than two auditors have lone finds, R is 0. The
  bottom is then 0, and the top is taken as if just two had one more lone find: the auditor with the most,
  and one other. That errs on the wide side.
- **Categories** share R in proportion to their own (2P + f1) / (f2 + 1), where P is the sum of
  Zi × Zj within the category.
- **Another review** should find R × f1 / (t × R + f1) new defects. However few that is, you aren't
  told to stop while the remainder is at least `--worth` and over a fifth of the estimated total.
  Advice to stop can still come early with many weak auditors.

Read the remainder as a low estimate. It and its range run low if the overlap is thin, if the
auditors conferred or used the same tool, or if some defects are much harder to find than others.
Undeclared duplicates make it run high.

Auditors who each number their findings will seem to agree, so give each one's ids a prefix of their
own, and declare the matches. The report warns if several auditors start from the same id, such as
F-01, and each counts from 1 to at least 3 with no gap and no other ids. Other numberings go unnoticed.

### The whole site

With `--site`, pages that exactly the same compared auditors checked form a *group*, which is estimated
as above, as a comparison of its own. A defect counts only in the first group where anyone reported it,
and groups with more auditors come first. The site's remainder is the sum of the groups'.

Groups with as many auditors go in the order of their auditors' names. That tie is arbitrary, and can move
the figures: if two such groups both saw a defect, renaming an auditor can change which one counts it.
Reordering the checked file or `--auditor` changes no total, remainder, range or verdict.

A group with under two auditors, or no overlap, has no estimate. One where outside auditors have used up
the remainder has only a minimum. While there's a group of either kind, the site's total is called a
minimum, and you aren't told to stop. [NOTES.md](NOTES.md) has the rules for the range and the advice.

Many small groups make the figures run low, since each has little overlap to go on. A defect that's seen
in several groups, such as one in a shared footer, can make them run high: its reports in later groups
don't count, and while nobody has found it, each of those groups may count it as remaining.

## What's proved, and what's tested

The proofs are about the rules listed below, and don't show that an estimate is near the truth. They
start from the audit as it was read, and end before anything is printed. So reading the files and the
command line, including which names count as the same, is only tested. So is all wording and printing,
apart from one sentence of `--brief`. The proofs hold for every run that doesn't crash. Overflow, indexes
and that at least two auditors are compared are checked at run time.

That no figure or verdict depends on the order of the checked file or of `--auditor` is only tested, by
running random audits in two orders, both with and without `--site`. One step of it is proved: the same
counts of lone finds give the same range in any order.

### Without `--site`

Proved, in [src/analysis.stet](src/analysis.stet), with each count defined in
[src/census.stet](src/census.stet):

- Two findings are merged exactly when they have the same id, or a chain of declared duplicates joins
  their ids. Merging changes nothing else in a finding.
- A total is offered exactly when two compared auditors reported the same defect, each on a shared page.
  "Nothing was found" is never the reason for offering none if anyone found a defect there.
- The total is the distinct defects that anyone found on the shared pages plus the remainder, and is
  never below them. The total with the other pages is never below all the distinct defects found.
- The counts behind the estimate (f1, f2, each Zi and the finds of a defect that another auditor also
  found) come from the compared auditors' findings on the shared pages. Each auditor counts once for each
  defect.
- The remainder is the method's R, rounded, less what only auditors outside the comparison found on the
  shared pages, and at least 0. Both ends of the range come down by the same amount, to no less than 0.
- Findings on a page that was left out can't move those counts, the remainder, the shared pages' total,
  the range or the verdict, or decide whether there's a total. Nor can an auditor's repeat of a defect
  that they reported on a shared page, under any of its ids. That holds for the same declared
  duplicates: a chain of them can still run through an id that was only reported elsewhere.
- The categories' found defects add up to those found on the shared pages. Their shares are never
  negative, and add up to the remainder.
- The two cross-checks follow their formulas for those counts.
- A review's yield follows its formula, rounded down to a tenth.
- The verdict is "worthwhile" exactly when a review's yield reaches `--worth`. It's "not worthwhile"
  only if the overlap isn't thin, outside auditors haven't used up the remainder, and a review wouldn't
  pay even at the top of the range. It's never "not worthwhile" while the remainder is at least
  `--worth` and over a fifth of the shared pages' total.

Only tested:
- The scope and overlap tables, the cautions and the warnings. That includes calling a total a minimum,
  and saying that advice to stop covers just the shared pages.
- The advice when there's no total, and which reason is given for that, apart from the rule above.
- The 95% range, apart from taking off the outside auditors' finds, and ignoring the auditors' order. On
  drawn teams with the same lone finds and f2, the team's size doesn't move it. On simulated sites with 100
  equally hard defects and two to five auditors, the totals average 97 to 103, and at least 9 ranges in 10
  hold the truth. That doesn't rule out a range that's too wide.
- Which category a defect is in, each category's counts and the size of its share, and that left-out
  pages and repeats don't move them. A second report can still fill in a category that its auditor had
  left blank.

The printed overlap, totals, estimators and categories are compared with a separate slow model on 800
random audits.

### With `--site`

Proved, in [src/site.stet](src/site.stet):

- Each page is in exactly one group, whose auditors are just the compared ones who checked that page.
  Groups with more auditors come first.
- Each defect counts in the first group where anyone reported it, and in no other. The groups' defects add
  up to the distinct defects found. The total is those plus the groups' remainders, so it's never below them.
- The group of all the compared auditors has just the shared pages, and no report on them is set aside.
- A group has an estimate exactly when two of its auditors reported, on its pages, the same defect that
  counts there. A total is offered exactly when some group has one.
- The total has a range exactly when every group has a full estimate.
- The verdict is never "not worthwhile" while any group lacks a full estimate, or while the remainder of
  the site or of any group is at least `--worth` and over a fifth of its total.

Only tested:
- Each group's own remainder, total, range and verdict, which the rules above take as given. They should
  follow the method, using only that group's auditors and the reports that count there. So the shared
  pages' group should have the same figures as the report without `--site`.
- The rest of the verdict's rule, which is in NOTES.md. The step that picks a verdict is proved to follow
  it, but not that the report gives that step the right figures and uses its answer.
- The order of groups with as many auditors, the ends of the site's range, the summed yields, the
  categories, and where to look next.
- The warnings, the caution on thin overlap, and calling a total without a range a minimum.

The printed report, apart from its warnings, is compared with a slow model on 600 random audits. That model
takes each group's own figures from the code that's used without `--site`.

### With `--brief`

Proved, in [src/brief.stet](src/brief.stet), with or without `--site`:

- "Defects found" is the distinct defects that anyone reported, on any page. The total is those plus the
  remainder, so it's never below them.
- There's a total exactly when the full report has one, and the remainder and the verdict are the report's.
  Without `--site`, the total also counts the defects found only on pages left out, so it can be above
  the report's "Estimated total". With `--site`, the two are the same.
- With no total, the verdict is "may be worthwhile". It's never "not worthwhile" if the total is only a
  minimum.
- Without `--site`, if there's a total and any page isn't shared, the line says that what's left out isn't
  estimated.

Only tested: that sentence's place and its count of pages, the line's other cautions and its pointer to
the warnings. The printed line is compared with the printed report on 600 random audits, both with and
without `--site`.
