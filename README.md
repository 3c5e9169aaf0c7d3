# undiscovered

Several auditors have separately checked a website for accessibility barriers. Did they catch
everything? This command tabulates the overlap among their findings, estimates by capture-recapture
how many defects nobody has found, splits that by category, and advises whether to review again.

    stet build -o tmp/undiscovered
    tmp/undiscovered example/findings.csv --checked example/checked.csv \
      --duplicates example/duplicates.csv

That prints [example/report.txt](example/report.txt), which includes:

    Estimate for the shared pages
      Distinct defects found  20
      Likely remaining         5  (95% range: about 1 to 20)
      Estimated total         25

## Input

The files are UTF-8 CSV with a header row, separated by commas, semicolons or tabs. Other columns
are ignored.

| File | Columns | One row for |
|-|-|-|
| `FINDINGS` | `auditor`, `page`, `defect`, optionally `category` | each report. The same `defect` id means the same defect, whoever reports it and on whichever page |
| `--checked` | `auditor`, `page` | each page that an auditor checked, even if they found nothing |
| `--duplicates` (optional) | `defect`, `same_as` | each pair of reported ids that name one defect |

- `--auditor Ana --auditor Ben` compares only those auditors, which helps if another checked few pages.
- `--worth 3` says that a review has to find 3 new defects to be worthwhile. The default is 1.

The exit code is 0 for a report, even one with no total; 1 for bad data or fewer than two auditors;
2 for a bad command line or an unreadable file; and 3 if the report couldn't be written.

## Method

Only the *shared pages*, which all t compared auditors checked, are used. Say that f1 defects were
found there by exactly one auditor, f2 by exactly two, and Zi by auditor i alone.

- **The remainder** R is the sum of Zi × Zj over all pairs of auditors, divided by f2 + 1. That's
  Chao's estimator for auditors of unequal skill, and Chapman's when there are two. Chao's Mh and the
  jackknife are shown beside it as cross-checks. The range is log-normal, and approximate.
- **Categories** share R in proportion to their own f1² / (f2 + 1).
- **Another review** should find R × f1 / (t × R + f1) new defects.

Read the remainder as a low estimate. It and its range run low if the overlap is thin, if the
auditors conferred or used the same tool, or if some defects are much harder to find than others.
Undeclared duplicates make it run high.

## What's proved, and what's tested

Proved, for every call that returns:
- Findings that were declared duplicates get the same id, and merging changes nothing else in a finding.
- A compared auditor counts once as a defect's finder if they reported it, however often, on a page
  that every compared auditor checked. Otherwise they don't count.
- There's an estimate exactly when some defect has two or more finders.
- The total for the shared pages is never below the distinct defects that anyone found there, and the
  total with the other pages is never below all the distinct defects found.
- The main estimator follows its formula for the counts that it's given.
- The categories' shares are never negative, and add up to the remainder.
- The verdict is "not worthwhile" only if the overlap isn't thin and a review wouldn't pay even at the
  top of the range that it's given.

Only tested: reading the files, that unrelated defects stay apart, counting f1, f2 and Zi, the
cross-checks, the range, each category's share, the warnings, and the printed report, including its
advice when there's no total. The printed totals are compared with a separate slow model on 800
random audits. On simulated sites with 100 equally hard defects, the totals average within 3 of that,
and at least 9 ranges in 10 hold the truth. Overflow is checked at run time.
