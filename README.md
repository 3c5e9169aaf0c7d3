# undiscovered

Several auditors have separately checked a website for accessibility barriers. Did they catch
everything? If they mostly found the same defects, few are likely to be left, and if each found different
ones, many are. This command uses that overlap to estimate how many defects nobody has found, splits the
estimate by category, and advises whether another review is worthwhile.

## Running it

You need two CSV files. The first has a row for each defect that an auditor reported, like these from
[example/findings.csv](example/findings.csv):

    auditor,page,defect,category
    Ana,/,logo-no-alt,images
    Ben,/,logo-no-alt,images
    Chi,/,logo-unnamed,images

The second has a row for each page that an auditor checked, even if they found nothing there, as in
[example/checked.csv](example/checked.csv):

    auditor,page
    Ana,/
    Ana,/search

The same `defect` id means the same defect, whoever reports it and on whichever page. If auditors gave one
defect different ids, pair them in a third file, like [example/duplicates.csv](example/duplicates.csv).
Pairs chain, so if A is B and B is C, all three are one defect.

    defect,same_as
    logo-unnamed,logo-no-alt

Build the command and run it on the example, from the top of this project:

    stet build -o tmp/undiscovered
    tmp/undiscovered example/findings.csv --checked example/checked.csv \
      --duplicates example/duplicates.csv

That prints [example/report.txt](example/report.txt), which includes:

    Estimate for the shared pages
      Distinct defects found  20
      Likely remaining         5  (95% range: about 1 to 20)
      Estimated total         25

      These figures run low if some defects are much harder to find than others.

This only covers the *shared pages*, which every compared auditor checked. If the auditors split the pages
among them, add `--site` to estimate the whole site:

    tmp/undiscovered example/findings.csv --checked example/checked.csv \
      --duplicates example/duplicates.csv --site

That prints [example/site-report.txt](example/site-report.txt), which ends by saying which pages to review
next and who to send. It includes:

    Groups of pages
      Checked by     Pages  Found  Remaining
      Ana, Ben, Chi      3     20          5  (about 1 to 20)
      Ana, Ben           1      2          0  (about 0 to 10)

    Estimate for the whole site
      Distinct defects found  22
      Likely remaining         5  (95% range: about 1 to 24)
      Estimated total         27

For one line to put in an email, add `--brief`, with or without `--site`:

    tmp/undiscovered example/findings.csv --checked example/checked.csv \
      --duplicates example/duplicates.csv --brief

That prints:

    Defects found: 22. Likely remaining: 5. Estimated total: 27. What remains on the 1 page left out isn't estimated. Another review is worthwhile.

The line counts the defects found on all pages, so its total takes in the 2 that were found only on a
page left out, and is above the report's 25. Without `--site`, its remainder and verdict are just for the
shared pages. It also says if the figures need caution, and if the full report has warnings.

There are two more options:
- `--auditor Ana --auditor Ben` compares only those auditors, which helps if another checked few pages.
- `--worth 3` says that a review has to find 3 new defects to be worthwhile. The default is 1.

The exit code is 0 for a report, even one with no total; 1 for bad data or fewer than two auditors;
2 for a bad command line or an unreadable file; and 3 if the report couldn't be written.

## Preparing the files

The files are UTF-8 with a header row, and are separated by commas, semicolons, tabs or bars. The
`category` column is optional, and other columns are ignored.

Auditors, ids, categories and column names ignore case, but pages don't. So that Turkish capitals match,
I, i, İ and ı count as one letter, and ids that differ only in those letters are one. Other accents still
have to match, as in Greek, where `εικόνα` and `ΕΙΚΟΝΑ` are two ids. So do spaces inside a name.

Some mistakes in the files change the answer, and may get no warning:
- Auditors who each number their findings will seem to agree, so give each one's ids a prefix of their
  own, and declare the matches. The report warns if several auditors start from the same id, such as
  F-01, and each counts from 1 to at least 3 with no gap and no other ids. Other numberings go unnoticed.
- An auditor who's listed as having checked pages, but has no findings, gets no warning, and can bring on
  advice to stop. Make sure that everyone's findings are in the file.
- `none`, written for a clean page, counts as a defect, and as overlap if two auditors write it. List a
  clean page only in the checked file.
- Ditto marks (`"`) in two rows running make one quoted cell, so the second row is lost.
- A Markdown table's rule (`|---|---|`) is read as a row, so delete it first.
- Two pages that differ only by a direction mark inside them are different pages, but print alike. Such
  marks are common in pasted Hebrew and Arabic.

## How it estimates

The method is called capture-recapture. Without `--site`, it uses only the shared pages. Say that t
auditors are compared, and that f1 defects were found there by exactly one of them, f2 by exactly two, and
Zi by auditor i alone.

- **The remainder** R is the sum of Zi × Zj over all pairs of auditors, divided by f2 + 1. That's
  Chao's estimator for auditors of unequal skill, and Chapman's when there are two. Chao's Mh and the
  jackknife are shown beside it as cross-checks.
- **The range** is log-normal, and approximate. When fewer than two auditors have lone finds, R is 0. The
  bottom is then 0, and the top is taken as if just two had one more lone find: the auditor with the most,
  and one other. That errs on the wide side.
- **Auditors outside the comparison** may have found defects there that the compared ones missed. Those
  count as found, and come off the remainder and both ends of the range, to no less than 0. If that uses up
  the remainder, the total is *only a minimum*, and has no range.
- **Categories** share R in proportion to their own (2P + f1) / (f2 + 1), where P is the sum of
  Zi × Zj within the category.
- **Another review** should find R × f1 / (t × R + f1) new defects. That *yield* is rounded down to a tenth,
  and the review "is worthwhile" if it reaches `--worth`.
- **Advice to stop** needs the yield to fall short even at the top of the range. It's never given if the
  total is only a minimum, or if the overlap is *thin*, with fewer than 7 finds of a defect that another
  auditor had already found. Nor is it given while the remainder is at least `--worth` and over a fifth of
  the total. Whenever neither verdict applies, or there's no total, a review "may be worthwhile".

With `--site`, pages that exactly the same compared auditors checked form a *group*, which is estimated
as above, as a comparison of its own. A defect counts only in the first group where anyone reported it.
Groups with more auditors come first, and those with as many go in the order of their auditors' names. The
site's remainder is the sum of the groups'.

A group with under two auditors, or no overlap, has no estimate. While any group has none, or has only a
minimum, the site's total is called a minimum, and you aren't told to stop. [NOTES.md](NOTES.md) has the
rules for the site's range and advice, and the other fine points.

## Limits of the estimate

- Read the remainder as a low estimate. It and its range run low if the overlap is thin, if the auditors
  conferred or used the same tool, or if some defects are much harder to find than others.
- Undeclared duplicates make the remainder run high.
- With no defect found exactly twice, a few lone finds can give a large remainder. Three auditors who all
  found the same 20 defects, and 5 more each, are told that 75 remain.
- Advice to stop can come early with many weak auditors.
- Accented letters sort after z, also in a tie between categories. So a defect that one auditor put under
  `Éclairage` and another under `Formulaires` counts under `Formulaires`.

With `--site`, there are a few more:
- Many small groups make the figures run low, since each has little overlap to go on.
- A defect that's seen in several groups, such as one in a shared footer, can make them run high. Its
  reports in later groups don't count, and while nobody has found it, each of those groups may count it as
  remaining.
- The order of groups with as many auditors is arbitrary, and can move the figures. If two such groups both
  saw a defect, renaming an auditor can change which one counts it. Reordering the checked file or
  `--auditor` changes no total, remainder, range or verdict.
- A category can show 0 remaining because its pages have no estimate, and not because it's clear.

## What's proved, and what's only tested

The proofs show that the program follows its rules, and not that an estimate is near the truth. They start
from the audit as it was read, end before anything is printed, and hold for every run that doesn't crash.
Overflow, indexes and that at least two auditors are compared are checked at run time.

These promises are proved:

- **No total is below what was found.** Each total is the distinct defects found on its pages plus the
  remainder. Two findings are one defect exactly when they have the same id, or a chain of declared
  duplicates joins their ids.
- **There's no total without overlap.** One is offered exactly when two compared auditors reported the same
  defect on the shared pages, or with `--site`, on the pages of their own group where it counts.
- **Nobody is told to stop too soon.** There's no advice to stop with no total, on a mere minimum, or while
  the remainder is at least `--worth` and over a fifth of the total. With `--site`, that holds for each
  group and for the whole site.
- **The figures for the shared pages follow the method.** That covers the counts, the remainder and the
  verdict, and the formulas for the yield and the two cross-checks. The categories add up to what was found
  and to the remainder, and no share is negative.
- **Repeats and left-out pages don't move the shared pages' estimate.** Neither a finding on a page that's
  left out nor an auditor's repeat of a find on a shared page changes the shared pages' counts, remainder,
  total, range or verdict. That holds for the same declared duplicates, since a chain of them can run
  through an id that was only reported elsewhere.
- **The groups are fair.** Each page is in the one group of just the compared auditors who checked it, and
  each defect counts in the first group where anyone reported it and in no other. The site's remainder is
  the sum of the groups'.
- **The one line agrees with the report.** It's made from the same remainder and verdict, and has a total
  exactly when the report does. Without `--site`, a line with a total says so if any page was left out.

The rest is only tested:

- Reading the files and the command line is tested, including which names count as the same. So are the
  warnings, the cautions, the reason for offering no total, and all wording and printing, apart from that
  one sentence of the line.
- The 95% range is tested on simulated sites with 100 equally hard defects and two to five auditors. The
  totals average 97 to 103, and at least 9 ranges in 10 hold the truth, which doesn't rule out a range
  that's too wide. Of the range, it's only proved that outside auditors' finds come off both ends, and that
  the same lone finds give the same range in any order.
- Tests alone cover which category a defect is in, each category's counts and the size of its share, and
  that repeats and left-out pages don't move them. A second report can still fill in a category that its
  auditor had left blank.
- With `--site`, the proofs take each group's own figures as given. Tests check those, including that the
  shared pages' group matches the report without `--site`. They also check the order of groups with as many
  auditors, the site's range, yields and categories, the rest of its verdict's rule, and where to look next.
- That the order of the checked file and of `--auditor` moves no figure is tested by running random audits
  in two orders.

The printed figures are also compared with a separate slow model on 800 random audits, and with `--site` on
600. That second model leaves out the warnings, and takes each group's own figures from the code that's
used without `--site`. The line is compared with the report on 600 random audits, with and without `--site`.

## Working on it

    stet prove --thorough
    stet test --thorough --scripts

Those check everything. The main claims are in [src/analysis.stet](src/analysis.stet) for the shared pages,
[src/site.stet](src/site.stet) for `--site` and [src/brief.stet](src/brief.stet) for `--brief`, and
[src/census.stet](src/census.stet) defines the counts that they speak of.

A rule is tested beside the module that has it, even if the test runs the whole command. So a test of a
warning goes in src/warnings.tests, and src/main.tests has only the command line and the exit codes.
[src/testing](src/testing) has the helpers, random audits and slow models that tests use, and the scripts
in [test](test) run the built program on the example and on large audits.
