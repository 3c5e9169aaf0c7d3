# Notes

## Rules that must always hold
1. The estimated total is never below the number of distinct defects found. With `--site`, every defect
   counts in exactly one group, so that holds for the site's total too.
2. An auditor who reports a defect twice counts once, in capitals or not, and even under two ids that are
   declared duplicates.
3. Only pages that every compared auditor checked enter the estimate. With `--site`, each group of pages
   is a comparison of its own, so nobody is counted as missing a defect on a page that they didn't check,
   and the shared pages' group has the same figures as the report without `--site`.
4. With no overlap at all, no total is offered.
5. The remainders by category add up to the overall remainder, and neither repeats nor pages left out
   move them. A second report may fill in a category that its auditor had left blank.
6. A client is never told to stop reviewing pages that have no estimate, or only a minimum. So without
   `--site`, advice to stop says that it doesn't cover any pages that were left out. With `--site`, while
   there's such a page, there's no advice to stop, and any total is called a minimum.
7. A client is never told to stop while the remainder is at least `--worth`, and over a fifth of the
   shared pages' estimated total. With `--site`, that holds for each group and for the whole site.
8. The line that `--brief` prints never disagrees with the full report for the same files and options, and
   the rules above hold for it too. A line with a total always says so if pages were left out of its
   estimate. With `--site`, it does that by calling the total a minimum.
9. No total, remainder, range or verdict depends on the order of the checked file's rows, or of `--auditor`.

## Other rules
These are the ones that neither SPEC.md nor README.md gives.

### Input
- Auditors, defect ids, categories and column names ignore invisible characters, and the first spelling
  is shown. Spaces and invisible characters at either end of any cell, and blank rows, are ignored.
- A row that isn't blank has to have as many cells as the header. Two columns with the same name are
  refused only if that column is read. A row whose required cells are all columns' names is refused,
  as a second header.
- A finding by an auditor who isn't in the checked file is refused, as is a duplicate with an id that
  nobody reported.
- `--auditor`, `--site` and `--brief` may be given more than once, and repeating either of the last two
  changes nothing. Repeating any other option is refused.

### Names
- Names and categories sort ignoring case, and I, i, İ and ı all sort as i.
- A name or a page reads the same in a warning or in "Where to look next" as in a table. Control characters
  show as U+FFFD, and left-to-right and right-to-left marks are left out. A line may break at a single
  space, but never inside a run of spaces.

### Warnings
A warning changes no figure.
- A finding doesn't imply that its page was checked. One on a page that its auditor didn't list gets
  a warning.
- An id that several auditors use, no two of them on the same page, gets a warning.
- A dispute over a defect's category gets a warning, even one between an auditor's own reports.
- Several auditors, compared or not, who number from the same id get one warning. F-1 and F-01 aren't the
  same id. These warnings come last, in the order of their first auditors, and name the auditors in the
  checked file's order.
- Numbering is judged by an auditor's distinct ids, on any pages and before duplicates are merged. These
  have to be one prefix (perhaps empty) followed by the numbers 1 to n, each once. An id's number is all
  of the digits 0 to 9 at its end, ignoring leading zeros.

### The estimate
- Without `--site`, the total covers the shared pages, and isn't scaled up. Defects found elsewhere are
  added to it, as found, on a line of their own.
- A chain of duplicates through a page that's left out may be the only overlap.
- Estimates are rounded to whole defects, with a half rounded up.
- A defect's category is the one that most auditors gave it on the shared pages, or on a tie the one that
  sorts first. Only the first category that each auditor gave it there counts.
- A category without overlap gets a share of the remainder, marked as a guess.

### With `--site`
- The rules about the shared pages apply to each group, with its own auditors and pages. Anyone else who
  reported there is outside its comparison.
- A page that no compared auditor checked is in the group "(nobody)", even if only a finding names it.
- To order groups with as many auditors, each group's names are sorted, and the first are compared, then
  the second, and so on. A group's names are printed in the order of "Auditors compared". Its pages are in
  the checked file's order, taken an auditor at a time, and then in the order of the findings.
- A report in an earlier group moves its defect there, even if a later group loses an overlap. So it
  isn't a mere repeat under rule 5.
- Only a defect's reports in its own group count toward its category and any dispute. Disputes are
  listed in the order of those reports, and not by group. The other warnings cover all reports.
- A group where nothing was found is shown as having no overlap. One whose estimate is only a minimum
  counts in "Pages with an estimate".
- If no group has an estimate, there's no table of categories.
- Each end of the site's range lies as far from the remainder as the square root, rounded up, of the
  summed squares of the groups' distances to that end.
- The caution on thin overlap is given if any estimated group's overlap is thin.
- A category shows its defects found in all groups, and the sum of its shares. It's a guess if it has no
  overlap in any group.
- An estimate is full unless it's only a minimum. The site's yield adds up those of the fully estimated
  groups, each first rounded down to a tenth, and so does its yield at the top of the range. Both are
  printed if there's such a group.
- A review "is worthwhile" if the site's yield reaches `--worth`. It "is not worthwhile" if every group's
  own verdict says so, the yield at the top is under `--worth` and rule 7 allows it. Otherwise it "may be
  worthwhile".
- Unless the advice is to stop, the groups to review are listed. Those without a full estimate come
  first, fewest auditors first. The rest follow by their rounded yield divided exactly by their pages,
  highest first, leaving out a yield of 0.0. Ties keep the groups' order. If that leaves no group,
  "Where to look next" is left out.
- Each is given to the compared auditor outside it who has the fewest pages, counting those checked and
  those given in earlier lines. A tie goes to the first compared. If all are in it, it's "someone new".

### With `--brief`
The line has these sentences, in this order, and no others:
1. The distinct defects that anyone reported, on any page.
2. The remainder and the total, or "No total is offered."
3. Without `--site`, if there's a total and pages were left out, even ones with no findings: "What
   remains on the 2 pages left out isn't estimated.", or "the 1 page".
4. "The total is only a minimum.", if the full report calls it one, with or without `--site`.
5. The caution on thin overlap, if the full report has it.
6. The verdict, in one of the three sentences that `--site` uses, with no reason for a "may be".
7. The full report's two sentences on the pages left out, if it has them after advice to stop.
8. "Check the input: see the full report.", if that has any warning.
