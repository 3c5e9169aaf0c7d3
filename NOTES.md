# Notes

## Open questions
None.

## Rules that must always hold
1. The estimated total is never below the number of distinct defects found.
2. An auditor who reports a defect twice counts once, in capitals or not, and even under two ids that are
   declared duplicates.
3. Only pages that every compared auditor checked enter the estimate. With `--site`, each group of
   pages is a comparison of its own, so nobody is counted as missing a defect on a page that they
   didn't check.
4. With no overlap at all, no total is offered.
5. The remainders by category add up to the overall remainder, and neither repeats nor pages left out
   move them. A second report may fill in a category that its auditor had left blank.
6. A client is never told to stop reviewing when the findings give no estimate. So advice to stop says
   that it doesn't cover any pages that were left out.
7. A client is never told to stop while the remainder is at least `--worth`, and over a fifth of the
   shared pages' estimated total. With `--site`, that holds for each group and for the whole site.
8. With `--site`, every defect counts in exactly one group, so the site's total is never below the
   distinct defects found.
9. The shared pages' group has the same figures as the report without `--site`.
10. With `--site`, while any page lacks a full estimate, a client is never told to stop, and any total is
    called a minimum.
11. The line that `--brief` prints never disagrees with the full report for the same files and options.
    The rules above hold for it too.
12. A line with a total always says so if pages were left out of its estimate. With `--site`, it does that
    by calling the total a minimum.
13. No total, remainder, range or verdict depends on the order of the checked file's rows, or of `--auditor`.

## Other rules
- Auditors, defect ids, categories and column names ignore case and invisible characters, and the
  first spelling is shown. Pages have to match exactly. Spaces and invisible characters at either end
  of any cell, and blank rows, are ignored.
- Names and categories sort ignoring case, with accented letters after z. I, i, İ and ı are one letter,
  which sorts as i.
- A name or a page reads the same in a warning or in "Where to look next" as in a table. Control characters
  show as U+FFFD, and left-to-right and right-to-left marks are left out. A line may break at a single
  space, but never inside a run of spaces.
- A row that isn't blank has to have as many cells as the header. Two columns with the same name are
  refused only if that column is read. A row whose required cells are all columns' names is refused,
  as a second header.
- `--auditor`, `--site` and `--brief` may be given more than once, and repeating either of the last two
  changes nothing. Repeating any other option is refused.
- A finding by an auditor who isn't in the checked file is refused, as is a duplicate with an id that
  nobody reported.
- A finding doesn't imply that its page was checked. One on a page that its auditor didn't list gets
  a warning.
- Duplicates chain: if A is B and B is C, all three are one defect, even if B was only reported on a
  page that's left out. Such a chain may be the only overlap.
- The same id is always one defect. If several auditors use it, no two of them on the same page, it
  gets a warning.
- An auditor numbers from 1 if they have at least three distinct ids, on any pages and before duplicates
  are merged, and these are all one prefix (perhaps empty) followed by the numbers 1 to n, each once. An
  id's number is all of the digits 0 to 9 at its end, ignoring leading zeros.
- Several such auditors, compared or not, with the same id for number 1 get one warning, which changes
  no figure. F-1 and F-01 aren't the same id. These warnings come last, in the order of their first
  auditors, and name the auditors in the checked file's order.
- Without `--site`, the total covers the shared pages, and isn't scaled up. Defects found elsewhere are
  added to it, as found, on a line of their own.
- A category without overlap gets a share of the remainder, marked as a guess.
- A defect's category is the one that most auditors gave it on the shared pages, or on a tie the first
  in the alphabet. Only the first category that each auditor gave it there counts. A dispute gets a
  warning, even one between an auditor's own reports.
- What only auditors outside the comparison found on the shared pages counts as found, and comes off
  the remainder. If that uses it up, the total is called a minimum and has no range.
- Estimates are rounded to whole defects, with a half rounded up. A review's yield is rounded down to
  a tenth.
- The overlap is thin if there are fewer than 7 finds of a defect that another auditor already found.
- Worthwhile means one new defect, unless `--worth` says otherwise.
- A review "is worthwhile" if its yield reaches `--worth`. It "is not worthwhile" if it falls short even
  at the top of the range, the overlap isn't thin, the total isn't just a minimum and rule 7 allows it.
  In every other case, including when there's no total, it "may be worthwhile".

### With `--site`
- The rules above about the shared pages apply to each group, with its own auditors and pages. Anyone
  else who reported there is outside its comparison.
- A page that no compared auditor checked is in the group "(nobody)", even if only a finding names it.
- Groups with more auditors come first. Ties go by name: each group's names are sorted, and the first are
  compared, then the second, and so on. A group's names are still printed in the order of "Auditors
  compared". Pages are in the checked file's order, taken an auditor at a time, and then in the order of
  the findings.
- A report in an earlier group moves its defect there, even if a later group loses an overlap. So it
  isn't a mere repeat under rule 5.
- Only a defect's reports in its own group count, also for its category and any dispute. Disputes are
  listed in the order of those reports, and not by group. The other warnings cover all reports.
- A group with under two auditors, or no overlap, has no estimate. Nor has one where nothing was found,
  which is shown as having no overlap. An estimate is full unless it's only a minimum, but either kind
  counts in "Pages with an estimate".
- If no group has an estimate, there's no total and no table of categories.
- Each end of the site's range lies as far from the remainder as the square root, rounded up, of the
  summed squares of the groups' distances to that end.
- The caution on thin overlap is given if any estimated group's overlap is thin.
- A category shows its defects found in all groups, and the sum of its shares. It's a guess if it has no
  overlap in any group.
- The site's yield adds up those of the fully estimated groups, each first rounded down to a tenth, and
  so does its yield at the top of the range. Both are printed if there's such a group.
- A review "is worthwhile" if the site's yield reaches `--worth`. It "is not worthwhile" if every group's
  own verdict says so, the yield at the top is under `--worth` and rule 7 allows it. Otherwise it "may be
  worthwhile".
- Unless the advice is to stop, the groups to review are listed. Those without a full estimate come
  first, fewest auditors first. The rest follow by their rounded yield divided exactly by their pages,
  highest first, leaving out a yield of 0.0. Ties keep the groups' order. If that leaves no group,
  "Where to look next" is left out.
- Each is given to the compared auditor outside it who has the fewest pages, counting those checked and
  those given in earlier lines. A tie goes to the first compared. If all are in it, it's "someone new".

### With `--brief`
- The line has these sentences, in this order, and no others:
  1. The distinct defects that anyone reported, on any page.
  2. The remainder and the total, which is those defects plus the remainder, or "No total is offered."
  3. Without `--site`, if there's a total and pages were left out, even ones with no findings: "What
     remains on the 2 pages left out isn't estimated.", or "the 1 page".
  4. "The total is only a minimum.", if the full report calls it one, with or without `--site`.
  5. The caution on thin overlap, if the full report has it.
  6. The verdict, in one of the three sentences that `--site` uses, with no reason for a "may be".
  7. The full report's two sentences on the pages left out, if it has them after advice to stop.
  8. "Check the input: see the full report.", if that has any warning.
