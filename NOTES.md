# Notes

## Open questions
- **May a second report fill in a blank category?** Repeats mustn't move the shares. But if Ann reports
  a defect with no category, and then again under forms, that's taken as her first choice and not as a
  mere repeat. So the defect can move to forms, and the shares with it. The alternative is to let the
  blank stand, and ignore the only category that she gave.

## Rules that must always hold
1. The estimated total is never below the number of distinct defects found.
2. An auditor who reports a defect twice counts once, even under two ids that are declared duplicates.
3. Only pages that every compared auditor checked enter the estimate.
4. With no overlap at all, no total is offered.
5. The remainders by category add up to the overall remainder, and neither repeats nor pages left out
   move them.
6. A client is never told to stop reviewing when the findings give no estimate. So advice to stop says
   that it doesn't cover any pages that were left out.
7. A client is never told to stop while the remainder is at least `--worth`, and over a fifth of the
   shared pages' estimated total.

## Other rules
- Auditors, defect ids, categories and column names ignore case and invisible characters, and the
  first spelling is shown. Pages have to match exactly. Spaces and invisible characters at either end
  of any cell, and blank rows, are ignored.
- A row that isn't blank has to have as many cells as the header. Two columns with the same name are
  refused only if that column is read. A row whose required cells are all columns' names is refused,
  as a second header.
- Only `--auditor` may be given more than once.
- A finding by an auditor who isn't in the checked file is refused, as is a duplicate with an id that
  nobody reported.
- A finding doesn't imply that its page was checked. One on a page that its auditor didn't list gets
  a warning.
- Duplicates chain: if A is B and B is C, all three are one defect, even if B was only reported on a
  page that's left out. Such a chain may be the only overlap.
- The same id is always one defect. If several auditors use it, no two of them on the same page, it
  gets a warning.
- An auditor numbers from 1 if they have at least three distinct ids, on any pages and before duplicates
  are merged, and these are all one prefix (perhaps empty) followed by the numbers 1 to n, each once. An
  id's number is all of the digits 0 to 9 at its end, ignoring leading zeros.
- Several such auditors, compared or not, with the same id for number 1 get one warning, which changes
  no figure. F-1 and F-01 aren't the same id. These warnings come last, in the order of their first
  auditors, and name the auditors in the checked file's order.
- The total covers the shared pages, and isn't scaled up. Defects found elsewhere are added to it, as
  found, on a line of their own.
- A category without overlap gets a share of the remainder, marked as a guess.
- A defect's category is the one that most auditors gave it on the shared pages, or on a tie the first
  in the alphabet. Only the first category that each auditor gave it there counts. A dispute gets a
  warning, even one between an auditor's own reports.
- What only auditors outside the comparison found on the shared pages counts as found, and comes off
  the remainder. If that uses it up, the total is called a minimum and has no range.
- Estimates are rounded to whole defects, with a half rounded up. A review's yield is rounded down to
  a tenth.
- The overlap is thin if there are fewer than 7 finds of a defect that another auditor already found.
- Worthwhile means one new defect, unless `--worth` says otherwise.
- A review "is worthwhile" if its yield reaches `--worth`. It "is not worthwhile" if it falls short even
  at the top of the range, the overlap isn't thin, the total isn't just a minimum and rule 7 allows it.
  In every other case, including when there's no total, it "may be worthwhile".
