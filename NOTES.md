# Notes

## Open questions
- **Does the total cover the whole site?** The spec asks about "a site", but lets only the pages that
  every compared auditor checked enter the estimate. So the total is for those pages, and isn't scaled
  up. Defects found elsewhere are added to it, as found, on a line of their own.
- **Does "no overlap, no total" apply to each category?** It's taken to mean the whole comparison. A
  category without overlap still gets a share of the remainder, marked as a guess.
- **When is another review worthwhile?** The spec gives no costs. It's taken to be when the review
  should find at least one new defect, and the user can raise that number.

## Rules that must always hold
1. The estimated total is never below the number of distinct defects found.
2. An auditor who reports a defect twice counts once, even under two ids that are declared duplicates.
3. Only pages that every compared auditor checked enter the estimate.
4. With no overlap at all, no total is offered.
5. The remainders by category add up to the overall remainder.
6. A client is never told to stop reviewing when the findings give no estimate.
