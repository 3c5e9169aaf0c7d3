# Reviews

## 2027-01-07, of 793eba9

I compared the built program with a separate model, written from README.md, NOTES.md and the range's
formula, on 4,000 random audits. With and without `--site`, `--brief`, `--auditor` and `--worth`, they
agreed on the totals, ranges and verdicts, and on the site's groups, categories and where to look next.
I also tried odd encodings, line ends, quotes and names, files joined or cut short, pipes, a link, and a
report as input. Seven large shapes, with up to 300,000 findings or 1,000 auditors, each took about 2 s
or less. I saw no panic, and no break of the spec's rules on totals, shared pages or overlap.

### Bugs, worst first

1. **The better several auditors agree, the more defects the range says may remain.** Six auditors
   each find the same 20 defects:

       echo auditor,page > checked.csv; echo auditor,page,defect > findings.csv
       for a in A B C D E F; do
         echo $a,/ >> checked.csv
         for d in $(seq 20); do echo $a,/,d${d}x >> findings.csv; done
       done
       tmp/main findings.csv --checked checked.csv

   - Right: a range that ends near 0, since nobody missed anything that another found. At the least, it
     should end no higher than it does once `A,/,p` and `B,/,q` are added, which are signs that more
     remain. That gives "about 0 to 12".
   - Got: "Likely remaining 0 (95% range: about 0 to 87)", over four times what was found, and then
     advice to stop. `--site` gives the same. The top is 2 for two such auditors, 25 for three, 42 for
     four and 220 for ten.
   - It's the usual result for a good team. In 300 simulated audits, where six auditors each found 80%
     of 30 defects, none was ever missed, and 276 ranges went above 30.

2. **Turkish names don't ignore case, so one auditor's repeat counts twice.** Ann and Bob checked `/`,
   and the findings are `Ann,/,başlık-yok` and `Ann,/,BAŞLIK-YOK`.
   - Right: one defect. The second is the first in capitals, and NOTES.md says that ids ignore case.
   - Got: "Defects found: 2", with no warning. If the second is Bob's, their overlap is lost. Likewise,
     `Işık` and `IŞIK` in the checked file are two auditors.

3. **A tie between categories doesn't go to the first in the alphabet if that has an accent.** Ann and
   Bob checked `/`, and the findings are `Ann,/,a,Éclairage` and `Bob,/,a,Formulaires`.
   - Right: it counts under Éclairage, by the rule for ties in NOTES.md.
   - Got: it "counts under Formulaires". Spelled `Eclairage`, it wins.

4. **`--site` and `--brief` may be repeated,** which does no harm. Add `--brief --brief` or
   `--site --site` to any run.
   - Right: exit code 2, as for `--worth 1 --worth 1`, since NOTES.md says "Only `--auditor` may be
     given more than once."
   - Got: the usual output, and exit code 0.

### For the owner to decide

These work as README.md or NOTES.md says, but could mislead a client.

- **`--brief` without `--site` can read as if the whole site were estimated.** Ann and Bob share one
  page, with 8 defects in common and 3 that are Ann's alone. She also checked 99 others, and found one on
  each. The line is "Defects found: 110. Likely remaining: 0. Estimated total: 110. Another review may be
  worthwhile." Only the full report says that 99 of the 100 pages have no estimate. This is the first
  open question in NOTES.md. For example/, the line's "Estimated total" is 27, and the report's is 25.
- **One gap in a numbering silences its warning.** Two auditors each use F1 to F29, without F4, for
  their own findings on one page. They get "Likely remaining: 0" and advice to stop, with no warning.
- **Advice to stop can come with many defects left.** These are 200 simulated audits each, of 100
  defects, with `--worth 3`:
  - Four auditors find half of the defects 90% of the time, and the rest 5%. 172 audits were told to
    stop, with 42 left on average, and only 60 of the 200 ranges held the truth. The report cautions about
    hard defects, and `--brief`, as its ticket asks, doesn't.
  - Ten auditors each find 15%. 70 audits were told to stop, with 21 left on average.
- **`--site` can be far out either way.** With 66 groups of 5 defects, and pairs who each find 40%, the
  total averaged 225 for a true 330. It was at least called thin and a minimum in the run that I read.
  With the same 60 defects in each of 6 groups, as in a shared template, and pairs who each find 30%, it
  averaged 102, with 43 "remaining" where about 1 did. Only README.md warns of that.
- **A chain of duplicates through a page left out can be the only overlap.** Ann's `a` and Bob's `b` are
  each declared the same as `c`, which is only on such a page. A total is offered, and called thin.

And two that no document mentions:

- Ditto marks (`"`) in a notes column of two rows running are a valid quoted cell, so the second row's
  finding is lost with no warning.
- `no alt` with a no-break space, as pasted from a web page, is a different id from `no alt` with a plain
  one. They look the same, and their overlap is lost with no warning.

## 2027-01-07, of 9f8170f

This looks where the review above didn't. The code is the same, so its four bugs still stand.

- On 4,000 random audits, a separate model agreed with every warning and its order, with and without
  `--site`. Without `--site`, it also agreed with the pages left out, the overlap tables, the three
  estimators, the likely yield and the categories, but for three exact ties between shares.
- 3,000 awkward files from another CSV writer read the same as plain ones, and the 24 given cases pass.
- I tried odd options, outputs that can't be written, and 16 large shapes, such as a chain of 300,000
  duplicates, 65,535 groups and 16,000 columns. None took over 4 s, and I saw no panic.
- In 13 simulated settings with equally hard defects, and 1 to 60 groups, 86% to 100% of the `--site`
  ranges held the truth. With many groups, nearly every miss was a range that began too high.

I found no new wrong figure. Both bugs are small, and are in how names are printed.

### Bugs, worst first

1. **A warning about a doubled space names the wrong page, and so says something false.**

       printf 'auditor,page\nAnn,Home page\nBob,Home page\n' > checked.csv
       printf 'auditor,page,defect\nAnn,Home  page,a\nBob,Home page,b\n' > findings.csv
       tmp/main findings.csv --checked checked.csv --site

   - Right: the warning quotes `Home  page`, with both spaces. Pages have to match exactly, and that typo
     is what the user has to find.
   - Got: `Ann has findings on "Home page", but isn't listed as having checked it.` She is listed for
     just that page. "Where to look next" then sends both Ann and someone new to `Home page`, and the
     typo appears nowhere. Without `--site` the warning is the same, though Scope shows both spaces.

2. **A direction mark inside a name is printed as `�` in warnings and in "Where to look next".** Such
   marks are common in pasted Hebrew and Arabic.

       printf 'auditor,page\nDana\342\200\217 Levi,/\nBob,/\nBob,/a\n' > checked.csv
       printf 'auditor,page,defect\nDana Levi,/a,x\n' > findings.csv
       tmp/main findings.csv --checked checked.csv --site

   - Right: `Dana Levi`, as in the same report's tables. NOTES.md says that names ignore invisible
     characters.
   - Got: `Dana� Levi has findings on "/a"` and `Send Dana� Levi`.

### For the owner to decide

These follow from README.md and NOTES.md, but could mislead a client.

- **With `--site`, sorting the checked file can turn "worthwhile" into advice to stop.** Ann and Bob
  checked `/`, and Cy and Dee `/shop`. Each pair has 8 defects of its own in common. Cy and Dee also both
  found 12 in the menu, of which Ann found 6 on `/`, and Bob the other 6. With Ann listed first, it's
  "Likely remaining: 4" and "Another review is worthwhile". With Cy first, it's 0 and "not worthwhile".
  The order of `--auditor` does the same, and nothing warns of it. It's settled that the earlier group
  takes a defect, but here only the order of the rows makes a group earlier.
- **A placeholder for a clean page counts as overlap.** A blank `defect` is refused, so auditors may write
  `none`. Ann found `a` and `b`, and Bob `c` and `d`, which rightly gets no total. Add `Ann,/a,none` and
  `Bob,/a,none`, for a page that both checked, and it's 5 found and a total of 7, called thin.
- **An auditor whose findings were never added can bring on advice to stop.** Ann and Bob have 10 defects
  in common, and 2 and 1 alone: "may be worthwhile". List Cy as having checked the page too, with no
  findings, and it's "not worthwhile". There's no warning, so `--brief` shows no sign of it.
- **A category can show 0 remaining where it wasn't estimated, and the note blames rounding.** With
  `--site`, Ann and Bob agree on 8 `forms` defects on `/`, and Ann found 30 more on a page that only she
  checked. The row is `forms 38 0`, unmarked, though the total above it is called a minimum. A category
  that only an auditor outside the comparison found also gets 0, marked as a guess.
- **More agreement can multiply the remainder, with no caution.** Three auditors each have 5 lone finds.
  If two of them found 20 other defects, 4 remain. If the third found those 20 too, 75 do. That's the
  method's formula when no defect was found exactly twice, and the overlap isn't called thin.
- **A Markdown table is read as a file separated by bars, and its `|---|---|` row as data.** If both files
  are such tables, `---` becomes an auditor, a page and a defect, so "Defects found" is one too high.
- Greek drops its accents in capitals, so `εικόνα` and `ΕΙΚΟΝΑ` are two defects. Whoever takes the
  Turkish bug above may want to settle this too.
