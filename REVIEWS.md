# Reviews

## 2027-01-07, of 793eba9

I compared the built program with a separate model, written from README.md, NOTES.md and the range's
formula, on 4,000 random audits. With and without `--site`, `--brief`, `--auditor` and `--worth`, they
agreed on the totals, ranges and verdicts, and on the site's groups, categories and where to look next.
I also tried odd encodings, line ends, quotes and names, files joined or cut short, pipes, a link, and a
report as input. Seven large shapes, with up to 300,000 findings or 1,000 auditors, each took about 2 s
or less. I saw no panic, and no break of the spec's rules on totals, shared pages or overlap.

### Bugs, worst first

1. **The better several auditors agree, the more defects the range says may remain.** Six auditors
   each find the same 20 defects:

       echo auditor,page > checked.csv; echo auditor,page,defect > findings.csv
       for a in A B C D E F; do
         echo $a,/ >> checked.csv
         for d in $(seq 20); do echo $a,/,d${d}x >> findings.csv; done
       done
       tmp/main findings.csv --checked checked.csv

   - Right: a range that ends near 0, since nobody missed anything that another found. At the least, it
     should end no higher than it does once `A,/,p` and `B,/,q` are added, which are signs that more
     remain. That gives "about 0 to 12".
   - Got: "Likely remaining 0 (95% range: about 0 to 87)", over four times what was found, and then
     advice to stop. `--site` gives the same. The top is 2 for two such auditors, 25 for three, 42 for
     four and 220 for ten.
   - It's the usual result for a good team. In 300 simulated audits, where six auditors each found 80%
     of 30 defects, none was ever missed, and 276 ranges went above 30.

2. **Turkish names don't ignore case, so one auditor's repeat counts twice.** Ann and Bob checked `/`,
   and the findings are `Ann,/,başlık-yok` and `Ann,/,BAŞLIK-YOK`.
   - Right: one defect. The second is the first in capitals, and NOTES.md says that ids ignore case.
   - Got: "Defects found: 2", with no warning. If the second is Bob's, their overlap is lost. Likewise,
     `Işık` and `IŞIK` in the checked file are two auditors.

3. **A tie between categories doesn't go to the first in the alphabet if that has an accent.** Ann and
   Bob checked `/`, and the findings are `Ann,/,a,Éclairage` and `Bob,/,a,Formulaires`.
   - Right: it counts under Éclairage, by the rule for ties in NOTES.md.
   - Got: it "counts under Formulaires". Spelled `Eclairage`, it wins.

4. **`--site` and `--brief` may be repeated,** which does no harm. Add `--brief --brief` or
   `--site --site` to any run.
   - Right: exit code 2, as for `--worth 1 --worth 1`, since NOTES.md says "Only `--auditor` may be
     given more than once."
   - Got: the usual output, and exit code 0.

### For the owner to decide

These work as README.md or NOTES.md says, but could mislead a client.

- **`--brief` without `--site` can read as if the whole site were estimated.** Ann and Bob share one
  page, with 8 defects in common and 3 that are Ann's alone. She also checked 99 others, and found one on
  each. The line is "Defects found: 110. Likely remaining: 0. Estimated total: 110. Another review may be
  worthwhile." Only the full report says that 99 of the 100 pages have no estimate. This is the first
  open question in NOTES.md. For example/, the line's "Estimated total" is 27, and the report's is 25.
- **One gap in a numbering silences its warning.** Two auditors each use F1 to F29, without F4, for
  their own findings on one page. They get "Likely remaining: 0" and advice to stop, with no warning.
- **Advice to stop can come with many defects left.** These are 200 simulated audits each, of 100
  defects, with `--worth 3`:
  - Four auditors find half of the defects 90% of the time, and the rest 5%. 172 audits were told to
    stop, with 42 left on average, and only 60 of the 200 ranges held the truth. The report cautions about
    hard defects, and `--brief`, as its ticket asks, doesn't.
  - Ten auditors each find 15%. 70 audits were told to stop, with 21 left on average.
- **`--site` can be far out either way.** With 66 groups of 5 defects, and pairs who each find 40%, the
  total averaged 225 for a true 330. It was at least called thin and a minimum in the run that I read.
  With the same 60 defects in each of 6 groups, as in a shared template, and pairs who each find 30%, it
  averaged 102, with 43 "remaining" where about 1 did. Only README.md warns of that.
- **A chain of duplicates through a page left out can be the only overlap.** Ann's `a` and Bob's `b` are
  each declared the same as `c`, which is only on such a page. A total is offered, and called thin.

And two that no document mentions:

- Ditto marks (`"`) in a notes column of two rows running are a valid quoted cell, so the second row's
  finding is lost with no warning.
- `no alt` with a no-break space, as pasted from a web page, is a different id from `no alt` with a plain
  one. They look the same, and their overlap is lost with no warning.
