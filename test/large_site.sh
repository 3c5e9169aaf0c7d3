#!/bin/sh
# Runs the built program with --site on 500,000 findings in 1,000 groups, with 100,000 duplicates.
set -eu

# Each group is a different pair out of 65 auditors, on 10 pages. Each of the pair has 150 lone
# finds there, and they have 100 defects in common, under different ids.
awk 'BEGIN {
  print "auditor,page" > "checked.csv"
  print "auditor,page,defect,category" > "findings.csv"
  print "defect,same_as" > "duplicates.csv"
  for (g = 0; g < 1000; g++) {
    pair[0] = "a" (g % 25)
    pair[1] = "b" int(g / 25)
    for (p = 0; p < 20; p++) print pair[p % 2] ",/" g "/" int(p / 2) > "checked.csv"
    for (d = 0; d < 400; d++) {
      page = "/" g "/" (d % 10)
      print pair[d % 2] "," page ",d" g "-" d ",c" (d % 87) > "findings.csv"
      if (d >= 100) continue
      print pair[(d + 1) % 2] "," page ",e" g "-" d ",c" (d % 87) > "findings.csv"
      print "e" g "-" d ",d" g "-" d > "duplicates.csv"
    }
  }
}'

"$PROGRAM" findings.csv --checked checked.csv --duplicates duplicates.csv --site > report.txt

# 150 * 150 / 101 = 223 remain in each group.
grep -Eq 'Pages with an estimate +10000 of 10000$' report.txt
grep -Eq 'Distinct defects found +400000$' report.txt
grep -Eq 'Estimated total +623000$' report.txt
[ "$(grep -c '^  Send ' report.txt)" = 1000 ]

"$PROGRAM" findings.csv --checked checked.csv --duplicates duplicates.csv --site --brief > line.txt
grep -q '^Defects found: 400000\. Likely remaining: 223000\. Estimated total: 623000\. ' line.txt
