#!/bin/sh
# Runs the built program on 500,000 findings by 20 auditors, with 100,000 declared duplicates.
set -eu

# Each auditor has 15,000 lone finds, and 100,000 defects are found twice, under different ids.
awk 'BEGIN {
  print "auditor,page" > "checked.csv"
  for (a = 0; a < 20; a++) for (p = 0; p < 1000; p++) print "a" a ",/" p > "checked.csv"

  print "auditor,page,defect,category" > "findings.csv"
  for (d = 0; d < 400000; d++) print "a" (d % 20) ",/" (d % 1000) ",d" d ",c" (d % 87) > "findings.csv"

  print "defect,same_as" > "duplicates.csv"
  for (d = 0; d < 100000; d++) {
    print "a" ((d + 1) % 20) ",/" (d % 1000) ",e" d ",c" (d % 87) > "findings.csv"
    print "e" d ",d" d > "duplicates.csv"
  }
}'

"$PROGRAM" findings.csv --checked checked.csv --duplicates duplicates.csv > report.txt

# 190 pairs of auditors * 15,000 * 15,000 / 100,001 = 427,496 remain.
grep -Eq 'Distinct defects found +400000$' report.txt
grep -Eq 'Estimated total +827496$' report.txt

"$PROGRAM" findings.csv --checked checked.csv --duplicates duplicates.csv --brief > line.txt
grep -q '^Defects found: 400000\. Likely remaining: 427496\. Estimated total: 827496\. ' line.txt
