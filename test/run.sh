#!/bin/sh
# Runs the built program, $PROGRAM, on the example that README.md shows.
set -eu

example=$(dirname "$0")/../example
run_example() {
  "$PROGRAM" "$example/findings.csv" --checked "$example/checked.csv" \
    --duplicates "$example/duplicates.csv" "$@"
}

run_example > report.txt
diff "$example/report.txt" report.txt

run_example --site > site-report.txt
diff "$example/site-report.txt" site-report.txt

run_example --brief > line.txt
echo "Defects found: 22. Likely remaining: 5. Estimated total: 27." \
  "What remains on the 1 page left out isn't estimated. Another review is worthwhile." \
  | diff - line.txt

# A report that can't be written is an error.
code=0
run_example > /dev/full 2> errors.txt || code=$?
[ "$code" = 3 ]
grep -q 'the report is incomplete' errors.txt
