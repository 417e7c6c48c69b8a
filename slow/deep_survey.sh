#!/bin/sh
# A deep survey takes about as long as chasing each seed once, plus surveying its range at the
# default limit. With an optimized build on four cores, this takes about two minutes.
set -eu

folder=$(mktemp -d)
trap 'rm -r "$folder"' EXIT
cd "$folder"

# No thread in these ranges ends or joins another beyond 200 digits, so the reports are the same.
expect_timely_survey() {
  last=$1 digits=$2
  began=$(date +%s)
  "$PROGRAM" survey 1 "$last" --quiet > expected
  for seed in $(sed -n 's/^seed \([0-9]*\) .*/\1/p' expected); do
    "$PROGRAM" start "$seed" --digits "$digits" > /dev/null 2>&1
  done

  allowed=$((($(date +%s) - began + 1) * 3 / 2))
  timeout "$allowed" "$PROGRAM" survey 1 "$last" --digits "$digits" --quiet > report ||
    { echo "1 to $last with --digits $digits didn't finish in $allowed seconds"; exit 1; }
  cmp expected report
}

expect_timely_survey 1200000 30000
expect_timely_survey 30000000 15000  # Here a thread has thousands of members.
