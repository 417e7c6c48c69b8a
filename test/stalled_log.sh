#!/bin/sh
# Nobody reads the built program's standard error, as with a frozen terminal or a pager that's left
# open. The chase has to go on, keep saving, and end at a signal.
set -eu
. "$(dirname "$0")/helpers.sh"

mkfifo log
exec 3<> log
timeout 1 cat /dev/zero > log || :

expect_new_save() {
  before=$("$PROGRAM" show "$1/saved" 2>&1 > /dev/null)
  for _ in $(seq 20); do
    sleep 1
    [ "$("$PROGRAM" show "$1/saved" 2>&1 > /dev/null)" = "$before" ] || return 0
  done
  echo "the chase stopped at its $1"
  exit 1
}

# Starts a chase whose limit is out of reach, with its checkpoint in a new folder.
start_in() {
  folder=$1
  shift
  mkdir "$folder"
  "$PROGRAM" start 196 --steps 0 --checkpoint "$folder/saved" > /dev/null 2>&1
  STET_CORES=1 timeout --foreground --signal KILL 50 \
    "$PROGRAM" resume "$folder/saved" --digits 9000000 --save-every 100ms "$@" 2> log &
  process=$!
  trap 'kill "$process" 2> /dev/null || :' EXIT
}

start_in progress
sleep 7  # The first line is due after five seconds.
expect_new_save progress
expect_end_by_signal "$process" TERM 143

start_in warning --quiet
expect_new_save warning
mv warning away  # Saves fail while the folder is gone.
sleep 2
mv away warning
expect_new_save warning

mv warning away  # So does the last one.
expect_end_by_signal "$process" TERM 143

# The warning about another run's limits comes only once, so it's kept until somebody reads.
start_in other_goal --quiet
for _ in 1 2; do
  expect_new_save other_goal
  "$PROGRAM" start 196 --steps 7 --checkpoint other > /dev/null 2>&1
  mv other other_goal/saved
done
expect_new_save other_goal
timeout 3 cat log > drained || :
expect_end_by_signal "$process" TERM 143
timeout 1 cat log >> drained || :
[ "$(grep -ac 'with --steps 7, but this run has --digits 9000000' drained)" = 1 ]
