#!/bin/sh
# Surveys with the built program's real threads and signals. The checksum is from Python's integers.
set -eu
. "$(dirname "$0")/helpers.sh"

timeout 120 "$PROGRAM" survey 1 10000000 --checkpoint whole > report
expect_checksum report '3953831199 33438'
[ "$(wc -c < whole)" -lt 300000 ]  # That's 150 bytes for each thread.

"$PROGRAM" survey 1 999999 --checkpoint staged > /dev/null
for last in 1000000 9000000 10000000; do
  timeout 120 "$PROGRAM" resume --last "$last" staged > report
done
expect_checksum report '3953831199 33438'

# Starts a survey whose end is out of reach, so that each signal finds it running.
stop_often() {
  "$PROGRAM" survey --checkpoint "$@" &
  while [ ! -e "$1" ] && kill -0 $!; do :; done
  kill $!
  wait $! || :
  (export STET_CORES=4; stop_with KILL 137 "$1")
  (export STET_CORES=1; stop_with TERM 143 "$1")
  (export STET_CORES=3; stop_with INT 130 "$1")
  "$PROGRAM" show "$1" > report
}

stop_often wide 1 100000000000000000000000000
finished=$(tail -n 1 report | cut -d ' ' -f 2)
for cores in 1 3; do
  STET_CORES=$cores "$PROGRAM" survey 1 "$finished" | cmp - report
done

"$PROGRAM" resume wide --last "$finished" | cmp - report
"$PROGRAM" resume wide --last $((finished + 5000)) > report
"$PROGRAM" survey 1 $((finished + 5000)) | cmp - report

stop_often deep 1 1000 --digits 9000000  # This is stopped in 196's chase each time.
"$PROGRAM" survey 1 195 | cmp - report
"$PROGRAM" resume deep --last 195 | cmp - report
