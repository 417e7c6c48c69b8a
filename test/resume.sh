#!/bin/sh
# Stops the built program with real signals, and checks that it resumes to the same number and step
# count as an unbroken run.
set -eu
. "$(dirname "$0")/helpers.sh"

"$PROGRAM" start 196 --checkpoint saved --steps 0
stop_with KILL 137 saved --steps 2000000
stop_with TERM 143 saved --steps 2000000
stop_with INT 130 saved --steps 2000000

# With no room for its checkpoint, a plain resume stops before its first step.
cp saved earlier
code=0
(ulimit -f 1; exec timeout 20 "$PROGRAM" resume saved) > printed 2> log || code=$?
[ "$code" = 1 ]
[ ! -s printed ]
[ "$(wc -l < log)" = 1 ]
cmp saved earlier

steps=$("$PROGRAM" show saved 2>&1 > /dev/null | sed 's/.* after //; s/[^0-9]//g')
steps=$((steps + 50000))
"$PROGRAM" resume saved --steps "$steps" > resumed 2> resumed.log
"$PROGRAM" start 196 --steps "$steps" > unbroken 2> unbroken.log
cmp resumed unbroken
[ "$(tail -n 1 resumed.log)" = "$(tail -n 1 unbroken.log)" ]

head -c 3000 saved > cut
code=0
"$PROGRAM" resume cut 2> log || code=$?
[ "$code" = 1 ]
grep -F 'is damaged' log
