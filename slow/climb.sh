#!/bin/sh
# The whole climb from 196 to a million digits, in two legs. An optimized build takes 20 s of CPU.
# The step count is the one that John Walker published in 1990, and the checksum is from a
# digit-by-digit adder in C.
set -eu

folder=$(mktemp -d)
trap 'rm -r "$folder"' EXIT
cd "$folder"

"$PROGRAM" start 196 --checkpoint saved --digits 600000 --quiet > /dev/null
"$PROGRAM" resume saved --digits 1000000 --quiet > million 2> log
grep -F '196 has 1,000,000 digits after 2,415,836 steps' log
[ "$(cksum < million)" = '1851075633 1000001' ]
