#!/bin/sh
# Runs the built program, with its real vector code, at the sizes that SPEC.md speaks of. The
# checksums come from other arithmetic: a digit-by-digit adder in C, and Python's decimal module.
set -eu
. "$(dirname "$0")/helpers.sh"

# An optimized build takes under a second for each run, but a development build takes up to twelve.
marathon() { timeout 60 "$PROGRAM" "$@"; }

marathon start 196 --digits 100000 > grown 2> log
grep -F '196 has 100,000 digits after 241,389 steps' log
expect_checksum grown '944126372 100001'

for _ in 1 2 3 4 5 6 7 8 9 10; do cat grown; done > million
marathon start --from million --steps 3000 > stepped
expect_checksum stepped '3370432797 1001237'

# How the number is shared among the cores makes no difference.
for cores in 1 3; do
  STET_CORES=$cores marathon start --from million --steps 3000 | cmp - stepped
done

# 544…4455…555 makes a leap and then the vector loop give up, since a carry runs through all
# million digits.
repeated() { head -c "$2" /dev/zero | tr '\0' "$1"; }
{ printf 5; repeated 4 499999; repeated 5 500000; } > ripple
{ printf 11; repeated 0 999999; echo; } > expected
marathon start --from ripple --steps 1 | cmp - expected

# Each of these makes a leap give up in its second round: a palindrome at step 261, and a carry
# through nearly every digit at step 279. The checksums are from Python's integers.
{ printf 1186060307891929990; repeated 0 9000; printf 1186060307891929990; } > late
marathon start --from late > palindrome 2> log
grep -F 'after 261 steps' log
expect_checksum palindrome '1117003611 9139'

repeated x 1625 | sed 's/x/10004589/g' > periodic
marathon start --from periodic --steps 1200 > stepped
expect_checksum stepped '1841638754 13491'
