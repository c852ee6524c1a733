#!/bin/sh
# The built program gives its help, refuses a bad size, and prints the puzzle that it would save.
set -eu
. "$(dirname "$0")/helpers.sh"

"$PROGRAM" --help | grep -q usage
expect_exit 2 --size 0

"$PROGRAM" --size 5 --seed 7 --out puzzle.svg --key key.svg
"$PROGRAM" --size 5 --seed 7 > printed.svg
cmp puzzle.svg printed.svg
grep -q 'class="diamonds"' key.svg
