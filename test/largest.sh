#!/bin/sh
# Makes the largest sheets that are allowed.
set -eu

# A puzzle far larger than anyone would solve has its 3 * 30 * 30 diamonds.
"$PROGRAM" --size 30 --seed 18446744073709551615 --out large.svg --key large-key.svg
test "$(grep -o 'class="diamonds" d="[^"]*"' large-key.svg | tr -cd Z | wc -c)" -eq 2700

# The largest puzzle that's solved has a number in each of its 3 * 8 * 8 diamonds.
"$PROGRAM" --size 8 --seed 18446744073709551615 --level easy --grade --steps steps.svg > grade
test "$(cat grade)" = "Size 8, seed 7: easy, forced moves place 192 of 192 diamonds"
test "$(grep 'id="hexagon"' steps.svg | grep -o '<text' | wc -l)" -eq 192

# The largest key has 900 diamonds in each of the shades that were given.
"$PROGRAM" --size 30 --seed 7 --shades f4f4f4,a9c4f5,c070c0 --out p.svg --key k.svg > printed
test ! -s printed
for shade in f4f4f4 a9c4f5 c070c0; do
  test "$(grep -o "d=\"[^\"]*\" fill=\"#$shade\"" k.svg | tr -cd Z | wc -c)" -eq 900
done
