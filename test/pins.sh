#!/bin/sh
# People keep printed sheets, so a size and a seed have to make what they always have. If one of
# these pins fails, mend the code and leave the pin alone.
set -eu

# Usage: sheets FIRST_SIZE LAST_SIZE SEED... Prints the puzzle and the key for each size and seed.
sheets() {
  sizes=$(seq "$1" "$2")
  shift 2
  for size in $sizes; do
    for seed in "$@"; do
      "$PROGRAM" --size "$size" --seed "$seed" --out puzzle.svg --key key.svg
      cat puzzle.svg key.svg
    done
  done
}

# Up to size 10, every byte is pinned.
sheets 1 10 0 7 999999 18446744073709551615 > small
test "$(cksum < small)" = "1288738170 536707"

# Above that, everything is but the thickness of the hexagon's lines.
sheets 11 30 7 999999 > large
test "$(sed '/id="hexagon"/s/ stroke-width="[^"]*"//g' large | cksum)" = "2932559549 5382063"

# At the largest size and seed, the bold edges are pinned.
"$PROGRAM" --size 30 --seed 18446744073709551615 --out large.svg
bold=$(grep 'id="hexagon"' large.svg | grep -o 'class="bold" d="[^"]*"' | cksum)
test "$bold" = "2623430846 8489"

# Every byte of the steps is pinned, with the usual shades given or not.
for shades in '' --shades=fdf0c8,eda55c,5f8fb8; do
  for size in 1 2 3 4 5 6 7 8; do
    "$PROGRAM" --size "$size" --seed 972 --out /dev/null --steps /dev/stdout $shades
  done > steps
  test "$(cksum < steps)" = "3486987455 58140"
done
