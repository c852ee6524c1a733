#!/bin/sh
# Sends each two of the outputs to files by every pair of routes. If the files differ, both must
# arrive. If they're one file, it must hold the earlier, and the command must exit with 2.
set -eu
. "$(dirname "$0")/helpers.sh"

"$PROGRAM" --size 2 --seed 7 --out out --key key --steps steps --grade > grade

# Usage: holds FILE SHEET. A sheet that goes to standard error shares it with the refusal, and with
# a note that a test build's runtime prints.
holds() {
  grep -v -e '^cubes: .* is the same file' -e '^A saved file had other names' "$1" | cmp -s "$2" -
}

# Usage: try EARLIER_ROUTE LATER_ROUTE LATER_FILE. The earlier one's file is always a.svg.
try() {
  command='"$PROGRAM" --size 2 --seed 7 2> err'
  if [ "$earlier" != out ]; then command="$command --out elsewhere.svg"; fi
  if [ "$later" = grade ]; then command="$command --grade"; fi
  send "--$earlier" "$1" a.svg
  first=$place
  send "--$later" "$2" "$3"
  second=$place

  code=0
  eval "$command" || code=$?
  if [ "$3" = a.svg ]; then
    test "$code" = 2 && holds "$first" "../$earlier"
  else
    test "$code" = 0 && holds "$first" "../$earlier" && holds "$second" "../$later"
  fi
}

# Usage: pair EARLIER ROUTES LATER ROUTES.
pair() {
  earlier=$1
  later=$3
  for earlier_route in $2; do
    for later_route in $4; do
      for later_file in a.svg b.svg; do
        # One stream can't lead to two files.
        case $earlier_route,$later_route,$later_file in
          printed,stdout,b.svg | stdout,printed,b.svg | stdout,stdout,b.svg) continue ;;
          stderr,stderr,b.svg | descriptor,descriptor,b.svg) continue ;;
        esac

        mkdir case
        if ! (cd case && try "$earlier_route" "$later_route" "$later_file"); then
          echo "failed: $earlier by $earlier_route to a.svg, $later by $later_route to $later_file"
          failures=$((failures + 1))
        fi

        rm -r case
      done
    done
  done
}

routes='name old_file link hard_link stdout stderr descriptor'
failures=0
pair out "printed $routes" key "$routes"
pair out "printed $routes" steps "$routes"
pair key "$routes" steps "$routes"
for sheet in out key steps; do pair "$sheet" "$routes" grade printed; done

test "$failures" = 0
