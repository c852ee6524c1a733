#!/bin/sh
# Sends each output to a file of its own or to /dev/null, by every mix of routes. The command must
# succeed, and each output that was kept must arrive.
set -eu
. "$(dirname "$0")/helpers.sh"

"$PROGRAM" --size 2 --seed 7 --out out --key key --steps steps --grade > grade
ln -s /dev/null link
ln -s link link_to_link

# Usage: keep_or_discard SHEET ROUTE. Adds to $command, and to $kept if the sheet should arrive.
keep_or_discard() {
  case $2 in
    kept) send "--$1" name "kept_$1"; kept="$kept $1" ;;
    /dev/* | link*) send "--$1" name "$2" ;;
    *) send "--$1" "$2" /dev/null '>' ;;
  esac
}

# Usage: try OUT_ROUTE KEY_ROUTE STEPS_ROUTE. The grade is kept unless a sheet rules that out.
try() {
  command='"$PROGRAM" --size 2 --seed 7'
  kept=
  case $* in
    printed*) ;;
    *stdout*) command="$command --grade" ;;
    *) command="$command --grade > kept_grade"; kept=grade ;;
  esac

  keep_or_discard out "$1"
  keep_or_discard key "$2"
  keep_or_discard steps "$3"
  rm -f kept_*
  eval "$command" || return 1
  for output in $kept; do cmp "$output" "kept_$output" || return 1; done
}

routes='kept /dev/null /dev/./null link link_to_link stdout stderr descriptor'
failures=0
for out in printed $routes; do
  for key in $routes; do
    for steps in $routes; do
      if ! try "$out" "$key" "$steps"; then
        echo "failed: out by $out, key by $key, steps by $steps"
        failures=$((failures + 1))
      fi
    done
  done
done

test "$failures" = 0
test -L link
test -c /dev/null

# A sheet and the grade can both be thrown away.
"$PROGRAM" --out /dev/null --grade > /dev/null

# Two outputs in any other file are still refused.
expect_exit 2 --out link --key a.svg --steps a.svg
grep -q "steps is the same file as --key, so the steps weren't saved$" err

# A closed stream isn't a way to throw an output away, even if the runtime puts /dev/null there.
for options in '' '--out /dev/stdout' '--out /dev/null --grade'; do
  expect_exit 1 $options >&-
done
