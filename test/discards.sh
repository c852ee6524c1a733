#!/bin/sh
# Sends each output to a file of its own or to /dev/null, by every mix of routes. The command must
# succeed, and each output that was kept must arrive.
set -eu

"$PROGRAM" --size 2 --seed 7 --out out --key key --steps steps --grade > grade
ln -s /dev/null link
ln -s link link_to_link

# Usage: send SHEET ROUTE. Adds to $command, and to $kept if the sheet should arrive.
send() {
  case $2 in
    kept) command="$command --$1 kept_$1"; kept="$kept $1" ;;
    name) command="$command --$1 /dev/null" ;;
    other_name) command="$command --$1 /dev/./null" ;;
    link | link_to_link) command="$command --$1 $2" ;;
    printed) command="$command > /dev/null" ;;
    stdout) command="$command --$1 /dev/stdout > /dev/null" ;;
    stderr) command="$command --$1 /dev/stderr 2> /dev/null" ;;
    descriptor) command="$command --$1 /dev/fd/3 3> /dev/null" ;;
  esac
}

# Usage: try OUT_ROUTE KEY_ROUTE STEPS_ROUTE. The grade is kept unless a sheet rules that out.
try() {
  command='"$PROGRAM" --size 2 --seed 7'
  kept=
  case $* in
    printed*) ;;
    *stdout*) command="$command --grade" ;;
    *) command="$command --grade > kept_grade"; kept=grade ;;
  esac

  send out "$1"
  send key "$2"
  send steps "$3"
  rm -f kept_*
  eval "$command" || return 1
  for output in $kept; do cmp "$output" "kept_$output" || return 1; done
}

routes='kept name other_name link link_to_link stdout stderr descriptor'
failures=0
for out in printed $routes; do
  for key in $routes; do
    for steps in $routes; do
      if ! try "$out" "$key" "$steps"; then
        echo "failed: out by $out, key by $key, steps by $steps"
        failures=$((failures + 1))
      fi
    done
  done
done

test "$failures" = 0
test -L link
test -c /dev/null

# Two outputs in any other file are still refused.
code=0
"$PROGRAM" --out link --key a.svg --steps a.svg 2> err || code=$?
test "$code" = 2
grep -q "steps is the same file as --key, so the steps weren't saved$" err

# A closed stream isn't a way to throw an output away, even if the runtime puts /dev/null there.
for options in '' '--out /dev/stdout' '--out /dev/null --grade'; do
  code=0
  "$PROGRAM" $options >&- 2> err || code=$?
  test "$code" = 1
done
