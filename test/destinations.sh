#!/bin/sh
# Sends the two sheets to files by every pair of routes. If the files differ, both sheets must
# arrive. If they're one file, it must hold the puzzle, and the command must exit with 2.
set -eu

"$PROGRAM" --size 2 --seed 7 --out puzzle.svg --key key.svg

# Usage: send OPTION ROUTE FILE. Adds to $command, and sets $place to where the sheet should end up.
send() {
  place=$3
  case $2 in
    name) command="$command $1 $3" ;;
    old_file) touch "$3"; command="$command $1 ./$3" ;;
    link) ln -s "$3" "link$1"; command="$command $1 link$1" ;;
    hard_link) touch "$3"; place=hard$1; ln "$3" "$place"; command="$command $1 $place" ;;
    printed) command="$command >> $3" ;;
    stdout) command="$command $1 /dev/stdout >> $3" ;;
    stderr) command="$command $1 /dev/stderr 2>> $3" ;;
    descriptor) command="$command $1 /dev/fd/3 3>> $3" ;;
  esac
}

# Usage: holds FILE SHEET. A sheet that goes to standard error shares it with the refusal, and with
# a note that a test build's runtime prints.
holds() {
  grep -v -e '^cubes: --key is the same file' -e '^A saved file had other names' "$1" | cmp -s "$2" -
}

# Usage: try PUZZLE_ROUTE KEY_ROUTE KEY_FILE. The puzzle's file is always a.svg.
try() {
  command='"$PROGRAM" --size 2 --seed 7 2> err'
  send --out "$1" a.svg
  puzzle=$place
  send --key "$2" "$3"
  key=$place

  code=0
  eval "$command" || code=$?
  if [ "$3" = a.svg ]; then
    test "$code" = 2 && holds "$puzzle" ../puzzle.svg
  else
    test "$code" = 0 && holds "$puzzle" ../puzzle.svg && holds "$key" ../key.svg
  fi
}

routes='name old_file link hard_link stdout stderr descriptor'
failures=0
for puzzle_route in printed $routes; do
  for key_route in $routes; do
    for key_file in a.svg b.svg; do
      # One stream can't lead to two files.
      case $puzzle_route,$key_route,$key_file in
        printed,stdout,b.svg | stdout,stdout,b.svg | stderr,stderr,b.svg) continue ;;
        descriptor,descriptor,b.svg) continue ;;
      esac

      mkdir case
      if ! (cd case && try "$puzzle_route" "$key_route" "$key_file"); then
        echo "failed: puzzle by $puzzle_route to a.svg, key by $key_route to $key_file"
        failures=$((failures + 1))
      fi

      rm -r case
    done
  done
done

test "$failures" = 0
