#!/bin/sh
# Tries standard output and standard error as pipes, as the files of sheets, and full or closed.
set -eu
. "$(dirname "$0")/helpers.sh"

"$PROGRAM" --size 5 --seed 7 --out puzzle.svg --key key.svg

# The key never replaces a puzzle that the shell sent to the same file, or follows it down a pipe.
expect_exit 2 --size 5 --seed 7 --key both.svg > both.svg
cmp puzzle.svg both.svg
grep -q 'the same file as standard output' err
"$PROGRAM" --size 5 --seed 7 --key /dev/stdout 2> err | cmp puzzle.svg -

# Nor is the key lost by being printed to the file that the puzzle has just replaced.
expect_exit 2 --size 5 --seed 7 --out both.svg --key /dev/stdout > both.svg
cmp puzzle.svg both.svg
grep -q 'the same file as --out' err

# The key can still be saved beside a printed puzzle, or be printed by itself.
"$PROGRAM" --size 5 --seed 7 --key again.svg > printed.svg
cmp key.svg again.svg
"$PROGRAM" --size 5 --seed 7 --out /dev/null --key /dev/stdout | cmp key.svg -

# The grade's line never follows a sheet into its file, or down a pipe.
expect_exit 2 --size 5 --seed 7 --grade --key both.svg > both.svg
cmp key.svg both.svg
grep -q "standard output is the same file as --key, so the grade wasn't printed" err
"$PROGRAM" --size 5 --seed 7 --grade --out /dev/stdout 2> err | cmp puzzle.svg -

# What can't be printed is named too, with all that follows it and nothing before.
expect_exit 1 --size 5 --seed 7 --key k.svg > /dev/full
grep -q "the disk is full, so the puzzle wasn't saved and the key wasn't saved$" err
expect_exit 1 --size 5 --seed 7 --key k.svg --grade > /dev/full
grep -q "the disk is full, so the grade wasn't printed$" err
cmp key.svg k.svg

# The note that --level moved on never gets into a sheet. It can share a file with the grade.
moved='--size 4 --level hard --seed 14'
note="cubes: seed 14 isn't hard, so this is seed 44"
"$PROGRAM" $moved --key hard-key.svg --steps hard-steps.svg > hard.svg 2> err
test "$(cat err)" = "$note"
"$PROGRAM" $moved > both.svg 2>&1
cmp hard.svg both.svg
"$PROGRAM" $moved --key /dev/stderr 2> both.svg > printed.svg
cmp hard-key.svg both.svg
"$PROGRAM" $moved --steps /dev/stderr 2>&1 > printed.svg | cmp hard-steps.svg -
"$PROGRAM" $moved --grade > both 2>&1
test "$(head -n 1 both)" = "$note"

# A note that can't be written changes nothing.
"$PROGRAM" $moved > printed.svg 2>&-
cmp hard.svg printed.svg
