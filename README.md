# Diamonds That Become Cubes

`cubes` makes printable puzzles for a math circle. A puzzle is a hexagon of small triangles, with a
few bold edges. The solver tiles it with diamonds, so that every bold edge separates two diamonds of
different directions. There's only one way to do that, and no bold edge is spare. The key shades the
three directions, and a stack of cubes appears.

## Making a puzzle and its key
From the top of this project, build the program and run it:

    stet build -o out/cubes
    out/cubes --size 4 --seed 7 --out puzzle.svg --key key.svg

Open puzzle.svg and key.svg in a browser, and print them. Leave out `--seed` to get a new puzzle
each time. Without `--out`, the puzzle's SVG goes to standard output.

Each sheet is one page, for A4 or Letter paper. The size is the number of edges along a side of the
hexagon, from 1 to 30, and is 4 unless you give another. Sizes 3 to 6 suit a pencil, and typically
have 7 to 22 bold edges. Those take no time to make, and size 30 takes about a second.

A sheet has its size and seed at the foot. If you lose a key, give both to make it again:

    out/cubes --size 4 --seed 7 --out /dev/null --key key.svg

The program exits with 2 for a wrong command line or two outputs in one file, and with 1 if it can't
write an output or find a puzzle of the level. A run stops at the first output that fails, and its
message names every one that you asked for and didn't get. Any number of them may go to /dev/null.

## Levels and worked solutions
This makes a medium puzzle, with a worked solution:

    out/cubes --level medium --out puzzle.svg --steps steps.svg

A *forced move* places the only diamond that fits on some triangle. A *trial* tries each diamond
that fits on a triangle, followed by forced moves, and finds that all but one get stuck. NOTES.md
has the exact rules.

| Level | Forced moves alone | With trials too |
|-|-|-|
| easy | finish it | |
| medium | place at least half of the diamonds | finish it |
| hard | place under half | finish it |
| expert | don't finish it | don't finish it |

- `--level easy`, `medium` or `hard` makes the first puzzle of that level from `--seed` on, or a
  fresh one, at sizes 3 to 8. The foot gives the level, and the seed that makes it again without
  `--level`. The search usually takes under a second, and gives up after 1,000 seeds.
- **For a class set, leave out `--seed`.** Nearby seeds often lead to the same puzzle of a level. If
  the seed that you gave has another level, a line on standard error says so:
  `cubes: seed 14 isn't hard, so this is seed 44`.
- `--grade` prints a line in place of the puzzle, at sizes 1 to 8, such as "Size 4, seed 20: medium,
  forced moves place 24 of 48 diamonds". Sheets with named files are still saved.
- `--steps FILE` saves the key with its diamonds numbered in the order of solving, at sizes 1 to 8.
  A trial's number is ringed, and a dot marks the triangle that was tried.

## Choosing the shades
`--shades TOP,LEFT,RIGHT` matches the sheets to the crayons or diamonds on the table. It gives the
colours of a cube's top, left face and right face, for the key, the steps and the puzzle's small
examples. Each is six hexadecimal digits, in either case, with commas between and no spaces. A `#`
before each is optional, and needs quotes in a shell: `--shades '#FFF9C4,#8FD694,#E06666'`. The
default is `fdf0c8,eda55c,5f8fb8`. The shades don't change the puzzle, its level or its steps.

Colours are used exactly as given, so those that would spoil a sheet are refused, with exit code 2:
- A shade is too dark if the bold edges have less than 2 to 1 contrast on it, by the WCAG 2 ratio.
  That rules out black, navy, purple `800080` and pure blue. Mid blue `1565c0` works, and so do
  brown `8b4513`, teal `008080` and greys from `535353` up.
- A key above size 10 has thinner bold edges, so that blue, brown and teal are too dark for it.
  There, blue `1e90ff` works, and so do greys from `757575` up.
- The key and the steps can't have two shades that are too alike for the cubes to show.

NOTES.md has every limit. They assume a colour printer: in black and white, two hues can come out as
one grey, and a deep one can hide a bold edge. The numbers show either way, as they're white on dark
shades.

## What's proved
These hold for every size and seed:
- **The puzzle has one answer, and no spare bold edge.** In the key, every small triangle belongs to
  exactly one diamond, and each bold edge lies between diamonds of different directions. No other
  tiling fits, and removing any bold edge would allow a second. src/paper.stet states these rules.
- **The steps and the level are right.** Each step follows from the earlier ones by the move that it
  names, and places a new diamond of the key. Unless the puzzle is expert, they place them all. The
  level is the same in whatever order a solver makes the moves, which src/moves.stet states.
- **A run's sheets are drawn from one puzzle,** of the size that was asked for. Without `--level`,
  it's made from `--seed`, if that's given.
- **Making a puzzle from its seed never crashes,** unless memory runs out.

The proofs start after the command line is read, and stop before the drawing. They rely on the
claims of Stet's own libraries. `stet prove --list-claims` lists all that's proved.

## What's only tested
- **The sheets show the right thing.** Tests read a sample of puzzles, keys and steps back from the
  SVG, and check them with a separate flat solver and a model of the moves.
- **The sheets can be read at every size.** Tests measure the lines, the numbers and the contrast in
  the SVG, but none uses a real viewer or a printer. Apart from the 2 to 1 contrast, the limits on
  shades were judged on a screen.
- **A seed makes the puzzle that it always has.** Over 200 puzzles are pinned, of every size.
- **The command does as it's asked.** Tests cover reading the options, refusing shades, making the
  first puzzle of a level from `--seed` on, saving each sheet, and the messages.
- **A run finishes, and solving and drawing don't crash.**

`stet test --scripts` runs the tests.
