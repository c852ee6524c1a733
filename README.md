# Diamonds That Become Cubes

`cubes` makes a printable puzzle: a hexagon of small triangles, with a few bold edges. Tile it with
diamonds so that every bold edge separates two diamonds of different directions. There's only one
way, and no bold edge is spare. The key shades the three directions, and a stack of cubes appears.

Build it with `stet release -o out/cubes`, and then:

    out/cubes > puzzle.svg                                       # a new puzzle of size 4
    out/cubes --size 6 --out puzzle.svg --key key.svg            # a larger one, with its key
    out/cubes --size 4 --seed 7 --out /dev/null --key key.svg    # just the key to an old sheet
    out/cubes --level medium --out puzzle.svg --steps steps.svg  # a level, with a worked solution
    out/cubes --size 4 --seed 20 --grade                         # how hard is an old sheet?
    out/cubes --shades fff9c4,8fd694,e06666 -o p.svg -k k.svg    # in yellow, green and red

Each SVG is one page, for A4 or Letter paper, with its size and seed at the foot. The size is the
number of edges along a side of the hexagon, from 1 to 30. Sizes 3 to 6 suit a pencil, and typically
have 7 to 22 bold edges. Those take no time, and size 30 takes about a second.

It exits with 2 for a wrong command line or two outputs in one file, and with 1 if it can't write a
sheet or find a puzzle of the level. A run stops at the first output that fails, and its message
names every one that you asked for and didn't get. Any number of them may go to /dev/null.

## Levels and worked solutions
A *forced move* places the only diamond that fits on some triangle. A *trial* tries each diamond
that fits on a triangle, followed by forced moves, and finds that all but one get stuck. NOTES.md
has the exact rules.

| Level | Forced moves alone | With trials too |
|-|-|-|
| easy | finish it | |
| medium | place at least half of the diamonds | finish it |
| hard | place under half | finish it |
| expert | don't finish it | don't finish it |

- `--level easy`, `medium` or `hard` makes the first puzzle of that level from `--seed` on, or a
  fresh one, at sizes 3 to 8. The foot gives the level, and the seed that makes it again without
  `--level`. The search usually takes under a second, and gives up after 1,000 seeds.
- **For a class set, leave out `--seed`.** Nearby seeds often lead to the same puzzle of a level. If
  the seed that you gave has another level, a line on standard error says so:
  `cubes: seed 14 isn't hard, so this is seed 44`.
- `--grade` prints a line in place of the puzzle, at sizes 1 to 8, such as "Size 4, seed 20: medium,
  forced moves place 24 of 48 diamonds". Sheets with named files are still saved.
- `--steps FILE` saves the key with its diamonds numbered in the order of solving, at sizes 1 to 8.
  A trial's number is ringed, and a dot marks the triangle that was tried.

## Choosing the shades
`--shades TOP,LEFT,RIGHT` matches the sheets to the crayons or diamonds on the table. It gives the
colours of a cube's top, left face and right face, for the key, the steps and the puzzle's small
examples. Each is six hexadecimal digits, in either case, with commas between and no spaces. A `#`
before each is optional, and needs quotes in a shell: `--shades '#FFF9C4,#8FD694,#E06666'`. The
default is `fdf0c8,eda55c,5f8fb8`. The shades don't change the puzzle, its level or its steps.

Colours are used exactly as given, so those that would spoil a sheet are refused, with exit code 2:
- One that's too dark: the bold edges need at least 2 to 1 contrast on it, by the WCAG 2 ratio.
  Black, navy, purple `800080` and pure blue have less. Mid blue `1565c0` works, and so do brown
  `8b4513`, teal `008080` and greys from `535353` up.
- On a key above size 10, one that's too dark for its thinner bold edges, as those three crayons
  are. There, blue `1e90ff` works, and so do greys from `757575` up.
- Two that are too alike for the cubes to show, on the key or the steps.

NOTES.md has every limit. They assume a colour printer: in black and white, two hues can come out as
one grey, and a deep one can hide a bold edge. The numbers show either way, as they're white on dark
shades.

## What's proved
For every size and seed, a puzzle that the program makes has the size that was asked for, and:
- In its key, every small triangle belongs to exactly one diamond.
- No diamond covers a bold edge, and each bold edge separates diamonds of different directions.
- No other tiling fits the bold edges.
- Removing any one bold edge would allow a second tiling.

src/paper.stet states these by dots and distances, and calls none of the program's code.
src/rules.stet states them on the program's grid, and the two are proved to agree. src/needed_clues.stet
explains how thinking in cubes decides them without trying tilings, and src/proofs/ shows why that
works.

For every puzzle that it solves:
- Each step follows from the bold edges and the steps before it, by the move that it names, and is a
  trial only if no move is forced. The steps stop only when neither move is left.
- Each step places a different diamond of the key. Unless the puzzle is expert, they place them all.
- The level is the same in whatever order a solver makes the moves. So is the number of diamonds
  that forced moves alone can place.

src/moves.stet states the moves and the levels, on the program's grid.

It's also proved that:
- Making a puzzle from its seed never crashes, unless memory runs out. Once the cubes are stacked,
  choosing the bold edges always finishes. That solving and drawing never crash is only tested.
- Every sheet of a run is handed the same puzzle, with its seed, the shades and any level that was
  asked for. The key and the steps are only drawn if they're asked for.
- Without `--level`, the puzzle is made from `--seed`, if it's given. A fresh seed is below a
  million, even with `--level`.
- Given a range of seeds, the search finds the first that's graded at the wanted level, if there is
  one. It's only tested that `--level` gives it the 1,000 seeds from `--seed` on, and that the
  puzzle that it grades is the one on the sheets.
- The puzzle's SVG depends only on its size, seed, level, shades and bold edges. So it doesn't show
  the order in which the bold edges were chosen.
- The thickness that's chosen for bold edges is at least three times that of the other lines, and at
  most a fifth of an edge's length.

The proofs start after the command line is read, and stop at the drawing. None says that the options
are read correctly, that a sheet shows what it was handed, in the chosen colours and thicknesses, or
that it's saved. They rely on the claims of Stet's own libraries.

## What's only tested
- **The drawing.** Tests read puzzles and keys up to size 6 back from the SVG, solve them again with
  a separate flat solver, and check the shading. That solver also checks about 200 puzzles of sizes
  4 to 8 before they're drawn. The drawing's arithmetic is checked for overflow at run time.
- **The steps as they're drawn,** and that each is the nearest to the last. Tests read the numbers,
  rings and dots back from eight sheets, and replay them in a separate flat model of the moves. That
  model also replays and grades over 150 puzzles of sizes 1 to 8 before they're drawn. That solving
  always finishes, and the grade's printed line, are only tested too.
- **The chosen shades:** how they're read, which are refused, and that each diamond has its
  direction's colour. Tests read all three sheets back with generated colours, and check that the
  numbers show in black and white. The 2 to 1 limit is checked against a separate WCAG formula, with
  generated colours and the nearest on each side. The other limits were judged on a screen.
- **The rules on the sheets,** word for word, and that each small example fits its caption.
- **That the puzzle gives nothing else away.** Its file is a blank sheet but for the seed and the
  bold edges, which are written in the grid's order.
- **That a reader can see it all,** on the puzzle and the key at every size from 1 to 30. The whole
  hexagon is there and nothing is cropped, every line is at least 0.15 mm thick when printed at full
  scale, and bold edges are thick, dark and on top. Each size is tried with one seed, and its puzzle
  again with every edge bold. The usual shades differ in black and white. These tests work from the
  SVG's numbers and guess the width of text. None runs a real viewer. The steps get the same tests
  at sizes 1 to 8, and each number has to stand out on its shade, be no smaller than the foot's
  type, and be clear of every line.
- **That the key is a true picture of stacked cubes,** which is compared with a model in three
  dimensions up to size 4, and how full the room is.
- **That a seed makes the puzzle that it always has.** Over 200 are pinned, of every size, with
  seeds up to the largest. Some at each size are pinned with their keys: byte for byte up to size
  10, and above that in all but the thickness of the hexagon's lines. So are the steps for one seed
  at each of their sizes.
- **That stacking the cubes finishes.** It looks for each nook at random, so it has no fixed limit.
- **The command line,** and that each sheet goes to the right file, whether by its name, a link or a
  redirected stream. Sizes outside 1 to 30 are drawn at random, and must leave every file alone.
  A failure's message is compared with what arrived, for shared files, bad paths and a full disk.
  Mixes of names, links and redirections to /dev/null are tried, and so is the line about a seed
  that lacks the level. Giving up on a level is tested with a limit of 5 seeds, as no run of 1,000
  failures is known.
