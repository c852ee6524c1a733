# Diamonds That Become Cubes

`cubes` makes a printable puzzle: a hexagon of small triangles, with a few bold edges. Tile it with
diamonds so that every bold edge separates two diamonds of different directions. There's only one
way, and no bold edge is spare. The key shades the three directions, and a stack of cubes appears.

Build it with `stet release -o out/cubes`, and then:

    out/cubes > puzzle.svg                                       # a new puzzle of size 4
    out/cubes --size 6 --out puzzle.svg --key key.svg            # a harder one, with its key
    out/cubes --size 4 --seed 7 --out /dev/null --key key.svg    # just the key to an old sheet

Each SVG is one page, for A4 or Letter paper, with its size and seed at the foot. The size is the
number of edges along a side of the hexagon, from 1 to 30. Sizes 3 to 6 suit a pencil, and typically
have 7 to 22 bold edges. Those take no time, and size 30 takes about a second.

It exits with 2 for a wrong command line, and with 1 if it can't write a sheet.

## What's proved
For every size and seed, a puzzle that the program makes has the size that was asked for, and:
- In its key, every small triangle belongs to exactly one diamond.
- No diamond covers a bold edge, and each bold edge separates diamonds of different directions.
- No other tiling fits the bold edges.
- Removing any one bold edge would allow a second tiling.

src/paper.stet states these by dots and distances, and calls none of the program's code.
src/rules.stet states them on the program's grid, and the two are proved to agree. src/solver.stet
explains how thinking in cubes decides them without trying tilings, and src/proofs/ shows why that
works.

It's also proved that:
- Making a puzzle never overflows or panics, unless memory runs out. Once the cubes are stacked,
  choosing the bold edges always finishes.
- A run makes at most one puzzle, and hands it to each sheet with the size and seed that made it.
  The key is only drawn if it's asked for.
- The puzzle's SVG depends on nothing but the size, the seed at its foot and which edges are bold.
  So the order in which they were chosen doesn't show.
- The thickness that's chosen for bold edges is at least three times that of the other lines, and at
  most a fifth of an edge's length. That the sheets are drawn with it is only tested.

The proofs stop at the drawing: none says that a sheet shows what it was handed, or that it's saved.
They rely on the claims of Stet's own libraries.

## What's only tested
- **The drawing.** Tests read puzzles and keys up to size 6 back from the SVG, solve them again with
  a separate flat solver, and check the shading. That solver also checks about 200 puzzles of sizes
  4 to 8 before they're drawn. The drawing's arithmetic is checked for overflow at run time.
- **The rules on the sheet,** word for word, and that each small example fits its caption.
- **That the puzzle gives nothing else away.** Its file is a blank sheet but for the seed and the
  bold edges, which are written in the grid's order.
- **That a reader can see it all,** on both sheets at every size from 1 to 30. The whole hexagon is
  there and nothing is cropped, every line is at least 0.15 mm thick when printed at full scale, and
  bold edges are thick, dark and on top. Each size is tried with one seed, and its puzzle again with
  every edge bold. The shades differ in black and white. These tests work from the SVG's numbers and
  guess the width of text. None runs a real viewer.
- **That the key is a true picture of stacked cubes,** which is compared with a model in three
  dimensions up to size 4, and how full the room is.
- **That a seed makes the puzzle that it always has.** Over 200 are pinned, of every size, with
  seeds up to the largest. Some at each size are pinned with their keys: byte for byte up to size
  10, and above that in all but the thickness of the hexagon's lines.
- **That stacking the cubes finishes.** It looks for each nook at random, so it has no fixed limit.
- **The command line,** and that each sheet goes to the right file, whether by its name, a link or a
  redirected stream. Sizes outside 1 to 30 are drawn at random, and must leave every file alone.
