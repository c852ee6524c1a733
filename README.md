# Diamonds That Become Cubes

`cubes` makes a printable puzzle: a hexagon of small triangles, with a few bold edges. Tile it with
diamonds so that every bold edge separates two diamonds of different directions. There's only one
way, and no bold edge is spare. The key shades the three directions, and a stack of cubes appears.

Build it with `stet release -o out/cubes`, and then:

    out/cubes > puzzle.svg                                       # a new puzzle of size 4
    out/cubes --size 6 --out puzzle.svg --key key.svg            # a harder one, with its key
    out/cubes --size 4 --seed 7 --out /dev/null --key key.svg    # just the key to an old sheet

Each SVG is one page, for A4 or Letter paper, with its size and seed at the foot. The size is the
number of edges along a side of the hexagon. Sizes 3 to 6 suit a pencil, and typically have 7 to 22
bold edges. Those take no time, size 50 takes a few seconds, and size 85 about a minute.

It exits with 2 for a wrong command line, and with 1 if it can't write a sheet.

## What's proved
For every size and seed, a puzzle that the program makes has the size that was asked for, and:
- In its key, every small triangle belongs to exactly one diamond.
- No diamond covers a bold edge, and each bold edge separates diamonds of different directions.
- No other tiling fits the bold edges.
- Removing any one bold edge would allow a second tiling.

src/rules.stet states these flat, with no mention of cubes. src/solver.stet explains how thinking
in cubes decides them without trying tilings, and src/proofs/ shows why that works.

## What's only tested
- The grid's geometry, such as which edges make a triangle, which the proofs share with the code.
  They also assume that its arithmetic doesn't overflow, which is checked at run time. On sample
  puzzles up to size 4, a separate brute-force solver checks the four rules above without it.
- The drawing. Tests read small puzzles and keys back from the SVG, solve them again, and check the
  shading.
- That the key is a true picture of stacked cubes, which is compared with a model in three dimensions.
- That a seed always makes the same puzzle, that making one finishes, and the command line.
