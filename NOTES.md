# Notes

## Open questions about the spec
- **Does a second tiling have to keep the rule about directions?** I took it that it does. A tiling
  "fits the clues" if no diamond covers a bold edge *and* the two diamonds beside each bold edge
  have different directions. A solver who uses only the first half will nearly always find several
  tilings, as in 738 of 740 puzzles of sizes 3 to 6.
- **Is a puzzle's number of bold edges the smallest possible?** I took it that it needn't be. None
  can be removed, but another choice of edges for the same stack may have fewer.
- **Should there be a lower limit on the size?** The spec gives none, so up to 20,000 is accepted,
  with no warning. But the hexagon always fills one page. At size 30 an edge is under 3 mm long, and
  at size 85 under 1 mm, so those can only be read by zooming in. Several hundred would take hours.
- **Should the seed be on the puzzle?** It is, so that a lost key can be made again. So a student
  who has the program can make the key too. It could be on the key alone.

## Rules that must always hold
1. In the key, every small triangle belongs to exactly one diamond.
2. In the key, no diamond covers a bold edge, and each bold edge separates diamonds of different
   directions.
3. Only one tiling fits the clues.
4. Removing any one bold edge would allow a second tiling.
5. The key looks like cubes stacked in a corner, with one shade for each direction.
6. The puzzle and its key show the same bold edges, and the puzzle gives nothing else away. The seed
   at its foot is the exception, as anyone who has the program can make the key from it.
7. The same size and seed always make the same puzzle, so a lost key can be made again.
8. The rules and examples on the sheet teach the rule that the puzzle was made by.
9. A reader can see the whole hexagon, and can tell every bold edge from the other lines. On
   paper, that's for the sizes that suit a pencil.

## Other rules that a user would notice
- The stack fills between a third and two thirds of the room, rounded up, so it's never empty. At
  size 1 it's always the one cube.
- A bold edge is never on the rim, since it needs a diamond on each side.
- Sizes up to 20,000 are accepted, as that's about the most whose edges fit in a Set. Time grows
  faster than the fourth power of the size, so a size of several hundred would take hours.
- A new puzzle's seed is below a million, so that it's easy to copy. `--seed` takes any unsigned
  64-bit number.
- `--out` and `--key` replace files that exist. The puzzle is written first, and stays if the key
  can't be saved. If both name one file, it keeps the puzzle, and the command exits with 2. That
  includes links, hard links and redirected streams, as in `--key a.svg > a.svg`. It can't see
  through a pipe, so with `--key a.svg | tee a.svg` one sheet is lost.
- If the key can't be saved, an older key in that file stays there, beside the new puzzle.
- Puzzles aren't graded. The size is the only control over difficulty.
