# Notes

## Rules that must always hold
1. In the key, every small triangle belongs to exactly one diamond.
2. In the key, no diamond covers a bold edge, and each bold edge separates diamonds of different
   directions.
3. Only one tiling fits the clues. A tiling fits them only if no diamond covers a bold edge, and the
   two diamonds beside each bold edge have different directions. That goes for a second tiling too.
4. Removing any one bold edge would allow a second tiling. The bold edges needn't be the fewest
   possible.
5. The key looks like cubes stacked in a corner, with one shade for each direction.
6. The puzzle and its key show the same bold edges, and the puzzle gives nothing else away. The seed
   at its foot is the exception, as anyone who has the program can make the key from it. It stays on
   the puzzle, since that's the sheet that a leader still has when the key is lost.
7. The same size and seed always make the same puzzle, so a lost key can be made again.
8. The rules and examples on the sheet teach the rule that the puzzle was made by.
9. At every size that's accepted, a reader with the printed page can see the whole hexagon, and can
   tell every bold edge from the other lines. On both sheets, every line is at least 0.15 mm thick.
   A bold edge is at least three times as thick as any other line near it, the rim included, and no
   thicker than a fifth of its length.

## Other rules that a user would notice
- The stack fills between a third and two thirds of the room, rounded up, so it's never empty. At
  size 1 it's always the one cube.
- A bold edge is never on the rim, since it needs a diamond on each side.
- The size is from 1 to 30. Any other whole number is refused at once, with exit code 2 and a
  message that gives the range. Nothing is printed, and no file is made or changed.
- The hexagon always fills the same space, so its lines get thinner as the size grows, until they
  reach 0.15 mm. From size 22, the rim is no thicker than the lines inside it.
- A new puzzle's seed is below a million, so that it's easy to copy. `--seed` takes any unsigned
  64-bit number.
- `--out` and `--key` replace files that exist. The puzzle is written first, and stays if the key
  can't be saved. If both name one file, it keeps the puzzle, and the command exits with 2. That
  includes links, hard links and redirected streams, as in `--key a.svg > a.svg`. It can't see
  through a pipe, so with `--key a.svg | tee a.svg` one sheet is lost.
- If the key can't be saved, an older key in that file stays there, beside the new puzzle.
- Puzzles aren't graded. The size is the only control over difficulty.
