# Notes

## Open questions about the spec
- **Does a second tiling have to keep the rule about directions?** I took it that it does. A tiling
  "fits the clues" if no diamond covers a bold edge *and* the two diamonds beside each bold edge
  have different directions. A solver who uses only the first half may find several tilings.
- **Is a puzzle's number of bold edges the smallest possible?** I took it that it needn't be. None
  can be removed, but another choice of edges for the same stack may have fewer.

## Rules that must always hold
1. In the key, every small triangle belongs to exactly one diamond.
2. In the key, no diamond covers a bold edge, and each bold edge separates diamonds of different
   directions.
3. Only one tiling fits the clues.
4. Removing any one bold edge would allow a second tiling.
5. The key looks like cubes stacked in a corner, with one shade for each direction.
6. The puzzle and its key show the same bold edges, and the puzzle gives nothing else away.
7. The same size and seed always make the same puzzle, so a lost key can be made again.
