# Notes

## Rules that must always hold
1. In the key, every small triangle belongs to exactly one diamond.
2. In the key, no diamond covers a bold edge, and each bold edge separates diamonds of different
   directions.
3. Only one tiling fits the clues. A tiling fits them only if no diamond covers a bold edge, and the
   two diamonds beside each bold edge have different directions. That goes for a second tiling too.
4. Removing any one bold edge would allow a second tiling. The bold edges needn't be the fewest
   possible.
5. The key looks like cubes stacked in a corner, with one shade for each direction.
6. The puzzle, its key and its steps show the same bold edges, and the puzzle gives nothing else
   away. Its foot is the exception. That has the level if one was asked for, and the seed, from
   which anyone who has the program can make the key. The seed stays on the puzzle, since that's the
   sheet that a leader still has when the key is lost.
7. The same size and seed always make the same puzzle, so a lost key can be made again. The size and
   seed at a foot do so without `--level`.
8. The rules and examples on the sheet teach the rule that the puzzle was made by.
9. At every size that's accepted, a reader with the printed page can see the whole hexagon, and can
   tell every bold edge from the other lines. On every sheet, every line is at least 0.15 mm thick.
   A bold edge is at least three times as thick as any other line near it, the rim included, and no
   thicker than a fifth of its length.
10. Every numbered diamond follows from the bold edges and the lower numbers alone, by the move that
    the sheet shows.
11. A puzzle's level is true, in whatever order a solver makes the moves.
12. Each number is inside its diamond, touches no line, shows on its shade in black and white, and
    is in type no smaller than the foot's.
13. On every sheet that's made, each diamond has exactly the colour that was given for its
    direction.
14. Runs without `--shades`, or with `fdf0c8,eda55c,5f8fb8`, give the sheets that they always have,
    byte for byte.
15. No sheet is made with a shade on which the bold edges have less than 2 to 1 contrast, by the
    WCAG 2 ratio of relative luminance.
16. When saving fails, the message names every output that was asked for and not written, and says
    of none that was written that it wasn't.

In rules 10 and 11:
- A diamond inside the hexagon is *open* if both its triangles are free, it covers no bold edge, and
  it wouldn't meet a placed diamond of its own direction across a bold edge.
- A *forced move* places the only open diamond on some free triangle.
- A *trial* takes a free triangle, and tries each of its open diamonds, followed by forced moves
  alone. If all but one lead to a free triangle with no open diamond, it places that one, and
  nothing else.
- A puzzle is `easy` if forced moves alone finish it, and `expert` if forced moves and trials
  together can't. Otherwise it's `medium` if forced moves alone place at least half of the diamonds,
  and `hard` if they don't.

## Other rules that a user would notice
- The stack fills between a third and two thirds of the room, rounded up, so it's never empty. At
  size 1 it's always the one cube.
- A bold edge is never on the rim, since it needs a diamond on each side.
- The size is from 1 to 30, but from 1 to 8 with `--grade` or `--steps`, and from 3 to 8 with
  `--level`. Any other whole number is refused at once, with exit code 2 and a message that gives
  the range for the options that were given. So is any level but `easy`, `medium` or `hard`, with
  those words. Nothing is printed, and no file is made or changed.
- If an option is given more than once, the last one counts.
- The hexagon always fills the same space, so its lines get thinner as the size grows, until they
  reach 0.15 mm. From size 22, the rim is no thicker than the lines inside it.
- A new puzzle's seed is below a million, so that it's easy to copy, even with `--level`. `--seed`
  takes any unsigned 64-bit number.
- `--level` makes the first puzzle of that level from `--seed` on, and 0 follows the largest seed.
  If 1,000 seeds in a row fail, it says so and exits with 1, saving nothing.
- If it moves on from a given `--seed`, a line on standard error says so, before anything is saved.
  That line is left out if it would land in a sheet's file or pipe, as with `> a.svg 2>&1` (rule
  14). A terminal always gets it.
- Each sheet's foot gives the level only with `--level`. The steps always name it, under the title.
- `--grade` prints its line in place of the puzzle, and sheets with named files are still saved. The
  count is of the diamonds that are placed before any trial.
- Each step is a forced move if there is one, and otherwise a trial, whose number is ringed, with a
  dot in the triangle that was tried. If both of its triangles would do, the dot is in the one that
  points left.
- Where there's a choice, a step places the diamond whose centre is nearest to the last one's, or at
  first to the hexagon's. Of two that are as near, it takes the higher, and then the one on the
  left.
- For an expert puzzle, the numbers stop when neither move is left, and the sheet says so. The rest
  of the key is still shaded.
- `--out`, `--key` and `--steps` replace files that exist. The order is puzzle, key, steps and then
  the grade's line, and a failure stops the rest. If two would go to one file, it keeps the earlier,
  and the command exits with 2. That includes links, hard links and redirected streams, as in
  `--key a.svg > a.svg`. It can't see through a pipe, so with `--key a.svg | tee a.svg` one sheet is
  lost.
- Any number of outputs may go to /dev/null, by name, link or redirection. A closed standard output
  isn't /dev/null, and printing to it fails.
- If the key or the steps aren't saved, an older sheet in that file stays there, beside the new
  puzzle.
- A sheet counts as not saved if the disk fails before confirming it, even if its file looks new.
- If the reader of standard output has gone, as with `| head`, the run ends there by SIGPIPE, with
  no message.
- Shades that would break a rule above are refused at once, with exit code 2, and are never
  adjusted. Lightness and distance are measured in Oklab, where black to white is 1.
  - A shade on which the bold edges' `#1d2433` has under 2 to 1 contrast is too dark for any sheet
    (rule 15).
  - From size 11, the key's bold edges are under 1 mm thick. So there each shade also has to be 0.3
    lighter than they are (rule 9).
  - Two shades within 0.04 of each other are too alike for the key and the steps (rule 5). Hue
    counts as well as lightness. The puzzle alone can have them.
  - `--grade` with no named file makes no sheet, so it takes any three colours.
- A number, its ring and its dot are white on a shade that prints as a grey below 100 of 255, such
  as pure red or teal, and otherwise black (rule 12). That grey is 30% red, 59% green and 11% blue.
- The key says "The pale diamonds face up" only with the usual three shades, in their usual order.
  Otherwise it says "The wide diamonds face up" (rule 8).
