# Notes

## Rules that must always hold
1. The key fits the bold edges, and no other tiling does. A tiling *fits* if every small triangle
   belongs to exactly one diamond, no diamond covers a bold edge, and each bold edge separates
   diamonds of different directions.
2. Removing any one bold edge would let a second tiling fit. The bold edges needn't be the fewest
   possible.
3. The key looks like cubes stacked in a corner. On every sheet, each diamond has exactly the colour
   that was given for its direction. No key or steps are made with two shades under 0.04 apart in
   Oklab, where black to white is 1, and hue counts as well as lightness.
4. The puzzle, its key and its steps show the same bold edges, and the puzzle gives nothing else
   away, except at its foot. That has the level if one was asked for, and the seed.
5. A size and a seed always make the same puzzle, and in the usual shades the same sheets, byte for
   byte. So a lost key can be made again from the puzzle's foot, without `--level`.
6. The rules and examples on the sheet teach the rule that the puzzle was made by.
7. At every size that's accepted, a reader with the printed page can see the whole hexagon, and can
   tell every bold edge from the other lines. On every sheet, every line is at least 0.15 mm thick.
   A bold edge is at least three times as thick as any other line near it, the rim included, and no
   thicker than a fifth of its length.
8. No sheet is made with a shade on which the bold edges' `#1d2433` has less than 2 to 1 contrast,
   by the WCAG 2 ratio. Where they're under 1 mm thick, as on a key above size 10, each shade is
   also at least 0.3 lighter than they are in Oklab.
9. Each number is inside its diamond, touches no line, shows on its shade in black and white, and
   is in type no smaller than the foot's.
10. Every numbered diamond follows from the bold edges and the lower numbers alone, by the move that
    the sheet shows.
11. A puzzle's level is true, in whatever order a solver makes the moves.
12. When saving fails, the message names every output that was asked for and not written, and says
    of none that was written that it wasn't.

In rules 10 and 11:
- A diamond inside the hexagon is *open* if both its triangles are free, it covers no bold edge, and
  it wouldn't meet a placed diamond of its own direction across a bold edge.
- A *forced move* places the only open diamond on some free triangle.
- A *trial* takes a free triangle, and tries each of its open diamonds, followed by forced moves
  alone. If all but one lead to a free triangle with no open diamond, it places that one, and
  nothing else.
- A puzzle is `easy` if forced moves alone finish it, and `expert` if forced moves and trials
  together can't. Otherwise it's `medium` if forced moves alone place at least half of the diamonds,
  and `hard` if they don't.

## Other rules that a user would notice
### The command line
- If an option is given more than once, the last one counts.
- A wrong command line is refused at once: no sheet is printed, and no file is made or changed. The
  message for a size gives the range for the options that were given, and the one for a level gives
  the three that can be asked for.
- `--grade` with no named file makes no sheet, so it takes any three colours.

### Seeds and puzzles
- `--seed` takes any unsigned 64-bit number. A fresh seed is below a million, even with `--level`.
- In the search for a level, 0 follows the largest seed. A search that gives up saves nothing.
- The line that says that `--level` moved on comes before anything is saved. It's left out if it
  would land in a sheet's file or pipe, as with `> a.svg 2>&1` (rule 5). A terminal always gets it.
- The stack fills between a third and two thirds of the room, rounded up, so it's never empty. At
  size 1 it's always the one cube.
- A bold edge is never on the rim, since it needs a diamond on each side.

### The sheets
- Each sheet's foot gives the level only with `--level`. The steps always name it, under the title.
- The key says "The pale diamonds face up" only with the usual three shades, in their usual order.
  Otherwise it says "The wide diamonds face up" (rule 6).
- Each step is a forced move if there is one, and otherwise a trial. The grade counts the steps
  before the first trial.
- Where there's a choice, a step places the diamond whose centre is nearest to the last one's, or at
  first to the hexagon's. Of two that are as near, it takes the higher, and then the one on the
  left.
- If both triangles of a trial's diamond would do, the dot is in the one that points left.
- For an expert puzzle, the numbers stop when neither move is left, and the sheet says so. The rest
  of the key is still shaded.
- A number, its ring and its dot are white on a shade that prints as a grey below 100 of 255, such
  as pure red or teal, and otherwise black (rule 9). That grey is 30% red, 59% green and 11% blue.

### Saving
- The order is puzzle, key, steps and then the grade's line. A sheet replaces a file that exists. If
  a run stops first, the older sheet stays in that file, even beside a new puzzle.
- If two outputs would go to one file, it keeps the earlier. That includes links, hard links and
  redirected streams, as in `--key a.svg > a.svg`. The program can't see through a pipe, so with
  `--key a.svg | tee a.svg` one sheet is lost.
- A link or a redirection to /dev/null counts as /dev/null. A closed standard output doesn't, and
  printing to it fails.
- A sheet counts as not saved if the disk fails before confirming it, even if its file looks new.
- If the reader of standard output has gone, as with `| head`, the run ends there by SIGPIPE, with
  no message.
