# Reviews
The owner has settled all nine questions below. NOTES.md has the rules as they now stand.

## 2027-01-08, at f528dbb
No bug was found.

### What was tried
- **Puzzles and steps.** 1,245 runs, at every size and with seeds up to the largest, were read back
  from the SVG by a separate checker. It checked each key's tiling, bold edges and colours. Up to
  size 5 it found one answer and no spare edge. Up to size 8 it replayed every number and dot, and
  got the same order, level and count. Two of the puzzles were expert.
- **Levels.** 270 searches, over every size and level, both fresh and from a seed, some wrapping to
  0. Each gave the first seed of its level, which made the puzzle again without `--level`.
- **Old sheets.** With no `--shades`, or the usual ones, one seed at each size gave the same bytes
  as the build before `--shades`.
- **The command line.** Malformed shades, sizes and seeds; links, pipes and redirected streams; a
  full output; and a write that was cut short, which left the old sheets whole.
- **The look.** Sheets of sizes 1 to 30 in Chromium, some in the darkest and closest shades that are
  allowed, and two in grey. Nothing was printed on paper.

### For the owner to decide
Each of these was seen, and could hurt a user. None is counted as a bug, since the notes allow it or
an owner could have wanted it.
1. **Should the program warn about black-and-white printing?** `--size 4 --seed 7 --key k.svg` with
   `--shades ffff00,ff0000,0000ff` exits with 0. In grey, both side faces are nearly black, and the
   bold edges between them can hardly be seen. With `ff8080,60c060,80a8ff`, the three faces are
   nearly one grey. README.md warns of this, but the program and `--help` don't.
2. **Should common dark crayons be refused?** Purple `800080`, brown `8b4513` and mid blue `1565c0`
   exit with 2, though the ticket is about "whichever three crayons are in the box". Yet
   `--size 10 --seed 7 --shades ffff00,0000e4,0000ff --key k.svg` is accepted, and its upright bold
   edges are dim. Their contrast on `0000e4` is 1.6 to 1, and on the refused `1565c0` it's 2.7 to 1.
   Also, at size 11, `ffff00,ff0000,0000ff` makes a puzzle, but asking for its key is refused.
3. **Should the key always say "wide" with chosen shades?** `--shades ffff00,ffb6c1,add8e6` gives
   vivid yellow tops, with pale pink and pale blue sides, under "The pale diamonds face up". That
   keeps the rule in NOTES.md, but a child could take it to mean the sides.
4. **Should a key be saved over a piped puzzle?** `cubes --seed 1 --key a.svg | tee a.svg` exits
   with 0, and left the answer in a.svg in all 20 tries. NOTES.md names this gap.
5. **Should a puzzle be left beside another's key?** After `--seed 1 -o p -k k --steps s`, running
   `--seed 2 -o p -k missing/k --steps s` exits with 1 and leaves the new p beside the old s. The
   message doesn't say that the steps were skipped. Two runs at once with `-o p -k k` left one's
   puzzle beside the other's key in 13 of 40 tries, with no message. The feet show the difference.
6. **Should /dev/null count as one file?** README.md uses `--out /dev/null` to drop the puzzle. But
   `--out /dev/null --key /dev/null --steps s.svg` exits with 2, and saves no steps.
7. **Should a malformed option be refused even if it's given again?** `--shades bad --shades
   fff9c4,8fd694,e06666` exits with 0, though the ticket refuses a value in any other form.

## 2027-01-08, a second review, at f3983af
No bug was found. This one looked where the first didn't, and used the release build.

### What was tried
- **One answer and no spare edge, above size 5.** A separate flat solver read 379 puzzles of sizes 6
  to 16 from the SVG, 15 or more of them expert. Each had only its key as an answer, and a second
  tiling without any one bold edge. Above size 16, this wasn't tried.
- **Rare levels and slow seeds.** Seeds 0 to 9,999 were graded at each size from 3 to 8, with no
  crash. The longest wait for a level was 123 seeds, of the 1,000 allowed. Each of 100 puzzles of
  size 30 took under a second.
- **Old sheets.** 140 puzzles and their keys, of every size, matched an early build, 43407c5: byte
  for byte up to size 10, and above that in all but the thickness of the lines.
- **Printing.** Chromium printed six sheets to PDF, each on one Letter page at full scale. The steps
  of size 8 still fit in a wider font, DejaVu Sans, even with three digits in a ring. Nothing was
  printed on paper.
- **Stopping a run.** 196 runs were ended by SIGINT, SIGTERM or SIGKILL. Each left every sheet
  whole, either old or new, and no stray file was there at the end.
- **Files and options.** Joined options; names that are 255 bytes long, not UTF-8 or like an option;
  folders, link loops, named pipes, terminals, closed streams and appending; odd ways to write a
  seed; and shades on each side of their limits. All ran as root, so a file that the user may not
  write wasn't tried.

### For the owner to decide
These follow the seven above. Each was seen, and the notes allow it.

8. **Should `--level` say when it passes the given seed?** A leader who makes a class set with
   `--size 4 --level hard --seed N`, for N from 1 to 30, gets only four different puzzles. Seventeen
   of the sheets are seed 44. Only the feet show it, and README.md doesn't warn of repeats. Without
   `--seed`, none of 50 such sets had a repeat.
9. **Should `--grade --key` need a seed or `--out`?** With neither, `--grade --key k.svg` exits with
   0, and replaces k.svg with the key to a fresh puzzle that's neither printed nor saved. Likewise,
   after `--size 6 --seed 7 -o p.svg -k k.svg`, forgetting the size in `--seed 7 -o /dev/null -k
   k.svg` replaces the right key with one of size 4. Either key can be made again from its puzzle's
   foot.
