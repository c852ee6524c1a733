// What a run that succeeds prints and saves, for each mix of options.
import server/scenarios { CommandResult, read_file, run_command }
import ./machine { saved_sheet, with_tool }
import ./samples { key_svg, puzzle_svg, steps_svg }
import ./svg_reader { marks }

// The sheets and the grade

test "the puzzle is printed or saved, and the key is saved" with scenarios {
  (puzzle, key) = (puzzle_svg(3, 7), key_svg(3, 7))
  with_tool(() => {
    expect run_command("--size 3 --seed 7") == CommandResult { stdout: puzzle }
    expect run_command("-n 3 --seed 7 -o puzzle.svg -k key.svg") == CommandResult {}
    expect read_file("puzzle.svg") == puzzle
    expect read_file("key.svg") == key
  })
}

test "the grade is printed in place of the puzzle" with scenarios {
  (arguments, line) = each(
    ("--size 1 --seed 0", "Size 1, seed 0: easy, forced moves place 3 of 3 diamonds"),
    ("--size 4 --seed 7", "Size 4, seed 7: easy, forced moves place 48 of 48 diamonds"),
    ("--seed 20", "Size 4, seed 20: medium, forced moves place 24 of 48 diamonds"),
    ("--size 4 --seed 62", "Size 4, seed 62: hard, forced moves place 0 of 48 diamonds"),
    ("--size 5 --seed 21", "Size 5, seed 21: hard, forced moves place 37 of 75 diamonds"),
    ("--size 7 --seed 972", "Size 7, seed 972: expert, forced moves place 73 of 147 diamonds"),
    ("--size 8 --seed 7", "Size 8, seed 7: easy, forced moves place 192 of 192 diamonds"),
  )
  with_tool(() => {
    expect run_command("{arguments} --grade") == CommandResult { stdout: "{line}\n" }
  })
}

test "with a grade, the usual sheets are still saved to named files" with scenarios {
  (puzzle, key) = (puzzle_svg(4, 7), key_svg(4, 7))
  with_tool(() => {
    graded = run_command("--seed 7 --grade")
    expect run_command("--seed 7 --grade --key alone.svg") == graded
    expect run_command("--seed 7 --grade --out p.svg --key k.svg") == graded
    expect read_file("p.svg") == puzzle and read_file("k.svg") == key
    expect read_file("alone.svg") == key
  })
}

test "the steps are saved beside a printed puzzle or a grade" with scenarios {
  (size, seed, grade) = each(
    (4, u64(7), "easy, forced moves place 48 of 48"),
    (7, u64(972), "expert, forced moves place 73 of 147"),
  )
  with_tool(() => {
    expect run_command("--size {size} --seed {seed} --steps a.svg")
      == CommandResult { stdout: puzzle_svg(size, seed) }
    expect run_command("--size {size} --seed {seed} --grade --steps s.svg")
      == CommandResult { stdout: "Size {size}, seed {seed}: {grade} diamonds\n" }
    for name in ["a.svg", "s.svg"] { expect read_file(name) == steps_svg(size, seed) }
  })
}

test "--level, --grade and --steps combine, and each sheet's foot has the level" with scenarios {
  (puzzle, key) = (puzzle_svg(4, 20), key_svg(4, 20))
  files = "--out p.svg --key k.svg --steps s.svg"
  with_tool(() => {
    expect run_command("--size 4 --seed 20 --level medium --grade {files}")
      == CommandResult { stdout: "Size 4, seed 20: medium, forced moves place 24 of 48 diamonds\n" }
    for (name, usual) in [("p.svg", puzzle), ("k.svg", key), ("s.svg", steps_svg(4, 20))] {
      expect read_file(name) == usual.replace(">Size 4, seed 20<", ">Size 4, seed 20, medium<")
    }
  })
}

// The sheets in chosen shades

test "the puzzle's examples are in the shades that were given" with scenarios {
  svg = """
    <svg xmlns="http://www.w3.org/2000/svg" width="180mm" height="240mm" viewBox="0 0 720 960">
    <title>Diamonds That Become Cubes</title>
    <rect width="720" height="960" fill="white"/>
    <g font-family="Helvetica, Arial, sans-serif" font-size="16" text-anchor="middle" fill="#1d2433">
    <text x="360" y="52" font-size="30" font-weight="bold">Diamonds That Become Cubes</text>
    <text x="360" y="88">Tile the hexagon with diamonds, each made of two small triangles.</text>
    <text x="360" y="110">Every bold edge must separate two diamonds of different directions.</text>
    <text x="360" y="132">There is only one way. Try it flat, or imagine cubes stacked in a corner.</text>
    <g transform="translate(140 868) scale(0.6)"><g stroke="#1d2433" stroke-width="1.2" stroke-linejoin="round"><path class="diamonds" d="M0,-60 0,0 -52,-30 -52,-90Z" fill="#8fd694"/><path class="diamonds" d="M0,-60 52,-90 52,-30 0,0Z" fill="#e06666"/></g><path class="bold" d="M0,0 0,-60" stroke="#1d2433" stroke-width="8" stroke-linecap="round"/></g>
    <text x="140" y="908" font-size="14">Yes: two directions</text><g transform="translate(360 868) scale(0.6)"><g stroke="#1d2433" stroke-width="1.2" stroke-linejoin="round"><path class="diamonds" d="M0,-60 0,0 -52,-30 -52,-90ZM52,-30 52,30 0,0 0,-60Z" fill="#8fd694"/></g><path class="bold" d="M0,0 0,-60" stroke="#1d2433" stroke-width="8" stroke-linecap="round"/></g>
    <text x="360" y="908" font-size="14">No: one direction</text><g transform="translate(580 868) scale(0.6)"><g stroke="#1d2433" stroke-width="1.2" stroke-linejoin="round"><path class="diamonds" d="M0,0 -52,-30 0,-60 52,-30Z" fill="#fff9c4"/></g><path class="bold" d="M0,0 0,-60" stroke="#1d2433" stroke-width="8" stroke-linecap="round"/></g>
    <text x="580" y="908" font-size="14">No: the edge is covered</text>
    <text x="360" y="946" font-size="12">Size 1, seed 0</text>
    </g>
    <svg id="hexagon" x="20" y="152" width="680" height="640" viewBox="-58 -66 116 132"><path class="grid" d="M52,-30 0,0M-52,-30 0,0M0,0 -52,30M0,0 52,30M0,0 0,-60M0,60 0,0" stroke="#aab1bd" stroke-width="1.3"/><path class="rim" d="M0,-60 52,-30 52,30 0,60 -52,30 -52,-30Z" fill="none" stroke="#1d2433" stroke-width="2.5"/><path class="bold" d="M-52,-30 0,0" stroke="#1d2433" stroke-width="8" stroke-linecap="round"/></svg>
    </svg>
    """
  with_tool(() => {
    expect run_command("--size 1 --seed 0 --shades fff9c4,8fd694,e06666")
      == CommandResult { stdout: svg + "\n" }
  })
}

fn diamonds_in(svg: Str, color: Str) -> Int {
  marks(svg).filter(mark => mark.get("fill") == color).sum(path => path.shapes().size)
}

test "the shades combine with the other options, and only the fills and one word change"
    with scenarios {
  arguments = "--size 4 --seed 20 --level medium --grade --key k.svg --steps s.svg"
  with_tool(() => {
    expect run_command(arguments).exit_code == 0
    usual = [("k.svg", saved_sheet("k.svg")), ("s.svg", saved_sheet("s.svg"))]
    expect run_command("{arguments} --shades #FFF9C4,8Fd694,#e06666")
      == CommandResult { stdout: "Size 4, seed 20: medium, forced moves place 24 of 48 diamonds\n" }

    for (name, svg) in usual {
      expect saved_sheet(name)
        == svg
          .replace("#fdf0c8", "#fff9c4")
          .replace("#eda55c", "#8fd694")
          .replace("#5f8fb8", "#e06666")
          .replace("The pale diamonds", "The wide diamonds")
      for color in ["#fff9c4", "#8fd694", "#e06666"] {
        expect diamonds_in(saved_sheet(name), color) == 16
      }
    }
  })
}

test "the key doesn't call vivid yellow tops pale, beside pale sides" with scenarios {
  with_tool(() => {
    expect run_command("--size 4 --seed 7 --shades ffff00,ffb6c1,add8e6 --grade --key k.svg")
      == CommandResult { stdout: "Size 4, seed 7: easy, forced moves place 48 of 48 diamonds\n" }
    expect saved_sheet("k.svg").contains("The wide diamonds face up.")
  })
}

test "the usual shades give the usual sheets" with scenarios {
  (puzzle, key) = (puzzle_svg(5, 21), key_svg(5, 21))
  files = "--out p.svg --key k.svg --steps s.svg"
  with_tool(() => {
    expect run_command("--size 5 --seed 21 --shades fdf0c8,eda55c,5f8fb8 --grade {files}")
      == CommandResult { stdout: "Size 5, seed 21: hard, forced moves place 37 of 75 diamonds\n" }
    expect saved_sheet("p.svg") == puzzle and saved_sheet("k.svg") == key
    expect saved_sheet("s.svg") == steps_svg(5, 21)
  })
}
