// Which seed a run uses, and what it says about it.
import server/scenarios { CommandResult, read_file, run_command, write_file }
import ./machine { with_tool }
import ./main { command }
import ./samples { key_svg, puzzle_svg }
import ./svg_reader { seed_at_foot }

// Given and fresh seeds

test "a seed of any length reaches both sheets, at size 4 unless one is given" with scenarios {
  seed = each(u64(0), 0x1_0000_0007, u64.max_value())
  (puzzle, key) = (puzzle_svg(4, seed), key_svg(4, seed))
  with_tool(() => {
    expect run_command("--seed {seed} --key key.svg") == CommandResult { stdout: puzzle }
    expect read_file("key.svg") == key
  })
}

test "a new puzzle's seed makes it again, with its key" with scenarios {
  with_tool(() => {
    first = run_command("").stdout
    seed = seed_at_foot(first)
    expect first.contains(">Size 4, seed {seed}<")
    expect seed < 1_000_000
    expect run_command("--seed {seed} --key key.svg") == CommandResult { stdout: first }
    expect read_file("key.svg") == key_svg(4, seed)
    expect run_command("").stdout != first
  })
}

// The search for a level

test "a level is found from the seed on, and 0 follows the largest seed" with scenarios {
  set_time_limit(120s)
  (arguments, line, stderr) = each(
    ("-n 4 --seed 20 --level medium", "Size 4, seed 20: medium, forced moves place 24 of 48", ""),
    (
      "-n 7 --seed 972 --level hard",
      "Size 7, seed 977: hard, forced moves place 48 of 147",
      "cubes: seed 972 isn't hard, so this is seed 977\n",
    ),
    (
      "-n 8 --seed 18446744073709551615 --level easy",
      "Size 8, seed 7: easy, forced moves place 192 of 192",
      "cubes: seed 18446744073709551615 isn't easy, so this is seed 7\n",
    ),
  )
  with_tool(() => {
    expect run_command("{arguments} --grade")
      == CommandResult { stdout: "{line} diamonds\n", stderr }
  })
}

test "a leader is told when the level moves on from the seed" with scenarios {
  with_tool(() => {
    expect run_command("--size 4 --level hard --seed 14 --grade") == CommandResult {
      stdout: "Size 4, seed 44: hard, forced moves place 21 of 48 diamonds\n",
      stderr: "cubes: seed 14 isn't hard, so this is seed 44\n",
    }
  })
}

test "a sheet has the seed that was given, or else one line says which it has" (seed: u64)
    with scenarios {
  set_time_limit(120s)
  level = each("easy", "medium", "hard")
  with_tool(() => {
    made = run_command("-n 3 --seed {seed} --level {level}")
    found = seed_at_foot(made.stdout)
    note = "cubes: seed {seed} isn't {level}, so this is seed {found}\n"
    expect made.exit_code == 0 and made.stderr == if found == seed { "" } else { note }
  })
}

test "with a level, the sheets are those of the seed at their foot, but for its name"
    with scenarios {
  level = each("easy", "medium", "hard")
  arguments = each("", "--seed 100")
  with_tool(() => {
    made = run_command("-n 3 {arguments} --level {level} --key k.svg")
    seed = seed_at_foot(made.stdout)
    (plain, named) = (">Size 3, seed {seed}<", ">Size 3, seed {seed}, {level}<")
    (puzzle, key) = (puzzle_svg(3, seed), key_svg(3, seed))
    is_moved = not arguments.is_empty() and seed != 100
    stderr = if is_moved { "cubes: seed 100 isn't {level}, so this is seed {seed}\n" } else { "" }
    expect made == CommandResult { stdout: puzzle.replace(plain, named), stderr }
    expect read_file("k.svg") == key.replace(plain, named)
    expect run_command("-n 3 --seed {seed} --grade").stdout.contains(": {level},")
    expect seed < 1_000_000
  })
}

test "even the last seed that a fresh search could try is below a million" {
  options = Options {
    size: 3,
    seed: none,
    out: none,
    key: none,
    steps: none,
    level: :hard,
    grade: false,
  }

  expect choose_seed(options, max_tries) < 1_000_000
  expect Random.below.calls.map(call => call.args.n) == [999_001]
}

test "if too many seeds in a row fail, it says so and saves nothing" with scenarios {
  set_time_limit(120s)
  expect max_tries == 1000
  scenarios.run(() => command(5), autostart: false, () => {
    // Seed 977 is the sixth from 972, and the fifth from 973.
    write_file("p.svg", "an old puzzle\n")
    expect run_command("-n 7 --seed 972 --level hard --grade --out p.svg --key k.svg")
      == CommandResult {
        exit_code: 1,
        stderr: "cubes: 5 seeds in a row from 972 made no hard puzzle of size 7\n",
      }

    expect read_file("p.svg") == "an old puzzle\n" and read_file("k.svg") is none
    expect seed_at_foot(run_command("-n 7 --seed 973 --level hard").stdout) == 977
  })
}
