// What a run saves, and what it says when it can't. The scripts in test/ try links and streams.
import server/scenarios { CommandResult, read_file, run_command, write_file }
import ./machine { expect_only_saves, saved_sheet, with_tool }
import ./samples { key_svg, puzzle_svg, steps_svg }
import ./svg_reader { seed_at_foot }

test "a sheet replaces all of a longer file, so nothing of an old key is left in it"
    with scenarios {
  (puzzle, key) = (puzzle_svg(1, 1), key_svg(1, 1))
  with_tool(() => {
    for name in ["a.svg", "b.svg"] { write_file(name, key_svg(4, 1)) }
    expect run_command("-n 1 --seed 1 --out a.svg --key b.svg") == CommandResult {}
    expect read_file("a.svg") == puzzle and read_file("b.svg") == key
  })
}

test "throwing away two sheets keeps the third" with scenarios {
  with_tool(() => {
    expect run_command("--size 4 --seed 7 --out /dev/null --key /dev/null --steps s.svg --grade")
      == CommandResult { stdout: "Size 4, seed 7: easy, forced moves place 48 of 48 diamonds\n" }
    expect read_file("s.svg") == steps_svg(4, 7)
  })
}

const no_puzzle = "the puzzle wasn't saved"
const no_key = "the key wasn't saved"
const no_steps = "the steps weren't saved"
const no_grade = "the grade wasn't printed"

// Expects nothing but this message. Of p.svg for the puzzle and k.svg for the key, `saved` has
// those that should be written first.
fn expect_stopped(files: Str, exit_code: u8, message: Str, saved: [Str]) {
  (arguments, size, given_seed) = each<(Str, Int, u64?)>(
    ("", 4, none),
    ("-n 2 --seed 1", 2, 1),
    ("--seed 2", 4, 2),
    ("--size 4 --seed 7", 4, 7),
  )
  expect_only_saves(saved, () => {
    write_file("file", "not a folder")
    expect run_command("{arguments} {files}")
      == CommandResult { exit_code, stderr: "cubes: {message}\n" }
    for file in saved {
      svg = saved_sheet(file)
      seed = given_seed else seed_at_foot(svg)
      expect svg == if file == "p.svg" { puzzle_svg(size, seed) } else { key_svg(size, seed) }
    }
  })
}

test "a bad path keeps what came before it, and stops and names the rest" with scenarios {
  (bad, reason) = each(
    ("missing/p.svg", "no such file or folder"),
    ("missing/k.svg", "no such file or folder"),
    ("file/k.svg", "it isn't a folder"),
  )
  (files, saved, unwritten) = each(
    ("--out {bad}", "", "{no_puzzle}"),
    ("--out {bad} --grade", "", "{no_puzzle} and {no_grade}"),
    ("--out {bad} --key k.svg", "", "{no_puzzle} and {no_key}"),
    ("--out {bad} --key k.svg --grade", "", "{no_puzzle}, {no_key} and {no_grade}"),
    (
      "--out {bad} --key k.svg --steps s.svg --grade",
      "",
      "{no_puzzle}, {no_key}, {no_steps} and {no_grade}",
    ),
    ("--key {bad} --grade", "", "{no_key} and {no_grade}"),
    ("--out p.svg --key {bad}", "p.svg", "{no_key}"),
    ("-o p.svg -k {bad} --steps s.svg", "p.svg", "{no_key} and {no_steps}"),
    ("-o p.svg -k {bad} --steps s.svg --grade", "p.svg", "{no_key}, {no_steps} and {no_grade}"),
    ("-o p.svg -k k.svg --steps {bad} --grade", "p.svg k.svg", "{no_steps} and {no_grade}"),
  )
  expect_stopped(files, 1, "\"{bad}\": {reason}, so {unwritten}", saved.words().list())
}

test "the key never replaces the puzzle, and nothing follows it" with scenarios {
  (later, unwritten) = each(
    ("", "{no_key}"),
    ("--grade", "{no_key} and {no_grade}"),
    ("--steps s.svg", "{no_key} and {no_steps}"),
    ("--steps s.svg --grade", "{no_key}, {no_steps} and {no_grade}"),
  )
  files = "--out p.svg --key {each("p.svg", "./p.svg")} {later}"
  expect_stopped(files, 2, "--key is the same file as --out, so {unwritten}", ["p.svg"])
}

test "the steps never replace the puzzle or the key, and no grade follows" with scenarios {
  (file, earlier) = each(("p.svg", "--out"), ("k.svg", "--key"))
  message = "--steps is the same file as {earlier}, so {no_steps} and {no_grade}"
  expect_stopped("--grade --out p.svg --key k.svg --steps {file}", 2, message, ["p.svg", "k.svg"])
}

// Each file is "" if its option is left out. What arrived is judged by the files and the output.
fn expect_missing_outputs_named(out: Str, key: Str, steps: Str, has_grade: Bool) {
  var arguments = if has_grade { "-n 1 --seed 0 --grade" } else { "-n 1 --seed 0" }
  for (option, file) in [("--out", out), ("--key", key), ("--steps", steps)] {
    if not file.is_empty() { arguments.add(" {option} {file}") }
  }

  result = run_command(arguments)
  puzzle = puzzle_svg(1, 0)
  is_missing = [
    ("puzzle", lacks(out, puzzle) or out == "" and not has_grade and result.stdout != puzzle),
    ("key", lacks(key, key_svg(1, 0))),
    ("steps", lacks(steps, steps_svg(1, 0))),
    ("grade", has_grade and not result.stdout.starts_with("Size 1, seed 0: easy")),
  ]

  expect is_missing.map(((name, _)) => (name, result.stderr.contains("the {name} w"))) == is_missing
  expect (result.exit_code != 0) == is_missing.any(output => output.1)
}

fn lacks(file: Str, svg: Str) -> Bool { not file.is_empty() and read_file(file) != svg }

test "wherever the outputs go, the message names just those that didn't arrive" with scenarios {
  [out, key, steps] = ["p", "k", "s"].map(own => each("", own, "shared", "no/a", "file/a"))
    else panic("not three files")
  has_grade = each(false, true)
  with_tool(() => {
    write_file("file", "not a folder")
    expect_missing_outputs_named(out, key, steps, has_grade)
  })
}

test "whenever the disk fills up, the message names just what didn't arrive" with scenarios {
  free_bytes = 500 * each(0..16)
  with_tool(() => {
    scenarios.main_host().edit_disk(disk => { disk.free_bytes = free_bytes })
    expect_missing_outputs_named("p", "k", "s", has_grade: true)
  })
}
