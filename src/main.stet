// cubes [--size N] [--seed N] [--out FILE] [--key FILE] [--steps FILE] [--level LEVEL] [--grade]
//   [--shades TOP,LEFT,RIGHT]
import cli
import io
import system
import ./grid { Hexagon, SideLength, max_size }
import ./outputs { Output }
import ./puzzle { Puzzle }
import ./shades { Shades, form_of_shades, usual_shades }
import ./sheet
import ./solution { Level, Solution, first_seed_of, level_at, max_solved_size }

// A fresh seed is short, so that it's easy to copy from a printed sheet.
const fresh_seeds = 1_000_000

// The search for a level gives up after this many seeds in a row.
const max_tries = 1000

type Tries = Int where 1 <= it <= max_tries

// An expert puzzle is too rare to ask for.
table Choice | level: Level {
  easy       | :easy
  medium     | :medium
  hard       | :hard
}

// Makes a puzzle in which a hexagon is tiled with diamonds, and the answer looks like stacked
// cubes.
data Options {
  size: SideLength = 4,  // edges along each side of the hexagon; 3 to 6 suit a pencil
  seed: u64?,            // make an old puzzle again; give --size too, as both are at its foot
  out: cli.File?,        // save the puzzle's SVG here, instead of printing it
  key: cli.File?,        // also save the shaded answer's SVG here
  steps: cli.File?,      // also save a worked solution's SVG here; for sizes 1 to 8
  level: Choice?,        // make the first puzzle of this level, from the seed on; for sizes 3 to 8
  grade: Bool,           // print the puzzle's level instead of the puzzle; for sizes 1 to 8

  // a cube's colours, each six hexadecimal digits, and not too dark or alike
  shades: Shades = usual_shades,
}

Options is cli.Cli {
  size as "-n --size",
  out as "-o --out",
  key as "-k --key",
  level as "--level",
  shades as "--shades TOP,LEFT,RIGHT"
}

// Returns what was asked for, in the order that it's written.
fn Options.outputs(self) -> List<Output> {
  claim every output in result {
    (output.content is not :key or @key is not none)
      and (output.content is not :steps or @steps is not none)
  }

  var asked = List<Output>()
  if @out is some(file) {
    asked.push(Output { content: :puzzle, file: file.path(), label: "--out" })
  } else if not @grade {
    asked.push(Output { content: :puzzle })
  }

  if @key is some(file) {
    asked.push(Output { content: :key, file: file.path(), label: "--key" })
  }

  if @steps is some(file) {
    asked.push(Output { content: :steps, file: file.path(), label: "--steps" })
  }

  if @grade { asked.push(Output { content: :grade }) }
  asked
}

type LevelNotFound { level: Level, start: u64 }

fn choose_seed(options: Options, tries: Tries) -> u64 {
  claim if succeeds and options.seed is none { result < 1_000_000 }
  claim if succeeds and options.level is some(choice) {
    if level_at(Hexagon { size: options.size }, result) returns found { found == choice.level }
  }

  choice = options.level else return options.seed else u64(Random.below(fresh_seeds))

  // A fresh search starts low enough that its last seed is still short.
  start = options.seed else u64(Random.below(fresh_seeds - tries + 1))
  first_seed_of(choice.level, Hexagon { size: options.size }, start, tries)
    else fail LevelNotFound { level: choice.level, start }
}

fn run(options: Options, tries: Tries) {
  // Every sheet shows the puzzle of the one seed that was chosen, with that size and seed, in the
  // shades that were given.
  claim choose_seed.calls.size <= 1
  claim if options.level is none { Puzzle.from_seed.calls.size <= 1 }
  claim before Puzzle.from_seed(made_for, from) {
    made_for.size == options.size
      and if options.level is none and options.seed is some(asked) { from == asked }
  }

  claim before sheet.puzzle_sheet(shown, clues, foot, level, shades) {
    level == options.level?.level
      and shades == options.shades
      and choose_seed returned foot
      and any Puzzle.from_seed(made_for, from) returned made {
        shown == made_for and foot == from and identical(clues, made.clues)
      }
  }

  claim before sheet.key_sheet(shown, foot, level, shades) {
    level == options.level?.level
      and shades == options.shades
      and choose_seed returned foot
      and any Puzzle.from_seed(_, from) returned made { foot == from and identical(shown, made) }
  }

  claim before sheet.steps_sheet(shown, foot, level, shades) {
    level == options.level?.level
      and shades == options.shades
      and choose_seed returned foot
      and any Puzzle.from_seed(_, from) returned made { foot == from and identical(shown, made) }
  }

  // The key and the steps are only drawn if they're asked for.
  claim if options.key is none { sheet.key_sheet never called }
  claim if options.steps is none { sheet.steps_sheet never called }

  hexagon = Hexagon { size: options.size }
  seed = choose_seed(options, tries)
  puzzle = Puzzle.from_seed(hexagon, seed)
  level = options.level?.level
  asked = options.outputs()
  if level is some(wanted) and options.seed is some(given) and seed != given {
    outputs.log_outside_sheets(asked, "cubes: seed {given} isn't {wanted}, so this is seed {seed}")
  }

  outputs.write_all(asked, content => match content {
    :puzzle => sheet.puzzle_sheet(hexagon, puzzle.clues, seed, level, options.shades)
    :key => sheet.key_sheet(puzzle, seed, level, options.shades)
    :steps => sheet.steps_sheet(puzzle, seed, level, options.shades)
    :grade => grade_line(puzzle, seed)
  })
}

fn grade_line(puzzle: Puzzle, seed: u64) -> Text {
  Solution { level, forced, .. } = Solution.of(puzzle)
  count = "{forced} of {puzzle.key.diamonds.size} diamonds"
  "Size {puzzle.key.hexagon.size}, seed {seed}: {level}, forced moves place {count}\n"
}

table Sizes | least: Int | most: Int       | when: Literal {
  plain     | 1          | max_size        | ""
  solved    | 1          | max_solved_size | " with --grade or --steps"
  chosen    | 3          | max_solved_size | " with --level"
}

fn Sizes.allowed(has_level: Bool, is_solved: Bool) -> Sizes {
  if has_level { :chosen } else if is_solved { :solved } else { :plain }
}

fn Sizes.refusal(self) -> cli.Error {
  cli.invalid("cubes", "--size must be {@least} to {@most}{@when}")
}

fn read_options() -> Options {
  options = cli.read<Options>("cubes") catch e {
    // std/cli would take a space after a comma for an operand, and a leading dash for an option.
    if has_malformed_shades() { fail cli.invalid("cubes", "--shades {form_of_shades}") }
    if e.reason is not :invalid or e.name.unquoted() != "--size" { fail e }

    // The size is outside its type, or too long for an Int. std/cli then gives no Options, but the
    // range to report still depends on them.
    fail Sizes.allowed(is_given("--level"), is_given("--grade") or is_given("--steps")).refusal()
  }

  sizes = Sizes.allowed(options.level is not none, options.grade or options.steps is not none)
  if not (sizes.least <= options.size <= sizes.most) { fail sizes.refusal() }
  check_shades(options)
  options
}

// Shades are only refused if they'd spoil a sheet that this run makes. The puzzle has them in its
// examples, which have bold edges but no cubes.
fn check_shades(options: Options) {
  contents = options.outputs().map(output => output.content)
  draws_cubes = contents.has(:key) or contents.has(:steps)
  is_thin = draws_cubes and sheet.has_thin_edges(Hexagon { size: options.size })
  if (draws_cubes or contents.has(:puzzle)) and options.shades.too_dark(is_thin) is some(shade) {
    problem = system.unquoted_line("{shade} is too dark for the bold edges to show")
    fail cli.invalid("cubes", "--shades {problem}; choose a lighter colour")
  }

  if draws_cubes and options.shades.too_alike() is some((one, other)) {
    problem = system.unquoted_line("{one} and {other} are too alike for the cubes to show")
    fail cli.invalid("cubes", "--shades {problem}; choose colours that differ more")
  }
}

fn is_given(option: Str) -> Bool { Env.args().any(argument => argument.cut('=').0 == option) }

fn has_malformed_shades() -> Bool {
  arguments = Env.args().map(argument => "{argument}")
  for at, argument in arguments {
    (name, joined) = argument.cut('=')
    if name != "--shades" { continue }

    value = joined else arguments.get(at + 1) else return true
    if Shades.read(value) is none { return true }
  }

  false
}

fn main() -> u8 { command(max_tries) }

// No known run of seeds is as long as the real limit, so tests pass a lower one.
fn command(tries: Tries) -> u8 {
  options = read_options() catch e { return cli.report(e) }
  run(options, tries) catch e {
    return match e {
      outputs.Stopped(stopped) => stopped.report()
      LevelNotFound(search) => {
        seeds = system.unquoted_line("{tries.with_commas()} seeds in a row from {search.start}")
        io.report(1, "cubes: {seeds} made no {search.level} puzzle of size {options.size}")
      }
    }
  }

  0
}
