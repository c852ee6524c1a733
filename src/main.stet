// The command: it reads the options, chooses a seed, makes its puzzle and writes what was asked
// for.
import cli
import io
import system
import ./command_line { Options, read_options }
import ./grid { Hexagon }
import ./outputs
import ./puzzle { Puzzle }
import ./sheet
import ./solution { Level, Solution, first_seed_of, level_at }

// A fresh seed is short, so that it's easy to copy from a printed sheet.
const fresh_seeds = 1_000_000

// The search for a level gives up after this many seeds in a row.
const max_tries = 1000

type Tries = Int where 1 <= it <= max_tries

type LevelNotFound { level: Level, start: u64 }

fn choose_seed(options: Options, tries: Tries) -> u64 {
  claim if succeeds and options.seed is none { result < 1_000_000 }
  claim if succeeds and options.level is some(choice) {
    if level_at(Hexagon { size: options.size }, result) returns found { found == choice.level }
  }

  choice = options.level else return options.seed else u64(Random.below(fresh_seeds))

  // A fresh search starts low enough that its last seed is still short.
  start = options.seed else u64(Random.below(fresh_seeds - tries + 1))
  first_seed_of(choice.level, Hexagon { size: options.size }, start, tries)
    else fail LevelNotFound { level: choice.level, start }
}

fn run(options: Options, tries: Tries) {
  // Every sheet shows the puzzle of the one seed that was chosen, with that size and seed, in the
  // shades that were given.
  claim choose_seed.calls.size <= 1
  claim if options.level is none { Puzzle.from_seed.calls.size <= 1 }
  claim before Puzzle.from_seed(made_for, from) {
    made_for.size == options.size
      and if options.level is none and options.seed is some(asked) { from == asked }
  }

  claim before sheet.puzzle_sheet(shown, clues, foot, level, shades) {
    level == options.level?.level
      and shades == options.shades
      and choose_seed returned foot
      and any Puzzle.from_seed(made_for, from) returned made {
        shown == made_for and foot == from and identical(clues, made.clues)
      }
  }

  claim before sheet.key_sheet(shown, foot, level, shades) {
    level == options.level?.level
      and shades == options.shades
      and choose_seed returned foot
      and any Puzzle.from_seed(_, from) returned made { foot == from and identical(shown, made) }
  }

  claim before sheet.steps_sheet(shown, foot, level, shades) {
    level == options.level?.level
      and shades == options.shades
      and choose_seed returned foot
      and any Puzzle.from_seed(_, from) returned made { foot == from and identical(shown, made) }
  }

  // The key and the steps are only drawn if they're asked for.
  claim if options.key is none { sheet.key_sheet never called }
  claim if options.steps is none { sheet.steps_sheet never called }

  hexagon = Hexagon { size: options.size }
  seed = choose_seed(options, tries)
  puzzle = Puzzle.from_seed(hexagon, seed)
  level = options.level?.level
  asked = options.outputs()
  if level is some(wanted) and options.seed is some(given) and seed != given {
    outputs.log_outside_sheets(asked, "cubes: seed {given} isn't {wanted}, so this is seed {seed}")
  }

  outputs.write_all(asked, content => match content {
    :puzzle => sheet.puzzle_sheet(hexagon, puzzle.clues, seed, level, options.shades)
    :key => sheet.key_sheet(puzzle, seed, level, options.shades)
    :steps => sheet.steps_sheet(puzzle, seed, level, options.shades)
    :grade => grade_line(puzzle, seed)
  })
}

fn grade_line(puzzle: Puzzle, seed: u64) -> Text {
  Solution { level, forced, .. } = Solution.of(puzzle)
  count = "{forced} of {puzzle.key.diamonds.size} diamonds"
  "Size {puzzle.key.hexagon.size}, seed {seed}: {level}, forced moves place {count}\n"
}

fn main() -> u8 { command(max_tries) }

// No known run of seeds is as long as the real limit, so tests pass a lower one.
fn command(tries: Tries) -> u8 {
  options = read_options() catch e { return cli.report(e) }
  run(options, tries) catch e {
    return match e {
      outputs.Stopped(stopped) => stopped.report()
      LevelNotFound(search) => {
        seeds = system.unquoted_line("{tries.with_commas()} seeds in a row from {search.start}")
        io.report(1, "cubes: {seeds} made no {search.level} puzzle of size {options.size}")
      }
    }
  }

  0
}
