// The command: it reads the options, chooses a seed, makes its puzzle and writes what was asked
// for.
import cli
import ./command_line { Options, read_options }
import ./grid { Hexagon }
import ./outputs
import ./puzzle { Puzzle }
import ./seeds { Tries, choose_seed, max_tries }
import ./sheet
import ./walkthrough { Walkthrough }

pub fn main() -> u8 { command(max_tries) }

// No known run of seeds is as long as the real limit, so tests pass a lower one.
pub fn command(tries: Tries) -> u8 {
  options = read_options() catch e { return cli.report(e) }
  run(options, tries) catch e {
    return match e {
      seeds.LevelNotFound(search) => search.report()
      outputs.Stopped(stopped) => stopped.report()
    }
  }

  0
}

fn run(options: Options, tries: Tries) {
  // Every sheet shows the puzzle of the one seed that was chosen, with that size and seed, in the
  // shades that were given.
  claim choose_seed.calls.size <= 1
  claim if options.level is none { Puzzle.from_seed.calls.size <= 1 }
  claim before Puzzle.from_seed(made_for, from) {
    made_for.size == options.size
      and if options.level is none and options.seed is some(asked) { from == asked }
  }

  claim before sheet.puzzle_sheet(shown, clues, foot_seed, foot_level, shades) {
    foot_level == options.level?.level
      and shades == options.shades
      and choose_seed returned foot_seed
      and any Puzzle.from_seed(made_for, from) returned made {
        shown == made_for and foot_seed == from and identical(clues, made.clues)
      }
  }

  claim before sheet.key_sheet(shown, foot_seed, foot_level, shades) {
    foot_level == options.level?.level
      and shades == options.shades
      and choose_seed returned foot_seed
      and any Puzzle.from_seed(_, from) returned made {
        foot_seed == from and identical(shown, made)
      }
  }

  claim before sheet.steps_sheet(shown, foot_seed, foot_level, shades) {
    foot_level == options.level?.level
      and shades == options.shades
      and choose_seed returned foot_seed
      and any Puzzle.from_seed(_, from) returned made {
        foot_seed == from and identical(shown, made)
      }
  }

  // The key and the steps are only drawn if they're asked for.
  claim if options.key is none { sheet.key_sheet never called }
  claim if options.steps is none { sheet.steps_sheet never called }

  wanted = options.outputs()
  seed = choose_seed(options, tries)
  if seeds.note_on_moving(options, seed) is some(note) { outputs.log_outside_sheets(wanted, note) }

  hexagon = Hexagon { size: options.size }
  puzzle = Puzzle.from_seed(hexagon, seed)
  foot_level = options.level?.level
  outputs.write_all(wanted, content => match content {
    :puzzle => sheet.puzzle_sheet(hexagon, puzzle.clues, seed, foot_level, options.shades)
    :key => sheet.key_sheet(puzzle, seed, foot_level, options.shades)
    :steps => sheet.steps_sheet(puzzle, seed, foot_level, options.shades)
    :grade => grade_line(puzzle, seed)
  })
}

fn grade_line(puzzle: Puzzle, seed: u64) -> Text {
  Walkthrough { level, forced, .. } = Walkthrough.of(puzzle)
  count = "{forced} of {puzzle.key.diamonds.size} diamonds"
  "Size {puzzle.key.hexagon.size}, seed {seed}: {level}, forced moves place {count}\n"
}
