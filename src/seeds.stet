// Chooses a run's seed: the one that was given, a fresh one, or the first that has a level.
import io
import system
import ./command_line { Options }
import ./grid { Hexagon }
import ./walkthrough { Level, first_seed_of, level_at }

// A fresh seed is short, so that it's easy to copy from a printed sheet.
const fresh_seeds = 1_000_000

// The search for a level gives up after this many seeds in a row.
pub const max_tries = 1000

pub type Tries = Int where 1 <= it <= max_tries

pub type LevelNotFound { level: Level, size: Int, start: u64, tries: Tries }

pub fn choose_seed(options: Options, tries: Tries) -> u64 {
  claim if succeeds and options.seed is none { result < 1_000_000 }
  claim if succeeds and options.level is some(choice) {
    if level_at(Hexagon { size: options.size }, result) returns found { found == choice.level }
  }

  choice = options.level else return options.seed else u64(Random.below(fresh_seeds))

  // A fresh search starts low enough that its last seed is still short.
  start = options.seed else u64(Random.below(fresh_seeds - tries + 1))
  first_seed_of(choice.level, Hexagon { size: options.size }, start, tries)
    else fail LevelNotFound { level: choice.level, size: options.size, start, tries }
}

// Returns the line that tells a leader that --level moved on from their seed, if it did.
pub fn note_on_moving(options: Options, chosen: u64) -> LogLine? {
  (choice, given) = (try options.level, try options.seed)
  if chosen == given { return none }
  "cubes: seed {given} isn't {choice.level}, so this is seed {chosen}"
}

// Says that the search gave up, and returns the exit code.
pub fn LevelNotFound.report(self) -> u8 {
  tried = system.unquoted_line("{@tries.with_commas()} seeds in a row from {@start}")
  io.report(1, "cubes: {tried} made no {@level} puzzle of size {@size}")
}
