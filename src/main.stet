// cubes [--size N] [--seed N] [--out FILE] [--key FILE]
import cli
import io
import ./grid { Hexagon, SideLength, max_size }
import ./puzzle { Puzzle }
import ./sheet

// A fresh seed is short, so that it's easy to copy from a printed sheet.
const fresh_seeds = 1_000_000

// Makes a puzzle in which a hexagon is tiled with diamonds, and the answer looks like stacked
// cubes.
data Options {
  size: SideLength = 4,  // edges along each side of the hexagon; 3 to 6 suit a pencil
  seed: u64?,            // make an old puzzle again; give --size too, as both are at its foot
  out: cli.File?,        // save the puzzle's SVG here, instead of printing it
  key: cli.File?,        // also save the shaded answer's SVG here
}

Options is cli.Cli { size as "-n --size", out as "-o --out", key as "-k --key" }

// True if both sheets would go to one file that exists now. A printed puzzle may be in a file too,
// as with `--key a.svg > a.svg`.
fn Options.has_one_file(self) -> Bool {
  @key is some(key) and io.is_same_file(@out?.path() else "/dev/stdout", key.path())
}

type OneFileForBothSheets {}

fn run(options: Options) {
  // Both sheets show the one puzzle that was made, with the size and seed that made it.
  claim Puzzle.from_seed.calls.size <= 1
  claim before Puzzle.from_seed(made_for, from) {
    made_for.size == options.size and if options.seed is some(asked) { from == asked }
  }

  claim before sheet.puzzle_sheet(shown, clues, foot) {
    any Puzzle.from_seed(made_for, from) returned made {
      shown == made_for and foot == from and identical(clues, made.clues)
    }
  }

  claim before sheet.key_sheet(shown, foot) {
    any Puzzle.from_seed(_, from) returned made { foot == from and identical(shown, made) }
  }

  // The key is only drawn if it's asked for.
  claim if options.key is none { sheet.key_sheet never called }

  hexagon = Hexagon { size: options.size }
  seed = options.seed else u64(Random.below(fresh_seeds))
  puzzle = Puzzle.from_seed(hexagon, seed)

  // Saving the puzzle can part two names of one file, as in `--out a --key /dev/stdout > a`. It can
  // also make the file that they both name. So they're compared before it and after it. A bad path
  // is left for the later calls to report, so that the puzzle is saved even if its key can't be.
  had_one_file = options.has_one_file() catch _ { false }
  io.save_or_print(options.out?.path(), add => add(sheet.puzzle_sheet(hexagon, puzzle.clues, seed)))

  key = options.key else return
  if had_one_file or options.has_one_file() { fail OneFileForBothSheets {} }

  io.save_or_print(key.path(), add => add(sheet.key_sheet(puzzle, seed)))
}

// std/cli gives the range for a size that's outside it, but not for one that's too long for an Int.
fn with_size_range(take error: cli.Error) -> cli.Error {
  if error.reason is :invalid and error.name.unquoted() == "--size" {
    return cli.invalid("cubes", "--size must be 1 to {max_size}")
  }

  error
}

fn main() -> u8 {
  options = cli.read<Options>("cubes") catch e { return cli.report(with_size_range(e)) }
  run(options) catch e {
    return match e {
      OneFileForBothSheets(_) => {
        output: LogLine = if options.out is none { "standard output" } else { "--out" }
        io.report(2, "cubes: --key is the same file as {output}, so the key wasn't saved")
      }
      io.Error(reason) => io.report(1, "cubes: {reason}")
    }
  }

  0
}
