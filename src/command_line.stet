// Reads the command line, and refuses one that's wrong.
//
// cubes [--size N] [--seed N] [--out FILE] [--key FILE] [--steps FILE] [--level LEVEL] [--grade]
//   [--shades TOP,LEFT,RIGHT]
import cli
import system
import ./grid { Hexagon, SideLength, max_size }
import ./outputs { Output }
import ./shades { BoldWidth, Shades, form_of_shades, usual_shades }
import ./sheet
import ./walkthrough { Level, max_solved_size }

// An expert puzzle is too rare to ask for.
pub table Choice | level: Level {
  easy           | :easy
  medium         | :medium
  hard           | :hard
}

// Makes a puzzle in which a hexagon is tiled with diamonds, and the answer looks like stacked
// cubes.
pub data Options {
  size: SideLength = 4,  // edges along each side of the hexagon; 3 to 6 suit a pencil
  seed: u64?,            // make an old puzzle again; give --size too, as both are at its foot
  out: cli.File?,        // save the puzzle's SVG here, instead of printing it
  key: cli.File?,        // also save the shaded answer's SVG here
  steps: cli.File?,      // also save a worked solution's SVG here; for sizes 1 to 8
  level: Choice?,        // make the first puzzle of this level, from the seed on; for sizes 3 to 8
  grade: Bool,           // print the puzzle's level instead of the puzzle; for sizes 1 to 8

  // a cube's colours, each six hexadecimal digits, and not too dark or alike
  shades: Shades = usual_shades,
}

Options is cli.Cli {
  size as "-n --size",
  out as "-o --out",
  key as "-k --key",
  level as "--level",
  shades as "--shades TOP,LEFT,RIGHT"
}

// Returns what was asked for, in the order that it's written.
pub fn Options.outputs(self) -> List<Output> {
  claim every output in result {
    (output.content is not :key or @key is not none)
      and (output.content is not :steps or @steps is not none)
  }

  var asked = List<Output>()
  if @out is some(file) {
    asked.push(Output { content: :puzzle, file: file.path(), label: "--out" })
  } else if not @grade {
    asked.push(Output { content: :puzzle })
  }

  if @key is some(file) {
    asked.push(Output { content: :key, file: file.path(), label: "--key" })
  }

  if @steps is some(file) {
    asked.push(Output { content: :steps, file: file.path(), label: "--steps" })
  }

  if @grade { asked.push(Output { content: :grade }) }
  asked
}

// Reports one mistake. Malformed shades come first, then what std/cli finds, then a size that the
// other options rule out, and last the shades that would spoil a sheet.
pub fn read_options() -> Options {
  // After a mistake, std/cli gives no Options, but the message can still depend on them.
  typed = typed_arguments()
  sizes = Sizes.allowed_by(typed)
  options = cli.read<Options>("cubes") catch e {
    // std/cli would take a space after a comma for an operand, and a leading dash for an option.
    if typed.any(argument => argument.name == "--shades" and Shades.read(argument.value) is none) {
      fail cli.invalid("cubes", "--shades {form_of_shades}")
    }

    // The size is outside its type, or too long for an Int.
    if e.reason is :invalid and e.name.unquoted() == "--size" { fail sizes.refusal() }
    fail e
  }

  if not (sizes.least <= options.size <= sizes.most) { fail sizes.refusal() }
  check_shades(options)
  options
}

// An argument, taken for an option. Its value is what follows `=`, or else the next argument.
// That's empty if there's none.
type Argument { name: Text, value: Text }

fn typed_arguments() -> List<Argument> {
  words = Env.args().map(word => "{word}")
  List.filled_by(words.size, at => {
    (name, joined) = words[at].cut('=')
    Argument { name, value: joined else words.get(at + 1) else "" }
  })
}

table Sizes           | least: Int | most: Int       | when: Literal {
  with_level          | 3          | max_solved_size | " with --level"
  with_grade_or_steps | 1          | max_solved_size | " with --grade or --steps"
  for_puzzle_and_key  | 1          | max_size        | ""
}

fn Sizes.allowed_by(typed: [Argument]) -> Sizes {
  if typed.any(argument => argument.name == "--level") { return :with_level }
  if typed.any(argument => argument.name is "--grade" | "--steps") { return :with_grade_or_steps }
  :for_puzzle_and_key
}

fn Sizes.refusal(self) -> cli.Error {
  cli.invalid("cubes", "--size must be {@least} to {@most}{@when}")
}

// Shades are only refused if they'd spoil a sheet that this run makes. The puzzle has them in its
// examples, which have bold edges but no cubes.
fn check_shades(options: Options) {
  contents = options.outputs().map(output => output.content)
  if contents.has(:key) or contents.has(:steps) {
    check_edges_show(options.shades, sheet.bold_width(Hexagon { size: options.size }))
    check_cubes_show(options.shades)
  } else if contents.has(:puzzle) {
    check_edges_show(options.shades, :thick)
  }
}

fn check_edges_show(shades: Shades, width: BoldWidth) {
  shade = shades.too_dark_for(width) else return
  problem = system.unquoted_line("{shade} is too dark for the bold edges to show")
  fail cli.invalid("cubes", "--shades {problem}; choose a lighter colour")
}

fn check_cubes_show(shades: Shades) {
  (one, other) = shades.too_alike() else return
  problem = system.unquoted_line("{one} and {other} are too alike for the cubes to show")
  fail cli.invalid("cubes", "--shades {problem}; choose colours that differ more")
}
