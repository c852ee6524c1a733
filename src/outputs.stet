// Saves or prints what a run makes. Every rule about files and streams is here.
import io
import system

pub table Content | is_sheet: Bool | unwritten: Literal {
  puzzle          | true           | "the puzzle wasn't saved"
  key             | true           | "the key wasn't saved"
  steps           | true           | "the steps weren't saved"
  grade           | false          | "the grade wasn't printed"
}

// One thing that a run was asked for. It's printed if it has no `file`. `label` is what a message
// calls the place where it goes.
pub data Output { content: Content, file: Path? = none, label: Literal = "standard output" }

// `missed` has the output that the run stopped at, and each later one.
pub type Stopped { cause: Cause, missed: List<Content> }

type Cause = shared_file(earlier: Literal, later: Literal) | file_error(io.Error)

// Writes the outputs in order, and stops at the first that fails. Each one's text is only made at
// its turn.
pub fn write_all(outputs: [Output], text_of: fn(Content) -> Text) {
  // Saving a sheet can part two names of one file, as in `--out a --key /dev/stdout > a`. It can
  // also make the file that they both name. So they're compared at the start, and again at each
  // turn. A bad path is left until its turn, so that the puzzle is saved even if its key can't be.
  shared_at_start = List.filled_by(outputs.size, at => {
    outputs[at].shares_file_with(outputs[..at]) catch _ { none }
  })

  for at, output in outputs {
    missed = outputs[at..].map(later => later.content)
    {
      if (shared_at_start[at] else output.shares_file_with(outputs[..at])) is some(earlier) {
        fail Stopped { cause: :shared_file(earlier, output.label), missed }
      }

      output.write(text_of(output.content))
    } catch io.Error(error) {
      fail Stopped { cause: :file_error(error), missed }
    }
  }
}

// Returns the label of the first of `others` that goes to this one's file, if that exists now.
// What's printed may be in a file too, as with `--key a.svg > a.svg`. Any number of outputs can
// share /dev/null.
fn Output.shares_file_with(self, others: [Output]) -> Literal? {
  if @is_discarded() { return none }
  for other in others {
    if io.is_same_file(other.place(), @place()) { return other.label }
  }

  none
}

fn Output.write(self, text: Str) {
  io.save_or_print(@file, add => add(text)) catch error {
    // std/io takes /dev/null by its name, but refuses it as a device behind a link or /dev/fd/3.
    if error.reason is :invalid and @is_discarded() { return }
    fail error
  }
}

// Puts a line on standard error, unless it would end up in a sheet, as with `> a.svg 2>&1`.
pub fn log_outside_sheets(outputs: [Output], line: LogLine) {
  would_spoil_sheet = not Terminal.is_terminal(:error)
    and outputs.any(output => output.content.is_sheet and output.goes_to("/dev/stderr"))
  if not would_spoil_sheet { Log.line(line) }
}

fn Output.is_discarded(self) -> Bool { @goes_to("/dev/null") }

// True if it gets there by any route. A bad path gets nowhere, and is reported at its turn.
fn Output.goes_to(self, file: Path) -> Bool {
  io.is_same_file(@place(), file) catch _ { false }
}

// Returns a path by which to ask what file an output goes to, even if it's printed.
fn Output.place(self) -> Path { @file else "/dev/stdout" }

// Says why the run stopped and what it didn't write, and returns the exit code.
pub fn Stopped.report(self) -> u8 {
  unwritten = list_unwritten(@missed)
  match @cause {
    :shared_file(earlier, later) =>
      io.report(2, "cubes: {later} is the same file as {earlier}, so {unwritten}")
    :file_error(error) => io.report(1, "cubes: {error}, so {unwritten}")
  }
}

fn list_unwritten(missed: [Content]) -> LogLine {
  var list = ""
  for at, content in missed {
    if at > 0 {
      list.add(if at == missed.size - 1 { " and " } else { ", " })
    }

    list.add(content.unwritten)
  }

  system.unquoted_line(list)
}
