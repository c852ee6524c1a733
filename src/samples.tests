// The usual sheets for a size and a seed, drawn without the command.
import ./grid { Hexagon }
import ./puzzle { Puzzle }
import ./sheet

pub fn puzzle_svg(size: Int, seed: u64) -> Text {
  hexagon = Hexagon { size }
  sheet.puzzle_sheet(hexagon, Puzzle.from_seed(hexagon, seed).clues, seed)
}

pub fn key_svg(size: Int, seed: u64) -> Text {
  sheet.key_sheet(Puzzle.from_seed(Hexagon { size }, seed), seed)
}

pub fn steps_svg(size: Int, seed: u64) -> Text {
  sheet.steps_sheet(Puzzle.from_seed(Hexagon { size }, seed), seed)
}
