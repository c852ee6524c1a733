// Runs the real main on a simulated machine, for the tests of the command's modules.
import server/scenarios { read_file, write_file }
import ./main

pub fn with_tool(scene: fn()) { scenarios.run(main.main, autostart: false, scene) }

pub fn saved_sheet(name: Str) -> Text { read_file(name) else panic("the sheet wasn't saved") }

const sheet_files: List<Text> = ["p.svg", "k.svg", "s.svg"]

// Runs the scene once with no sheets in the folder, and once with an old one in each of
// `sheet_files`. It has to leave them as they were, except for those in `saved`.
pub fn expect_only_saves(saved: [Str], scene: fn()) {
  has_old_sheets = each(false, true)
  with_tool(() => {
    if has_old_sheets {
      for file in sheet_files { write_file(file, "an old {file}\n") }
    }

    others = sheet_files.filter(file => not saved.has(file))
    before = others.map(file => read_file(file))
    scene()
    expect others.map(file => read_file(file)) == before
  })
}
