// These tests ask whether a person with the printed page can see what's on it.
import colors
import ./grid { Hexagon }
import ./puzzle { Puzzle }
import ./sheet
import ./svg_reader { Area, Mark, marks }

const page = Area { left: 0.0, top: 0.0, right: 720.0, bottom: 960.0 }
const units_per_mm = 4.0

// Tries both the puzzle and the key.
fn each_sheet(size: Int) -> Text {
  puzzle = Puzzle.from_seed(Hexagon { size }, 7)
  each(sheet.puzzle_sheet(puzzle.key.hexagon, puzzle.clues, 7), sheet.key_sheet(puzzle, 7))
}

fn each_size() -> Int { each(1, 2, 3, 4, 5, 6, 12) }

fn holds(outer: Area, inner: Area) -> Bool {
  outer.left <= inner.left
    and inner.right <= outer.right
    and outer.top <= inner.top
    and inner.bottom <= outer.bottom
}

fn overlap(one: Area, other: Area) -> Bool {
  one.left < other.right
    and other.left < one.right
    and one.top < other.bottom
    and other.top < one.bottom
}

// How light a color looks in black and white, from 0 to 1.
fn lightness(name: Str) -> F64 {
  color = colors.parse(name) else panic("not a color")
  expect color.alpha() == 255
  color.to_oklab().0
}

fn of_class(all: [Mark], class: Str) -> List<Mark> {
  all.filter(mark => mark.get("class") == class)
}

test "the page fits both A4 and Letter paper, and has a white background" {
  svg = each_sheet(4)
  expect svg.starts_with(`<svg xmlns="http://www.w3.org/2000/svg" width="180mm" height="240mm" `)
  background = marks(svg)[0]
  expect background.setting.window == page and background.area() == page
  expect background.get("fill") == "white"
}

test "nothing is cropped, not even half of a line's width" {
  for mark in marks(each_sheet(each_size())) {
    expect holds(mark.setting.window, mark.area()) and holds(page, mark.setting.window)
  }
}

test "the hexagon is large, and in the middle of the page" {
  [rim] = of_class(marks(each_sheet(each_size())), "rim") else panic("not one rim")
  expect rim.area().height() >= 140.0 * units_per_mm
  expect (rim.area().center_x() - page.center_x()).abs() < 1.0
}

test "text is dark and large enough, and keeps clear of everything else" {
  drawn = copy marks(each_sheet(each(1, 4, 12)))[1..]
  for text in drawn.filter(mark => mark.element == "text") {
    expect lightness(text.get("fill")) < 0.4 and text.area().height() >= 3.5 * units_per_mm
    expect drawn.count(mark => overlap(mark.area(), text.area())) == 1
  }
}

test "a bold edge is dark, and three times as thick as any other line near it" {
  all = marks(each_sheet(each_size()))
  expect not of_class(all, "bold").is_empty()
  for bold in of_class(all, "bold") {
    expect lightness(bold.get("stroke")) < 0.4
    near = all.filter(mark => mark != bold and overlap(mark.area(), bold.area()))
    expect near.all(mark => 3.0 * mark.line_width() <= bold.line_width())

    // It mustn't be so thick that it hides the triangles beside it.
    expect 0.0 < bold.line_width() <= 60.0 * bold.setting.scale / 5.0
  }
}

test "nothing is painted over a bold edge, and no fill over the grid or the diamonds" {
  all = marks(each_sheet(each_size()))
  for at, mark in all {
    over = all[at + 1..].filter(later => overlap(later.area(), mark.area()))
    match mark.get("class") {
      "bold" => expect over.is_empty()
      "grid" | "diamonds" | "rim" =>
        // Diamonds only meet at their sides, and a bold edge has no inside to fill.
        expect over.all(
          later => later.get("fill") == "none"
            or later.get("class") == "bold"
            or later.get("class") == "diamonds" and mark.get("class") == "diamonds"
        )
      else => expect mark.element == "text" or at == 0
    }
  }
}

test "every line is thick and dark enough to print" {
  set_time_limit(120s)
  for path in marks(each_sheet(each(1, 2, 3, 4, 5, 6, 11, 12, 30)))
      .filter(mark => mark.element == "path") {
    expect path.line_width() >= 0.15 * units_per_mm
    expect lightness(path.get("stroke")) < 0.8
  }
}

test "the key's shades differ in black and white, and a bold edge shows on the darkest" {
  all = marks(sheet.key_sheet(Puzzle.from_seed(Hexagon { size: 4 }, 7), 7))
  shades = of_class(all, "diamonds").map(path => lightness(path.get("fill"))).sorted()
  [dark, middle, pale] = shades else panic("not three shades")
  expect middle - dark >= 0.1 and pale - middle >= 0.1
  expect dark - lightness(of_class(all, "bold")[0].get("stroke")) >= 0.3
}
