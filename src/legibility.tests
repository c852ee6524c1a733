// These tests ask whether a person with the printed page can see what's on it.
import colors
import ./grid { Hexagon, max_size }
import ./puzzle { Puzzle }
import ./sheet
import ./svg_reader { Area, Mark, marks }

const page = Area { left: 0.0, top: 0.0, right: 720.0, bottom: 960.0 }
const units_per_mm = 4.0

// The checks share one test, since a large puzzle takes seconds to make.
test "at every size that's accepted, both sheets can be read on paper" {
  set_time_limit(120s)
  hexagon = Hexagon { size: each(1..=max_size) }
  puzzle = Puzzle.from_seed(hexagon, 7)
  expect_legible(sheet.puzzle_sheet(hexagon, puzzle.clues, 7), hexagon.size)
  expect_legible(sheet.key_sheet(puzzle, 7), hexagon.size)
}

test "so can a puzzle with its bold edges anywhere, as another seed might put them" {
  set_time_limit(120s)
  hexagon = Hexagon { size: each(1..=max_size) }
  svg = sheet.puzzle_sheet(hexagon, Set.of(hexagon.inner_edges()), u64.max_value())
  expect_legible(svg, hexagon.size)
}

fn expect_legible(svg: Str, size: Int) {
  all = marks(svg)
  expect_white_page(svg, all[0])
  expect_whole_hexagon(all, size)
  expect_nothing_cropped(all)
  expect_large_hexagon(all)
  expect_clear_text(all[1..])
  expect_bold_edges_stand_out(all)
  expect_nothing_painted_over(all)
  expect_printable_lines(all)
}

fn holds(outer: Area, inner: Area) -> Bool {
  outer.left <= inner.left
    and inner.right <= outer.right
    and outer.top <= inner.top
    and inner.bottom <= outer.bottom
}

fn overlap(one: Area, other: Area) -> Bool {
  one.left < other.right
    and other.left < one.right
    and one.top < other.bottom
    and other.top < one.bottom
}

// How light a color looks in black and white, from 0 to 1.
fn lightness(name: Str) -> F64 {
  color = colors.parse(name) else panic("not a color")
  expect color.alpha() == 255
  color.to_oklab().0
}

fn of_class(all: [Mark], class: Str) -> List<Mark> {
  all.filter(mark => mark.get("class") == class)
}

// The page fits both A4 and Letter paper.
fn expect_white_page(svg: Str, background: Mark) {
  expect svg.starts_with(`<svg xmlns="http://www.w3.org/2000/svg" width="180mm" height="240mm" `)
  expect background.setting.window == page and background.area() == page
  expect background.get("fill") == "white"
}

// The rim has its six corners, and holds all of the grid's lines or all of the diamonds.
fn expect_whole_hexagon(all: [Mark], size: Int) {
  drawing = all.filter(mark => mark.is_in_hexagon())
  corners = [(0, -2), (1, -1), (1, 1), (0, 2), (-1, 1), (-1, -1)]
  expect of_class(drawing, "rim").flat_map(rim => rim.outlines())
    == [corners.map(corner => (corner.0 * size, corner.1 * size))]

  lines = Set.of(of_class(drawing, "grid").flat_map(path => path.shapes())).size
  diamonds = Set.of(of_class(drawing, "diamonds").flat_map(path => path.shapes())).size
  expect [(9 * size * size - 3 * size, 0), (0, 3 * size * size)].has((lines, diamonds))
}

// Not even half of a line's width is cropped.
fn expect_nothing_cropped(all: [Mark]) {
  for mark in all {
    expect holds(mark.setting.window, mark.area()) and holds(page, mark.setting.window)
  }
}

// The hexagon is large, and in the middle of the page.
fn expect_large_hexagon(all: [Mark]) {
  [rim] = of_class(all, "rim") else panic("not one rim")
  expect rim.area().height() >= 140.0 * units_per_mm
  expect (rim.area().center_x() - page.center_x()).abs() < 1.0
}

// Text is dark and large enough, and keeps clear of everything else.
fn expect_clear_text(drawn: [Mark]) {
  for text in drawn.filter(mark => mark.element == "text") {
    expect lightness(text.get("fill")) < 0.4 and text.area().height() >= 3.5 * units_per_mm
    expect drawn.count(mark => overlap(mark.area(), text.area())) == 1
  }
}

// A bold edge is dark, and three times as thick as any other line near it.
fn expect_bold_edges_stand_out(all: [Mark]) {
  expect not of_class(all, "bold").is_empty()
  for bold in of_class(all, "bold") {
    expect lightness(bold.get("stroke")) < 0.4
    near = all.filter(mark => mark != bold and overlap(mark.area(), bold.area()))
    expect near.all(mark => 3.0 * mark.line_width() <= bold.line_width())

    // It mustn't be so thick that it hides the triangles beside it.
    expect 0.0 < bold.line_width() <= 60.0 * bold.setting.scale / 5.0
  }
}

// Nothing is painted over a bold edge, and no fill over the grid or the diamonds.
fn expect_nothing_painted_over(all: [Mark]) {
  for at, mark in all {
    over = all[at + 1..].filter(later => overlap(later.area(), mark.area()))
    match mark.get("class") {
      "bold" => expect over.is_empty()
      "grid" | "diamonds" | "rim" =>
        // Diamonds only meet at their sides, and a bold edge has no inside to fill.
        expect over.all(
          later => later.get("fill") == "none"
            or later.get("class") == "bold"
            or later.get("class") == "diamonds" and mark.get("class") == "diamonds"
        )
      else => expect mark.element == "text" or at == 0
    }
  }
}

// Every line is thick and dark enough to print.
fn expect_printable_lines(all: [Mark]) {
  for path in all.filter(mark => mark.element == "path") {
    expect path.line_width() >= 0.15 * units_per_mm
    expect lightness(path.get("stroke")) < 0.8
  }
}

test "the key's shades differ in black and white, and a bold edge shows on the darkest" {
  all = marks(sheet.key_sheet(Puzzle.from_seed(Hexagon { size: 4 }, 7), 7))
  shades = of_class(all, "diamonds").map(path => lightness(path.get("fill"))).sorted()
  [dark, middle, pale] = shades else panic("not three shades")
  expect middle - dark >= 0.1 and pale - middle >= 0.1
  expect dark - lightness(of_class(all, "bold")[0].get("stroke")) >= 0.3
}
