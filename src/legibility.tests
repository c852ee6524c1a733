// These tests ask whether a person with the printed page can see what's on it.
import colors
import ./grid { Hexagon, max_size }
import ./puzzle { Puzzle }
import ./samples { key_svg, steps_svg }
import ./shades { BoldWidth, Shade, Shades }
import ./sheet
import ./svg_reader { Area, Mark, marks, of_class }
import ./walkthrough { Level, first_seed_of, max_solved_size }
import ./wcag { contrast }

const page = Area { left: 0.0, top: 0.0, right: 720.0, bottom: 960.0 }
const units_per_mm = 4.0

// The checks share one test, since a large puzzle takes seconds to make.
test "at every size that's accepted, the puzzle and the key can be read on paper" {
  set_time_limit(120s)
  hexagon = Hexagon { size: each(1..=max_size) }
  puzzle = Puzzle.from_seed(hexagon, 7)
  expect_legible(sheet.puzzle_sheet(hexagon, puzzle.clues, 7), hexagon.size)
  expect_legible(sheet.key_sheet(puzzle, 7), hexagon.size)
}

test "a puzzle can be read on paper wherever a seed might put its bold edges" {
  set_time_limit(120s)
  hexagon = Hexagon { size: each(1..=max_size) }
  svg = sheet.puzzle_sheet(hexagon, Set.of(hexagon.inner_edges()), u64.max_value())
  expect_legible(svg, hexagon.size)
}

test "the steps can be read on paper, at every size that has them" {
  set_time_limit(120s)
  hexagon = Hexagon { size: each(1..=max_solved_size) }
  seed = first_seed_of(:hard, hexagon, 0, 200) else 0
  expect_legible_steps(steps_svg(hexagon.size, seed), hexagon.size)
}

test "an expert puzzle's steps can be read on paper, and so can those with the longest foot" {
  (size, seed, level) = each<(Int, u64, Level?)>((7, 972, none), (8, u64.max_value(), :medium))
  expect_legible_steps(
    sheet.steps_sheet(Puzzle.from_seed(Hexagon { size }, seed), seed, level),
    size,
  )
}

test "the numbers can be read on shades of any color" (shades: Shades) {
  puzzle = Puzzle.from_seed(Hexagon { size: 2 }, 112)
  expect_clear_numbering(marks(sheet.steps_sheet(puzzle, 112, none, shades)), least_in_color: 0.3)
}

test "the numbers can be read on bright red and on green, which print as dark grays" {
  shades = Shades.read("ffff00,ff0000,008000") else panic("not shades")
  svg = sheet.steps_sheet(Puzzle.from_seed(Hexagon { size: 4 }, 20), 20, none, shades)
  expect_clear_numbering(marks(svg), least_in_color: 0.3)
}

// The two grays are on either side of the middle lightness.
test "rings and dots can be seen on a dark shade, in any direction" {
  (blue, below, above) = (Shade { rgb: 0xff }, Shade { rgb: 0x636363 }, Shade { rgb: 0x646464 })
  (top, left, right) = each((blue, below, above), (above, blue, below), (below, above, blue))
  puzzle = Puzzle.from_seed(Hexagon { size: 4 }, 20)
  svg = sheet.steps_sheet(puzzle, 20, none, Shades { top, left, right })
  expect not of_class(marks(svg), "ring").is_empty()
  expect_legible_steps(svg, 4)
}

fn is_numbering(mark: Mark) -> Bool { mark.is_in_hexagon() and mark.element != "path" }

fn expect_legible_steps(svg: Str, size: Int) {
  all = marks(svg)
  expect_legible_marks(svg, all.filter(mark => not is_numbering(mark)), size)
  expect_clear_numbering(all, least_in_color: 0.5)
}

// Each number, ring and dot stands out on its diamond in black and white. It would keep clear of
// the sides even if they were all bold, and any number would keep clear of a ring, wherever another
// seed might put one.
fn expect_clear_numbering(all: [Mark], least_in_color: F64) {
  foot = all.first_where(mark => mark.words.starts_with("Size ")) else panic("no foot")
  bold = of_class(all, "bold")[0].line_width()
  rings = of_class(all, "ring")
  for at, mark in all {
    if not is_numbering(mark) { continue }

    // It's painted after its diamond, and nothing but lines is painted after it.
    depths = of_class(all[..at], "diamonds").map(path => {
      (path.outlines().map(corners => mark.depth_in(corners)).max() else 0.0, copy path.get("fill"))
    })

    [(depth, shade)] = depths.filter(found => found.0 > 0.0) else panic("not on one shade")
    expect of_class(all[at..], "diamonds").is_empty()
    color = mark.get(if rings.has(mark) { "stroke" } else { "fill" })
    expect (printed_lightness(shade) - printed_lightness(color)).abs() >= 0.5
    expect (lightness(shade) - lightness(color)).abs() >= least_in_color
    expect depth > reach(mark) + bold / 2.0

    if mark.element == "text" {
      expect mark.area().height() >= foot.area().height()
      expect rings.all(ring => reach(mark) < reach(ring) - ring.line_width())
    } else if rings.has(mark) {
      expect 0.15 * units_per_mm <= mark.line_width() <= bold / 3.0

      // Its own number is near enough to its center not to touch it.
      [number] = all.filter(
        other => other.element == "text" and distance(mark, other) < reach(mark)
      ) else panic("not one number in a ring")
      expect distance(mark, number) + reach(number) < reach(mark) - mark.line_width()
    } else {
      expect mark.area().width() >= units_per_mm
      expect rings.all(ring => distance(mark, ring) > reach(mark) + reach(ring))
    }
  }
}

// Returns the radius of a circle around all of a number, a ring or a dot.
fn reach(mark: Mark) -> F64 {
  area = mark.ink_area()
  (if mark.element == "text" { area.width().hypot(area.height()) } else { area.width() }) / 2.0
}

fn distance(one: Mark, other: Mark) -> F64 {
  (a, b) = (one.ink_area(), other.ink_area())
  (a.center_x() - b.center_x()).hypot(a.center_y() - b.center_y())
}

fn expect_legible(svg: Str, size: Int) { expect_legible_marks(svg, marks(svg), size) }

fn expect_legible_marks(svg: Str, all: [Mark], size: Int) {
  expect_white_page(svg, all[0])
  expect_whole_hexagon(all, size)
  expect_nothing_cropped(all)
  expect_large_hexagon(all)
  expect_clear_text(all[1..])
  expect_bold_edges_stand_out(all)
  expect_nothing_painted_over(all)
  expect_printable_lines(all)
}

fn holds(outer: Area, inner: Area) -> Bool {
  outer.left <= inner.left
    and inner.right <= outer.right
    and outer.top <= inner.top
    and inner.bottom <= outer.bottom
}

fn overlap(one: Area, other: Area) -> Bool {
  one.left < other.right
    and other.left < one.right
    and one.top < other.bottom
    and other.top < one.bottom
}

// How light a color looks, from 0 to 1.
fn lightness(name: Str) -> F64 {
  color = colors.parse(name) else panic("not a color")
  expect color.alpha() == 255
  color.to_oklab().0
}

// How light it looks once a black-and-white printer has made it gray.
fn printed_lightness(name: Str) -> F64 {
  color = colors.parse(name) else panic("not a color")
  gray = u8((30 * Int(color.red()) + 59 * Int(color.green()) + 11 * Int(color.blue())) / 100)
  colors.rgb(gray, gray, gray).to_oklab().0
}

// The page fits both A4 and Letter paper.
fn expect_white_page(svg: Str, background: Mark) {
  expect svg.starts_with(`<svg xmlns="http://www.w3.org/2000/svg" width="180mm" height="240mm" `)
  expect background.setting.window == page and background.area() == page
  expect background.get("fill") == "white"
}

// The rim has its six corners, and holds all of the grid's lines or all of the diamonds.
fn expect_whole_hexagon(all: [Mark], size: Int) {
  drawing = all.filter(mark => mark.is_in_hexagon())
  corners = [(0, -2), (1, -1), (1, 1), (0, 2), (-1, 1), (-1, -1)]
  expect of_class(drawing, "rim").flat_map(rim => rim.outlines())
    == [corners.map(corner => (corner.0 * size, corner.1 * size))]

  lines = Set.of(of_class(drawing, "grid").flat_map(path => path.shapes())).size
  diamonds = Set.of(of_class(drawing, "diamonds").flat_map(path => path.shapes())).size
  expect [(9 * size * size - 3 * size, 0), (0, 3 * size * size)].has((lines, diamonds))
}

// Not even half of a line's width is cropped.
fn expect_nothing_cropped(all: [Mark]) {
  for mark in all {
    expect holds(mark.setting.window, mark.area()) and holds(page, mark.setting.window)
  }
}

// The hexagon is large, and in the middle of the page.
fn expect_large_hexagon(all: [Mark]) {
  [rim] = of_class(all, "rim") else panic("not one rim")
  expect rim.area().height() >= 140.0 * units_per_mm
  expect (rim.area().center_x() - page.center_x()).abs() < 1.0
}

// Text is dark and large enough, and keeps clear of everything else.
fn expect_clear_text(drawn: [Mark]) {
  for text in drawn.filter(mark => mark.element == "text") {
    expect lightness(text.get("fill")) < 0.4 and text.area().height() >= 3.5 * units_per_mm
    expect drawn.count(mark => overlap(mark.area(), text.area())) == 1
  }
}

// A bold edge is dark, and three times as thick as any other line near it.
fn expect_bold_edges_stand_out(all: [Mark]) {
  expect not of_class(all, "bold").is_empty()
  for bold in of_class(all, "bold") {
    expect lightness(bold.get("stroke")) < 0.4
    near = all.filter(mark => mark != bold and overlap(mark.area(), bold.area()))
    expect near.all(mark => 3.0 * mark.line_width() <= bold.line_width())

    // It mustn't be so thick that it hides the triangles beside it.
    expect 0.0 < bold.line_width() <= 60.0 * bold.setting.scale / 5.0
  }
}

// Nothing is painted over a bold edge, and no fill over the grid or the diamonds.
fn expect_nothing_painted_over(all: [Mark]) {
  for at, mark in all {
    over = all[at + 1..].filter(later => overlap(later.area(), mark.area()))
    match mark.get("class") {
      "bold" => expect over.is_empty()
      "grid" | "diamonds" | "rim" =>
        // Diamonds only meet at their sides, and a bold edge has no inside to fill.
        expect over.all(
          later => later.get("fill") == "none"
            or later.get("class") == "bold"
            or later.get("class") == "diamonds" and mark.get("class") == "diamonds"
        )
      else => expect mark.element == "text" or at == 0
    }
  }
}

// Every line is thick and dark enough to print.
fn expect_printable_lines(all: [Mark]) {
  for path in all.filter(mark => mark.element == "path") {
    expect path.line_width() >= 0.15 * units_per_mm
    expect lightness(path.get("stroke")) < 0.8
  }
}

test "the key's shades differ in black and white, and a bold edge shows on the darkest" {
  all = marks(key_svg(4, 7))
  shades = of_class(all, "diamonds").map(path => lightness(path.get("fill"))).sorted()
  [dark, middle, pale] = shades else panic("not three shades")
  expect middle - dark >= 0.1 and pale - middle >= 0.1
  expect dark - lightness(of_class(all, "bold")[0].get("stroke")) >= 0.3
}

// Returns the most that two colors differ in red, green or blue. It's a second opinion, since the
// program refuses shades by their WCAG contrast and by Oklab.
fn channel_gap(one: Str, other: Str) -> Int {
  [a, b] = [one, other].filter_map(name => colors.parse(name)) else panic("not two colors")
  channels = [(a.red(), b.red()), (a.green(), b.green()), (a.blue(), b.blue())]
  channels.map(pair => (Int(pair.0) - pair.1).abs()).max() else panic("no channels")
}

test "in any shades that are allowed, the faces differ and bold edges show" (shades: Shades) {
  width = each(BoldWidth.all)
  if shades.too_dark_for(width) is not none or shades.too_alike() is not none { return }

  all = marks(sheet.key_sheet(Puzzle.from_seed(Hexagon { size: 1 }, 0), 0, none, shades))
  bold = of_class(all, "bold")[0].get("stroke")
  fills = of_class(all, "diamonds").map(path => copy path.get("fill"))
  for at, fill in fills {
    expect lightness(fill) - lightness(bold) >= if width is :thin { 0.3 } else { 0.14 }
    expect contrast(fill, bold) >= 2.0
    if width is :thin { expect channel_gap(fill, bold) >= 64 }
    expect fills[..at].all(other => channel_gap(fill, other) >= 8)
  }
}

test "no color is refused as too dark if it's 0.3 lighter than the bold edges" (shade: Shade) {
  if lightness("{shade}") - lightness("#1d2433") >= 0.3 {
    expect Shades { top: shade, left: shade, right: shade }.too_dark_for(each(BoldWidth.all))
      is none
  }
}

test "bold edges count as thin if they're drawn under 1 mm thick" {
  hexagon = Hexagon { size: each(1..=max_size) }
  bold = of_class(marks(sheet.puzzle_sheet(hexagon, Set(), 0)), "bold")
  for path in bold {
    expect (path.line_width() < units_per_mm)
      == (path.is_in_hexagon() and sheet.bold_width(hexagon) is :thin)
  }
}
