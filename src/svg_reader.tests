// Reads a sheet back as a viewer would: as marks on a page, in the order they're painted. It
// refuses anything that it doesn't understand, such as a comment or an `opacity`, so nothing in the
// file can get past the tests.
import html { Tag }
import ./flat_model { Dot, Shape }

pub data Area { left: F64, top: F64, right: F64, bottom: F64 }

// What an element has inherited or been given. A place (a, b) in it is at
// (x + a * scale, y + b * scale) on the page, and it's cut off outside `window`.
pub data Setting {
  attributes: Map<Text, Text> = Map(),
  x: F64 = 0.0,
  y: F64 = 0.0,
  scale: F64 = 1.0,
  window: Area = Area { left: 0.0, top: 0.0, right: 0.0, bottom: 0.0 },
}

// A path, a rectangle, a circle or a line of text.
pub data Mark { element: Text, setting: Setting, words: Text = "" }

table known_attributes(element: Str) -> Str {
  "svg"    => "xmlns id x y width height viewbox"
  "g"      => "transform fill stroke stroke-width stroke-linejoin font-family font-size text-anchor"
  "path"   => "class d fill stroke stroke-width stroke-linecap"
  "rect"   => "width height fill"
  "circle" => "class cx cy r fill stroke stroke-width"
  "text"   => "x y font-size font-weight"
  "title"  => ""
  else     => panic("the reader doesn't know this element")
}

pub fn marks(svg: Str) -> List<Mark> {
  var open = List<Mark>(), painted = List<Mark>()
  for token in html.tokens(svg) {
    match token {
      :start(tag) => {
        mark = Mark { element: tag.name, setting: setting_of(tag, open.last()?.setting) }
        if tag.is_self_closing { painted.push(mark) } else { open.push(mark) }
      }
      :end(name) => {
        mark = open.pop() else panic("an end tag has no start")
        expect mark.element == name
        if name is not "svg" | "g" | "title" { painted.push(mark) }
      }
      :text(words) => if not words.is_blank() {
        edit mark = open[open.size - 1]
        expect mark.element is "text" | "title"
        mark.words.add(words)
      }
      :comment(_) => panic("the sheet has a comment")
    }
  }

  expect open.is_empty()
  painted
}

pub fn hexagon_marks(svg: Str) -> List<Mark> { marks(svg).filter(mark => mark.is_in_hexagon()) }

pub fn of_class(all: [Mark], class: Str) -> List<Mark> {
  all.filter(mark => mark.get("class") == class)
}

pub fn seed_at_foot(svg: Str) -> u64 {
  (_, some(rest)) = svg.cut_text(", seed ") else panic("no seed on the sheet")
  (seed_and_level, _) = rest.cut('<')
  (seed, _) = seed_and_level.cut(',')
  seed.to_u64() else panic("the seed isn't a number")
}

fn setting_of(tag: Tag, parent: Setting?) -> Setting {
  var setting = parent else Setting {}
  for name in ["x", "y", "width", "height", "class"] { setting.attributes.swap_remove(name) }
  known = known_attributes(tag.name).words().list()
  for (name, value) in tag.attributes {
    expect known.has(name)
    setting.attributes[name] = value
  }

  if tag.get("transform") is some(transform) { setting.transform(transform) }
  if tag.get("viewbox") is some(view) {
    [left, top, width, height] = numbers(view) else panic("not a viewBox")
    view_box = Area { left, top, right: left + width, bottom: top + height }
    if parent is none { setting.window = view_box } else { setting.fit(view_box) }
  }

  setting
}

fn numbers(text: Str) -> List<F64> {
  text.words().map(word => word.to_float() else panic("not a number"))
}

fn Setting.number(self, name: Str) -> F64 { numbers(@attributes.get(name) else "0")[0] }

fn Setting.transform(edit self, steps: Str) {
  for step in steps.trim_suffix(")").split(')') {
    (name, arguments) = step.trim().cut('(')
    match (name, numbers(arguments else "")) {
      ("translate", [across, down]) => {
        @x += across * @scale
        @y += down * @scale
      }
      ("scale", [factor]) => @scale *= factor
      else => panic("the reader doesn't know this transform")
    }
  }
}

// An inner `svg` centers its viewBox in its window, as large as will fit.
fn Setting.fit(edit self, view: Area) {
  (left, top) = (@x + @number("x") * @scale, @y + @number("y") * @scale)
  (width, height) = (@number("width") * @scale, @number("height") * @scale)
  @window = Area { left, top, right: left + width, bottom: top + height }
  @scale = min(width / view.width(), height / view.height())
  @x = @window.center_x() - view.center_x() * @scale
  @y = @window.center_y() - view.center_y() * @scale
}

pub fn Area.width(self) -> F64 { @right - @left }
pub fn Area.height(self) -> F64 { @bottom - @top }
pub fn Area.center_x(self) -> F64 { (@left + @right) / 2.0 }
pub fn Area.center_y(self) -> F64 { (@top + @bottom) / 2.0 }

// Returns "" for an attribute that isn't set.
pub fn Mark.get(self, name: Str) -> Str { @setting.attributes.get(name) else "" }

pub fn Mark.is_in_hexagon(self) -> Bool { @get("id") == "hexagon" }

// Returns a path's shapes, each with its corners in the order drawn.
pub fn Mark.outlines(self) -> List<List<Dot>> {
  @get("d").trim_prefix("M").split('M').map(shape => shape.trim_suffix("Z").words().map(read_dot))
}

pub fn Mark.shapes(self) -> List<Shape> { @outlines().map(corners => corners.sorted()) }

fn read_dot(place: Str) -> Dot {
  [x, y] = place.split(',').map(number => number.to_int() else panic("not a number"))
    else panic("not a place")
  expect x % 52 == 0 and y % 30 == 0
  (x / 52, y / 30)
}

// Returns a line's width on the page, or 0 if the mark has no line.
pub fn Mark.line_width(self) -> F64 {
  if @get("stroke") is "" | "none" { 0.0 } else { @setting.number("stroke-width") * @setting.scale }
}

// Returns how far a mark's center is inside a shape of the same drawing, on the page. It's negative
// if it's outside. The corners have to go around the shape.
pub fn Mark.depth_in(self, corners: [Dot]) -> F64 {
  area = @ink_area()
  Setting { x, y, scale, .. } = @setting
  places = corners.map(dot => (x + F64(dot.0 * 52) * scale, y + F64(dot.1 * 30) * scale))
  var depth = F64.infinity()
  for at, from in places {
    (to, other) = (places[(at + 1) % places.size], places[(at + 2) % places.size])
    here = offset(from, to, (area.center_x(), area.center_y()))
    depth = min(depth, if offset(from, to, other) > 0.0 { here } else { -here })
  }

  depth
}

// Returns a place's distance from a line, with a sign for which side it's on.
fn offset(from: (F64, F64), to: (F64, F64), place: (F64, F64)) -> F64 {
  (across, down) = (to.0 - from.0, to.1 - from.1)
  (across * (place.1 - from.1) - down * (place.0 - from.0)) / across.hypot(down)
}

// This is closer than `area` for a number. Digits stand on the baseline, and are under three
// quarters as tall as their type.
pub fn Mark.ink_area(self) -> Area {
  if @element != "text" { return @area() }

  (area, em) = (@area(), @setting.number("font-size") * @setting.scale)
  Area { ..area, top: area.top + em / 4.0, bottom: area.bottom - em / 4.0 }
}

// Returns the part of the page that the mark takes up. For text it's a generous guess.
pub fn Mark.area(self) -> Area {
  Setting { x, y, scale, .. } = @setting
  if @element == "text" {
    expect @get("text-anchor") == "middle"
    em = @setting.number("font-size") * scale
    (middle, baseline) = (x + @setting.number("x") * scale, y + @setting.number("y") * scale)
    half = 0.3 * em * F64(@words.char_count())
    return Area {
      left: middle - half,
      top: baseline - em,
      right: middle + half,
      bottom: baseline + em / 4.0,
    }
  }

  if @element == "rect" {
    (width, height) = (@setting.number("width") * scale, @setting.number("height") * scale)
    return Area { left: x, top: y, right: x + width, bottom: y + height }
  }

  if @element == "circle" {
    (across, down) = (x + @setting.number("cx") * scale, y + @setting.number("cy") * scale)
    reach = @setting.number("r") * scale + @line_width() / 2.0
    return Area {
      left: across - reach,
      top: down - reach,
      right: across + reach,
      bottom: down + reach,
    }
  }

  dots = @outlines().flat_map(corners => corners)
  across = dots.map(dot => x + F64(dot.0 * 52) * scale).sorted()
  down = dots.map(dot => y + F64(dot.1 * 30) * scale).sorted()
  (last, half) = (dots.size - 1, @line_width() / 2.0)
  Area {
    left: across[0] - half,
    top: down[0] - half,
    right: across[last] + half,
    bottom: down[last] + half,
  }
}

test "the reader places marks as a viewer does" {
  [moved, fitted] = marks("""
    <svg viewBox="0 0 500 500"><g transform="translate(10 20) scale(2)" stroke="red">
    <path d="M0,0 52,30" stroke-width="3"/></g>
    <svg x="100" y="0" width="400" height="120" viewBox="0 -30 52 60"><path d="M0,0 52,30"/></svg>
    </svg>
    """)
    else panic("not two marks")
  expect moved.area() == Area { left: 7.0, top: 17.0, right: 117.0, bottom: 83.0 }
  expect fitted.area() == Area { left: 248.0, top: 60.0, right: 352.0, bottom: 120.0 }
  expect fitted.setting.window == Area { left: 100.0, top: 0.0, right: 500.0, bottom: 120.0 }
}
