// The three colors that fill the diamonds, and whether a sheet can be read in them.
import colors
import ./grid { Axis }

// Red, green and blue, with a byte for each.
pub type Rgb = Int where 0 <= it <= 0xff_ffff

pub data Shade { rgb: Rgb }

// These are the faces of the single cube in the key of size 1.
pub data Shades { top: Shade, left: Shade, right: Shade }

// The light comes from above. These also differ on a black-and-white printer.
pub const usual_shades = Shades {
  top: Shade { rgb: 0xfdf0c8 },
  left: Shade { rgb: 0xeda55c },
  right: Shade { rgb: 0x5f8fb8 },
}

// The color of the bold edges and the diamonds' outlines.
pub const ink = Shade { rgb: 0x1d2433 }

pub Shade is Shown {
  fn text(self) -> Text { "#{@rgb.hex(6)}" }
}

fn Shade.read(text: Str) -> Shade? {
  digits = text.trim_prefix("#")
  if digits.size != 6 { return none }
  Shade { rgb: Rgb(try digits.parse_digits(16)) }
}

fn Shade.channels(self) -> (u8, u8, u8) { (u8(@rgb >> 16), u8.wrap(@rgb >> 8), u8.wrap(@rgb)) }

// In Oklab, equal distances look about equally different, and black to white is 1.
fn Shade.oklab(self) -> (F64, F64, F64) {
  (red, green, blue) = @channels()
  colors.rgb(red, green, blue).to_oklab()
}

fn Shade.lightness(self) -> F64 { @oklab().0 }

fn Shade.distance_to(self, other: Shade) -> F64 {
  (one, two) = (@oklab(), other.oklab())
  (one.0 - two.0).hypot(one.1 - two.1).hypot(one.2 - two.2)
}

// This is WCAG 2's relative luminance.
fn Shade.luminance(self) -> F64 {
  (red, green, blue) = @channels()
  0.2126 * light(red) + 0.7152 * light(green) + 0.0722 * light(blue)
}

fn light(channel: u8) -> F64 { colors.srgb_to_linear(F64(channel) / 255.0) }

// This is WCAG 2's ratio, which runs from 1 to 21.
fn Shade.contrast_with(self, other: Shade) -> F64 {
  (one, two) = (@luminance(), other.luminance())
  (max(one, two) + 0.05) / (min(one, two) + 0.05)
}

// True if a black-and-white printer makes it a gray that looks nearer to black than to white. These
// are PostScript's weights, by which a bright red is much darker than it looks in color.
pub fn Shade.is_dark(self) -> Bool {
  (red, green, blue) = @channels()
  (30 * Int(red) + 59 * Int(green) + 11 * Int(blue)) / 100 < 100
}

pub Shades is Shown {
  fn text(self) -> Text { "{@top},{@left},{@right}" }
}

pub const form_of_shades: Literal =
  "must be TOP,LEFT,RIGHT, each six hexadecimal digits, as in fff9c4,8fd694,e06666"

pub Shades is FromText {
  misfit = form_of_shades

  fn read(text: Str) -> Shades? {
    [top, left, right] = text.split(',').list() else return none
    Shades { top: try Shade.read(top), left: try Shade.read(left), right: try Shade.read(right) }
  }
}

// A diamond's direction is that of the edge that it covers.
pub fn Shades.for_direction(self, direction: Axis) -> Shade {
  match direction {
    :z => @top
    :x => @left
    :y => @right
  }
}

// Returns a shade that would hide the bold edges. A thin line needs a lighter ground than a thick.
pub fn Shades.too_dark(self, has_thin_edges: Bool) -> Shade? {
  [@top, @left, @right].first_where(shade => {
    shade.contrast_with(ink) < 2.0 or has_thin_edges and shade.lightness() - ink.lightness() < 0.3
  })
}

// Returns two shades that would look like one, so that the cubes wouldn't appear. The limit is
// about twice the least difference that an eye can see.
pub fn Shades.too_alike(self) -> (Shade, Shade)? {
  pairs = [(@top, @left), (@top, @right), (@left, @right)]
  pairs.first_where(((one, other)) => one.distance_to(other) < 0.04)
}
