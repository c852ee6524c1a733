// The three colors that fill the diamonds, and whether a sheet can be read in them.
//
// A shade's darkness is measured in three ways, each for one job:
// - Its WCAG contrast with the ink says whether any bold edge shows on it.
// - Its Oklab lightness says whether a thin bold edge does too.
// - The gray that a printer makes of it chooses the numbers' color. That never refuses a shade.
import colors
import ./grid { Axis }

// Red, green and blue, with a byte for each.
pub type Rgb = Int where 0 <= it <= 0xff_ffff

pub data Shade { rgb: Rgb }

// These are the faces of the single cube in the key of size 1.
pub data Shades { top: Shade, left: Shade, right: Shade }

// The light comes from above. These also differ on a black-and-white printer.
pub const usual_shades = Shades {
  top: Shade { rgb: 0xfdf0c8 },
  left: Shade { rgb: 0xeda55c },
  right: Shade { rgb: 0x5f8fb8 },
}

// The color of the bold edges and the diamonds' outlines.
pub const ink = Shade { rgb: 0x1d2433 }

// On the page, a thin bold edge is under 1 mm thick.
pub type BoldWidth = thick | thin

// Every shade needs this WCAG contrast with the ink.
const least_contrast = 2.0

// Under thin bold edges, a shade also has to be this much lighter than the ink, in Oklab.
const least_lightness_over_thin_edges = 0.3

// Two faces have to be this far apart in Oklab. It's about twice the least that an eye can see.
const least_distance = 0.04

pub Shade is Shown {
  fn text(self) -> Text { "#{@rgb.hex(6)}" }
}

fn Shade.read(text: Str) -> Shade? {
  digits = text.trim_prefix("#")
  if digits.size != 6 { return none }
  Shade { rgb: Rgb(try digits.parse_digits(16)) }
}

fn Shade.channels(self) -> (u8, u8, u8) { (u8(@rgb >> 16), u8.wrap(@rgb >> 8), u8.wrap(@rgb)) }

// In Oklab, equal distances look about equally different, and black to white is 1.
fn Shade.oklab(self) -> (F64, F64, F64) {
  (red, green, blue) = @channels()
  colors.rgb(red, green, blue).to_oklab()
}

fn Shade.lightness(self) -> F64 { @oklab().0 }

fn Shade.distance_to(self, other: Shade) -> F64 {
  (one, two) = (@oklab(), other.oklab())
  (one.0 - two.0).hypot(one.1 - two.1).hypot(one.2 - two.2)
}

// This is WCAG 2's relative luminance.
fn Shade.luminance(self) -> F64 {
  (red, green, blue) = @channels()
  0.2126 * light(red) + 0.7152 * light(green) + 0.0722 * light(blue)
}

fn light(channel: u8) -> F64 { colors.srgb_to_linear(F64(channel) / 255.0) }

// This is WCAG 2's ratio, which runs from 1 to 21.
fn Shade.contrast_with(self, other: Shade) -> F64 {
  (one, two) = (@luminance(), other.luminance())
  (max(one, two) + 0.05) / (min(one, two) + 0.05)
}

fn Shade.hides_bold_edges(self, width: BoldWidth) -> Bool {
  if @contrast_with(ink) < least_contrast { return true }
  width is :thin and @lightness() - ink.lightness() < least_lightness_over_thin_edges
}

// Returns the gray that a black-and-white printer makes of it, from 0 to 255. These are
// PostScript's weights, by which a bright red is much darker than it looks in color.
fn Shade.printed_gray(self) -> Int {
  (red, green, blue) = @channels()
  (30 * Int(red) + 59 * Int(green) + 11 * Int(blue)) / 100
}

pub fn Shade.needs_white_numbers(self) -> Bool {
  middle_gray = 100  // Any darker gray looks nearer to black than to white.
  @printed_gray() < middle_gray
}

pub Shades is Shown {
  fn text(self) -> Text { "{@top},{@left},{@right}" }
}

pub const form_of_shades: Literal =
  "must be TOP,LEFT,RIGHT, each six hexadecimal digits, as in fff9c4,8fd694,e06666"

pub Shades is FromText {
  misfit = form_of_shades

  fn read(text: Str) -> Shades? {
    [top, left, right] = text.split(',').list() else return none
    Shades { top: try Shade.read(top), left: try Shade.read(left), right: try Shade.read(right) }
  }
}

// A diamond's direction is that of the edge that it covers.
pub fn Shades.for_direction(self, direction: Axis) -> Shade {
  match direction {
    :z => @top
    :x => @left
    :y => @right
  }
}

// Returns the first shade that would hide bold edges of this width.
pub fn Shades.too_dark_for(self, width: BoldWidth) -> Shade? {
  [@top, @left, @right].first_where(shade => shade.hides_bold_edges(width))
}

// Returns two shades that would look like one, so that the cubes wouldn't appear.
pub fn Shades.too_alike(self) -> (Shade, Shade)? {
  pairs = [(@top, @left), (@top, @right), (@left, @right)]
  pairs.first_where(((one, other)) => one.distance_to(other) < least_distance)
}
