// The WCAG 2 contrast ratio, written from its definition. It shares no code with the program.

// Each color is written as in a sheet, such as #1d2433.
pub fn contrast(one: Str, other: Str) -> F64 {
  (a, b) = (luminance(one), luminance(other))
  (max(a, b) + 0.05) / (min(a, b) + 0.05)
}

fn luminance(color: Str) -> F64 {
  0.2126 * light(color[1..3]) + 0.7152 * light(color[3..5]) + 0.0722 * light(color[5..])
}

fn light(digits: Str) -> F64 {
  value = F64(digits.parse_digits(16) else panic("not a color")) / 255.0
  if value <= 0.04045 { value / 12.92 } else { ((value + 0.055) / 1.055).pow(2.4) }
}

expect contrast("#000000", "#ffffff").to_fixed(2) == "21.00"
expect contrast("#ffffff", "#0000ff").to_fixed(2) == "8.59"
expect contrast("#767676", "#ffffff").to_fixed(2) == "4.54"
