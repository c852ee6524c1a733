expect Shades.read("fdf0c8,eda55c,5f8fb8") == usual_shades
expect Shades.read("#FFF9C4,8Fd694,#00000A")?.text() == "#fff9c4,#8fd694,#00000a"

test "any colors are read, in either case and with or without a #" (shades: Shades) {
  written = each("{shades}", "{shades}".upper_ascii())
  expect Shades.read(written) == shades and Shades.read(written.replace("#", "")) == shades
}

test "a color that isn't six hexadecimal digits is refused, on any face" {
  var colors: List<Text> = ["fff9c4", "8fd694", "e06666"]
  colors[each(0..3)] = each(
    "",
    "#",
    "ffc",
    "#ffc",
    "e0666",
    "#e0666",
    "0e06666",
    "e06666ff",
    "e0666g",
    "##e06666",
    "e06666#",
    " e06666",
    "e06666 ",
    " e0666",
    "e06666\n",
    "+e0666",
    "-e0666",
    "0xe066",
    "e0_666",
    "orange",
    "e066é",
  )
  expect Shades.read(colors.join(",")) is none
}

test "anything but three colors with commas between them is refused" {
  text = each(
    "",
    "fff9c4",
    "fff9c4,8fd694",
    "fff9c4,8fd694,e06666,",
    ",fff9c4,8fd694,e06666",
    "fff9c4,8fd694,e06666,5f8fb8",
    "fff9c4;8fd694;e06666",
    "fff9c4 8fd694 e06666",
  )
  expect Shades.read(text) is none
}
