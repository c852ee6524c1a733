// Which command lines the real main accepts, and how it refuses the others.
import server/scenarios { CommandResult, read_file, run_command }
import ./machine { expect_only_saves, with_tool }
import ./samples { key_svg, puzzle_svg }
import ./svg_reader { marks, of_class }
import ./wcag { contrast }

// Expects nothing but this message, and no sheet made or changed.
fn expect_refused(arguments: Str, message: Str) {
  expect_only_saves([], () => {
    expect run_command("--seed 7 {arguments}")
      == CommandResult { exit_code: 2, stderr: "cubes: {message} (see --help)\n" }
  })
}

// The help

test "the help says that an old puzzle needs its size as well as its seed" with scenarios {
  with_tool(() => {
    help = run_command("--help").stdout
    line = help.lines().first_where(line => line.contains("--seed")) else panic("no --seed")
    expect line.contains("--size")
  })
}

test "the help gives the range of sizes" with scenarios {
  with_tool(() => { expect run_command("--help").stdout.contains("(1 to 30)") })
}

test "the help gives the form of the shades" with scenarios {
  with_tool(() => {
    help = run_command("--help").stdout
    expect help.contains("--shades TOP,LEFT,RIGHT") and help.contains("six hexadecimal digits")
  })
}

// Reading the options

test "the last of a repeated option counts" with scenarios {
  with_tool(() => {
    expect run_command("--size 31 --seed 1 --size 4 --seed 20 --grade")
      == CommandResult { stdout: "Size 4, seed 20: medium, forced moves place 24 of 48 diamonds\n" }
  })
}

test "a bad size or seed is refused with its option's name" with scenarios {
  arguments = each("--size 0", "--size=-1", "--size 31", "--size big", "--seed=-1", "--seed 1.5")
  with_tool(() => {
    result = run_command(arguments)
    expect result.exit_code == 2 and result.stdout.is_empty()
    expect result.stderr.contains(arguments[..6])
  })
}

test "a level other than easy, medium or hard is refused with those words" with scenarios {
  word = each("expert", "Easy", "eas", "1")
  expect_refused("--level {word} --out p.svg", "--level has to be one of easy, medium, hard")
}

test "malformed shades are reported before a bad size, and that before dark or alike shades"
    with scenarios {
  (arguments, start) = each(
    ("--size 31 --shades bad", "--shades must be TOP,LEFT,RIGHT"),
    ("--size 9 --grade --shades bad", "--shades must be TOP,LEFT,RIGHT"),
    ("--unknown --shades bad", "--shades must be TOP,LEFT,RIGHT"),
    ("--level expert --size 31", "--size must be 3 to 8 with --level"),
    ("--shades 000000,000000,000000 --size 9 --steps s.svg", "--size must be 1 to 8"),
    ("--shades ffff00,ffff00,000000 --key k.svg", "--shades #000000 is too dark"),
    ("--shades ffff00,1565c0,000000 --key k.svg --size 11", "--shades #1565c0 is too dark"),
  )
  with_tool(() => {
    expect run_command(arguments).stderr.starts_with("cubes: {start}")
  })
}

// Sizes

// Gives a run's options for a key, beside a printed puzzle and beside a saved one.
fn each_way_to_save() -> Str { each("--key k.svg", "--out p.svg --key k.svg") }

test "sizes up to the largest are accepted, and both sheets are saved" with scenarios {
  set_time_limit(120s)
  size = each(11, 20, 30)
  (puzzle, key) = (puzzle_svg(size, 7), key_svg(size, 7))
  with_tool(() => {
    expect run_command("--size {size} --seed 7 --out p.svg --key k.svg") == CommandResult {}
    expect read_file("p.svg") == puzzle and read_file("k.svg") == key
  })
}

test "a size that can't be read on paper is refused with the range" with scenarios {
  size = each("--size 0", "--size 31", "--size 85", "-n 300", "-n 10000000000000000000")
  expect_refused("{size} {each_way_to_save()}", "--size must be 1 to 30")
}

test "any size outside 1 to 30 is refused, however long" (number: Int, zeros: u8) with scenarios {
  digits = "{number}" + "0".repeat(zeros)
  if digits.to_int() is some(size) and 1 <= size <= 30 { return }
  expect_refused("--size {digits} {each_way_to_save()}", "--size must be 1 to 30")
}

test "a size that can't be solved is refused with the range that can" with scenarios {
  size = each("0", "-1", "9", "30", "31", "10000000000000000000")
  option = each("--grade", "--steps s.svg", "--steps=s.svg")
  arguments = each("--size {size} {option}", "{option} -n {size}")
  files = each("--out p.svg", "--key k.svg", "--out p.svg --key k.svg")
  expect_refused("{arguments} {files}", "--size must be 1 to 8 with --grade or --steps")
}

test "a size that has no choice of level is refused with the range that has" with scenarios {
  size = each("0", "1", "2", "9", "31", "10000000000000000000")
  options = each(
    "--level easy",
    "--level=hard --grade",
    "--grade --level=easy",
    "--steps s.svg --level easy",
  )
  expect_refused(
    "--size {size} {options} {each_way_to_save()}",
    "--size must be 3 to 8 with --level",
  )
}

// The form of the shades

test "shades that aren't TOP,LEFT,RIGHT in hexadecimal are refused with that form" with scenarios {
  arguments = each(
    "--shades fff9c4,8fd694",
    "--shades fff9c4,8fd694,e0666g --out p.svg --key k.svg",
    "--shades ffc,8d9,e66 --grade",
    "--steps s.svg --shades=",
    "--shades fff9c4, 8fd694, e06666",
    "--shades -ff9c4,8fd694,e06666",
    "--shades",
  )
  expect_refused(
    arguments,
    "--shades must be TOP,LEFT,RIGHT, each six hexadecimal digits, as in fff9c4,8fd694,e06666",
  )
}

test "good shades aren't blamed for another mistake" with scenarios {
  shades = each("--shades fff9c4,8fd694,e06666", "--shades=fff9c4,8fd694,e06666")
  expect_refused("{shades} --size 31 {each_way_to_save()}", "--size must be 1 to 30")
}

// Shades that are too dark or too alike

test "a shade that would hide the bold edges is refused for any sheet" with scenarios {
  var colors: List<Text> = ["fff9c4", "8fd694", "e06666"]
  dark = each("000000", "1d2433", "000080", "525252", "0000ff", "800080")
  colors[each(0..3)] = dark
  outputs = each("", "--grade --out p.svg", "--grade --key k.svg", "--grade --steps s.svg")
  expect_refused(
    "--shades {colors.join(",")} {outputs}",
    "--shades #{dark} is too dark for the bold edges to show; choose a lighter colour",
  )
}

test "a deep blue that hides the bold edges is refused, though its hue differs" with scenarios {
  expect_refused(
    "--size 10 --shades ffff00,0000e4,0000ff --out p.svg --key k.svg",
    "--shades #0000e4 is too dark for the bold edges to show; choose a lighter colour",
  )
}

test "teal, brown, mid blue and dark gray are accepted" with scenarios {
  (arguments, stdout) = each(
    (
      "--size 4 --shades 008080,8b4513,1565c0 --grade --steps s.svg",
      "Size 4, seed 7: easy, forced moves place 48 of 48 diamonds\n",
    ),
    ("--size 10 --shades ffff00,ff0000,535353", ""),
  )
  with_tool(() => {
    expect run_command("--seed 7 {arguments} --out p.svg --key k.svg") == CommandResult { stdout }
  })
}

// Tries the color on each face of each sheet.
fn expect_judged_by_contrast(color: Str) {
  var colors: List<Text> = ["fff9c4", "8fd694", "e06666"]
  colors[each(0..3)] = color
  option = each("--out", "--key", "--steps")
  with_tool(() => {
    result = run_command("-n 1 --seed 7 --grade --shades {colors.join(",")} {option} a.svg")
    expect result.stderr.contains("{color} is too dark") == (contrast(color, "#1d2433") < 2.0)

    all = marks(read_file("a.svg") else return)
    for bold in of_class(all, "bold") {
      faces = of_class(all, "diamonds")
      expect faces.all(face => contrast(face.get("fill"), bold.get("stroke")) >= 2.0)
    }
  })
}

test "a shade is too dark just if bold edges have under 2 to 1 on it" (red: u8, green: u8, blue: u8)
    with scenarios {
  expect_judged_by_contrast("#{red.hex(2)}{green.hex(2)}{blue.hex(2)}")
}

// The last two are the nearest of all colors, with 1.9999996 and 2.0000003.
test "shades just either side of 2 to 1 contrast are judged by it" with scenarios {
  expect_judged_by_contrast(each("#525252", "#535353", "#773397", "#882196"))
}

test "a fairly dark shade is only refused for a key whose bold edges are thin" with scenarios {
  deep = each("1565c0", "008000", "747474")
  shades = "--shades ffff00,ff0000,{deep}"
  expect_refused(
    "--size {each(11, 30)} {shades} {each("", "--out p.svg")} --key k.svg",
    "--shades #{deep} is too dark for the bold edges to show; choose a lighter colour",
  )
}

test "shades that look like one are refused for the key and the steps" with scenarios {
  (shades, pair) = each(
    ("deb887,deb887,deb887", "#deb887 and #deb887"),
    ("ff0000,fe0101,ffff00", "#ff0000 and #fe0101"),
    ("ffffff,ff0000,f2f2f2", "#ffffff and #f2f2f2"),
    ("ffff00,8FD694,#8fd694", "#8fd694 and #8fd694"),
  )
  expect_refused(
    "--shades {shades} {each("--out p.svg --key k.svg", "--grade --steps s.svg")}",
    "--shades {pair} are too alike for the cubes to show; choose colours that differ more",
  )
}

test "shades are accepted if they spoil no sheet that's made" with scenarios {
  sheets = "--key k.svg --steps s.svg"
  arguments = each(
    "000000,000000,000000 --grade",
    "deb887,deb887,deb887",
    "ffff00,ff0000,1565c0 --size 10 --key k.svg",
    "ffff00,ff0000,1565c0 --size 11",
    "ffff00,ff0000,757575 --size 11 --key k.svg",
    "ffff00,ff0000,1e90ff --size 11 --key k.svg",
    "ffffff,f1f1f1,757575 {sheets}",
    "ffff00,ff0000,1565c0 {sheets}",
    "008000,ffffff,ffa500 {sheets}",
    "e8c9a0,deb887,c9a070 {sheets}",  // These are three woods.
    "ff8080,60c060,80a8ff {sheets}",  // These differ in hue, and hardly in lightness.
  )
  with_tool(() => {
    result = run_command("--size 2 --seed 7 --shades {arguments}")
    expect result.exit_code == 0 and result.stderr.is_empty()
  })
}

test "a grade alone takes any shades, and they don't change it" with scenarios {
  set_time_limit(120s)
  with_tool(() => {
    expect run_command("--size 8 --seed 1442 --shades 000000,000000,000000 --grade")
      == CommandResult {
        stdout: "Size 8, seed 1442: expert, forced moves place 71 of 192 diamonds\n",
      }
  })
}
