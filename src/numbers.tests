// What each key does with the number that's typed before it.
import ./examples { across, north, room, spot, with_window }
import ./geometry { meters }
import ./house { House }
import ./typing { app_after, screen_after, starts_and_widths, type_into }

test "a typed number can be corrected or dropped" {
  expect screen_after(House {}, "125").contains("125_")
  expect app_after(House {}, "123⌫5→").cursor.x == 125
  expect app_after(House {}, "125⎋→").cursor.x == 20
}

test "a length with a decimal mark is in meters" {
  expect app_after(room(400, 300), "115→1.20v").house.openings == [north(:window, 115, 120)]

  app = app_after(room(400, 300), "100→d5.20→")
  expect app.cursor == spot(620, 0) and app.house.openings == [north(:door, 100, 100)]
}

test "the room is the same in meters as in centimeters" {
  expect app_after(House {}, "w4.→\r3.0↓\r4,00←\r3.00↑\r\r").house == room(400, 300)
}

test "a length in meters can leave out a side of its mark, or be corrected" {
  (typed, opening) = each(
    ("1.15→1.20v", north(:window, 115, 120)),
    ("1.15→1.25⌫v", north(:window, 115, 120)),
    ("1.15→1.2.⌫v", north(:window, 115, 120)),
    ("1.15→.9d", north(:door, 115, 90)),
    ("100→d0.1>", north(:door, 110, 100)),
    ("100→d.⎋", north(:door, 100, 100)),
    ("100→d,⎋", north(:door, 100, 100)),
    ("100→.⌫d", north(:door, 100, 100)),
  )
  expect app_after(room(400, 300), typed).house.openings == [opening]
}

test "a number is shown as it was typed" {
  typed = each("1.20", "4,", ".", "007", "1.2.0", "1,200", "999995")
  expect screen_after(House {}, typed).contains("{typed}_")
  expect screen_after(House {}, "{typed}5⌫").contains("{typed}_")
}

test "a bad number refuses its whole command, and none of it is left for the next" {
  (typed, reason) = each(
    ("1.22v", "steps of 5 cm"),
    ("1,200→", "only two decimals"),
    ("1.2.0v", "only one decimal mark"),
    ("1.2,0v", "only one decimal mark"),
    (".v", "needs a digit"),
    ("2.40H", "counts courses"),
    ("1000.→", "beyond the plot"),
    ("100000000000000000005→", "beyond the plot"),
    ("100000]", "more than 5 digits"),
  )
  var app = app_after(room(400, 300), "100→")
  expect type_into(edit app, typed).contains(reason)
  expect app.house == room(400, 300) and app.cursor == spot(100, 0)

  _ = type_into(edit app, "d")
  expect app.house.openings == [north(:door, 100, 100)]
}

test "a length can be typed as the help shows it, with a space before its key" {
  house = app_after(room(400, 300), "100→90 d30 L{each("", "30 L")}").house
  expect house.openings == [north(:door, 100, 90)] and house.bearing == 30
  expect app_after(House {}, "w320 →\r").house.walls == [across(0, 0, 320)]
  expect app_after(House {}, "2  H").house.courses == 14
  expect screen_after(House {}, "90 ").contains("90 _  now press")
}

test "a spoiled number refuses the next move or edit, and none of it is left for the one after" {
  before = app_after(room(400, 300), "100→")
  var app = copy before
  typed = each("1. 20v", "1m20v", ".9md", "90cmd", "90 cmd", "1 00→", "2mH", "2m]", "30cmL", "9mx")
  screen = type_into(edit app, typed)
  expect app.notice is some(:warning(refusal)) and screen.contains(refusal)
  expect app.house == before.house and app.cursor == before.cursor and app.course == 0

  _ = type_into(edit app, "d")
  expect app.house.openings == [north(:door, 100, 100)]
}

test "a spoiled number stays on the screen with a warning, whatever else is done meanwhile" {
  number = each("90m", "90c", "9 0", "90ñ")
  var app = app_after(room(400, 300), "110→d")
  screen = type_into(edit app, number + each("", "\t", "z", "e", "n", "p", "?x", "?⎋"))
  expect screen.contains("{number}_  That isn't a number. Backspace corrects it")
  expect type_into(edit app, "\r").contains("doesn't take a length")
  expect app.house.openings == [north(:door, 110, 100)]
}

test "a number can be corrected, dropped or pasted, and an unused key leaves it as it is" {
  (typed, width) = each(
    ("90m⌫", 90),
    ("90ñ⌫", 90),
    ("9 ⌫0", 90),
    ("90m⎋", 100),
    ("90\t", 90),
    ("m ", 100),
    ("«90»", 90),
    ("« 0,90\r\n»", 90),
    ("1.«2»5", 125),
    ("?«90»", 90),
    ("« »", 100),
  )
  expect app_after(room(400, 300), "100→{typed}d").house.openings == [north(:door, 100, width)]
}

test "a paste never runs a command, and the warning fits however long it is" {
  var app = app_after(room(400, 300), "100→")
  screen = type_into(edit app, "«{"90d x\r".repeat(each(1, 100))}»")
  expect screen.contains("90d x _  That isn't a number. Backspace corrects it, Esc drops it.")
  _ = type_into(edit app, "d")
  expect app.house == room(400, 300)
}

test "a paste that leaves only blanks doesn't close the help" {
  // The second leaves a no-break space as the whole number.
  before = each("", "«\u{a0}5»⌫")
  expect screen_after(House {}, "{before}?« »").contains("Keys.")
}

test "a key that takes no length refuses one in meters, if it counts courses or edits the house" {
  (keys, reason) = each(
    (["s", "S", "t", "T", "h", "H", "[", "]", "⇞", "⇟", "↑", "↓"], "counts courses"),
    (["w", "\r", "x", "⌦", "b", "u", "r"][..], "doesn't take a length"),
    (["c"][..], "isn't a number"),
  )
  before = app_after(room(400, 300), "100→v]eHHu")
  for key in keys {
    var app = copy before
    expect type_into(edit app, "1.{key}").contains(reason)
    expect app.house == before.house and app.course == before.course and app.anchor is none
  }
}

test "any number is refused before a key that edits the house and takes none" {
  before = app_after(room(400, 300), "100→HHu")
  var app = copy before
  typed = each("120", "1", "0", "999995") + each("w", "\r", "x", "⌦", "b", "R", "u", "r")
  expect type_into(edit app, typed).contains("doesn't take a length or a count")
  expect app.house == before.house and app.anchor is none and app.number.text is none
}

test "c spoils any number, and adds no column" {
  number = each("120", "1", "0", "999995", "90 ")
  var app = app_after(room(400, 300), "100→")
  expect type_into(edit app, "{number}c").contains("{number}c_  That isn't a number")
  expect app.house == room(400, 300)
}

test "a key that doesn't edit the house ignores a number" {
  expect screen_after(room(400, 300), "120e").contains("Wall A, seen from the south")
}

test "a key that doesn't edit the house uses up a good number" {
  typed = "100→90{each("z", "e", "n", "p", "?x")}d"
  expect app_after(room(400, 300), typed).house.openings == [north(:door, 100, 100)]
}

test "a refusal uses up a spoiled number, so the rest of its unit is taken for commands" {
  var app = app_after(room(400, 300), "100→")
  expect type_into(edit app, ".9 mt").contains("That wasn't a number")

  _ = type_into(edit app, "s d")
  expect app.house.openings == [north(:door, 100, 100)]
}

test "a length that's typed over the help or the nudges keeps its first character" {
  (typed, length) = each(("1.20←", 120), ("120←", 120), (".5←", 50))
  app = app_after(room(400, 300), "240→70d{each("?", "n")}{typed}")
  expect app.cursor.x == 240 - length
}

test "a length with a digit too many isn't shortened to one that fits" {
  expect app_after(House {}, "5000←100000→").cursor == spot(-5000, 0)
}

// Returns the centimeters that a person would read in a number, or none if it isn't a length.
fn centimeters_in(number: Str) -> Int? {
  match number.replace(",", ".").split('.').list() {
    [digits] => digits.to_int()
    [whole, decimals] if decimals.size <= 2 and number.size > 1 => {
      "{whole}{decimals.pad_end(2, '0')}".to_int()
    }
    else => none
  }
}

// Returns the cursor's x and y, and each opening's start and width, after a command on
// `with_window`. The cursor begins at x 100 to adjust the window, and otherwise at x 240.
fn effect_of(key: Str, length: Int) -> (Int, Int, List<(Int, Int)>) {
  match key {
    "→" => (240 + length, 0, [(100, 120)])
    "←" => (240 - length, 0, [(100, 120)])
    "↓" => (240, length, [(100, 120)])
    "↑" => (240, -length, [(100, 120)])
    ">" => (100 + length, 0, [(100 + length, 120)])
    "<" => (100 - length, 0, [(100 - length, 120)])
    "+" | "=" => (100, 0, [(100, 120 + length)])
    "-" => (100, 0, [(100, 120 - length)])
    else => (240, 0, [(100, 120), (240, length)])
  }
}

// Returns whether the command was carried out. `typed` has the keys that wrote the number, if they
// aren't just its characters.
fn is_used_exactly(number: Str, key: Str, typed: Str? = none) -> Bool {
  before = app_after(with_window, if "<>+=-".contains(key) { "100→" } else { "240→" })
  var app = copy before
  expect not type_into(edit app, (typed else number) + key).contains("now press")
  if app.notice is some(:warning(_)) {
    expect app.house == before.house and app.cursor == before.cursor
    return false
  }

  length = centimeters_in(number) else panic("{number} isn't a length")
  expect (Int(app.cursor.x), Int(app.cursor.y), starts_and_widths(app)) == effect_of(key, length)
  true
}

const length_keys = ["→", "←", "↓", "↑", ">", "<", "+", "=", "-", "d", "v", "f"]

test "whatever number is typed, it's used exactly as written or nothing changes" (
  choices: List<u8>,
  pick: u8,
) {
  characters = "005.,0123456789".char_list()
  number = ([pick] + choices).first_items(1 + choices.size % 8)
    .map(choice => "{characters[choice % characters.size]}")
    .join("")
  key = each(length_keys)
  in_centimeters = centimeters_in(number).map(length => is_used_exactly("{length}", key))
  expect is_used_exactly(number, key) == (in_centimeters else false)
}

type Keystroke = digit(u8) | space | stray(u8) | unused(u8) | backspace | paste(u8)

// These are c, and characters that aren't commands.
const strays = "cmaMC'\"gijkloyABDEFGIJKNOPQUVWXYZ!#$%&()*/:;@\\^_`|~ñ½\u{2033}\u{a0}"

// These are Tab, Shift-Tab, Home, End, Insert, F5 and Ctrl-A.
const unused_keys = ["\t", "\x1b[Z", "\x1b[H", "\x1b[F", "\x1b[2~", "\x1b[15~", "\x01"]

// Returns the keys to type, and what they'd have written in any text box.
fn keys_and_text(first: Str, strokes: [Keystroke]) -> (Text, Text) {
  var typed = Text(first), written = Text(first)
  for stroke in strokes {
    added: Text = match stroke {
      :digit(pick) => ["0", "5", "0", ".", "2"][pick % 5]
      :space => " "
      :stray(pick) => "{strays.char_list()[pick % strays.char_count()]}"
      :paste(pick) => ["0", "5 ", ",20", " 0", "0 cm", "d"][pick % 6]
      :unused(_) | :backspace => ""
    }

    written.add(added)
    match stroke {
      :paste(_) => typed.add("«{added}»")
      :unused(pick) => typed.add(unused_keys[pick % unused_keys.size])
      :backspace if written != first => {
        typed.add("⌫")
        _ = written.pop()
      }
      else => typed.add(added)
    }
  }

  (typed, written)
}

test "whatever comes between a digit and its key, what's written is used or nothing changes" (
  strokes: List<Keystroke>,
  pick: u8,
) {
  (typed, written) = keys_and_text(each("1", "5"), strokes.first_items(1 + strokes.size % 5))
  (number, key) = (written.trim_end(), length_keys[pick % length_keys.size])
  in_centimeters = centimeters_in(number).map(length => is_used_exactly("{length}", key))
  expect is_used_exactly(number, key, typed) == (in_centimeters else false)
}

test "every way to write a length is taken by every key that takes one" {
  // These all fit between the window and the corners.
  length = 5 * each(1..17)
  written = meters(length).replace(".", each(".", ","))
  key = each(length_keys)
  for number in ["{length}", written, written.trim_prefix("0"), written.trim_suffix("0")] {
    expect is_used_exactly(number, key)
  }
}
