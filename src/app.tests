// Moving, editing and undoing, by the keys that a user would type.
import ./examples { across, down, north, room, spot, with_window }
import ./typing { app_after, draw_room, screen_after, type_into }

test "a room is drawn by its dimensions, and its blocks are counted" {
  expect app_after(House {}, draw_room).house == room(400, 300)

  screen = screen_after(House {}, draw_room)
  expect screen.contains("whole      35")
    and screen.contains("whole     420")
    and screen.contains("whole     441")
}

test "a new wall's length is shown while it's straight, and Esc leaves the house as it was" {
  var app = App.new(room(400, 300))
  straight = type_into(edit app, "200→w150↓")
  expect straight.contains("New wall, 1.50 m between axes")
  expect straight.contains("Enter lay the wall") and not straight.contains("  w wall")
  expect type_into(edit app, "→").contains("New wall: move straight across or down from its start")

  stopped = type_into(edit app, "⎋")
  expect stopped.contains("  w wall") and not stopped.contains("New wall")
  expect app.house == room(400, 300)
}

test "the cursor steps along the module, but stops at whatever it meets" {
  house = House { ..room(400, 300), columns: [spot(35, 0)] }
  expect ["→", "→→", "→→→", "⇉⇉", "←", "5→←"].map(typed => Int(app_after(house, typed).cursor.x))
    == [20, 35, 40, 400, -20, 0]
}

test "a refused command says why, and changes nothing" {
  (typed, reason) = each(
    ("33→", "steps of 5 cm"),
    ("5005→", "beyond the plot"),
    ("999995→", "beyond the plot"),
    ("999995", "more than 5 digits"),
    ("w→↓\r", "straight across or down"),
    ("↓↓→→x", "Move to a wall"),
    ("100→↓w↓\r", "center lines"),
    ("5→c", "exactly where walls meet"),
    ("12h", "1 to 40 courses"),
    ("u", "nothing to undo"),
  )
  expect screen_after(room(400, 300), typed).contains(reason)
  expect app_after(room(400, 300), typed).house == room(400, 300)
}

test "x erases a column before its wall, or just the stretch that's marked" {
  expect app_after(room(400, 300), "cx").house == room(400, 300)
  expect not app_after(room(400, 300), "↓↑x").house.walls.has(down(0, 0, 300))
  expect app_after(room(400, 300), "w100→x").house.walls[0] == across(0, 100, 400)
}

test "Delete erases a door before its wall" {
  var app = app_after(room(400, 300), "100→d⌦")
  expect app.house == room(400, 300)

  _ = type_into(edit app, "⌦")
  expect app.house == House { walls: room(400, 300).walls[1..] }
}

test "erasing a wall erases its door, and renames the later walls and openings" {
  var app = App.new(room(400, 300))
  expect type_into(edit app, "100→d").contains("D1, door")
  expect type_into(edit app, "100←100↓v").contains("W2, window")

  _ = type_into(edit app, "100↑20→x")
  expect app.house.walls == room(400, 300).walls[1..] and app.house.openings.size == 1
  expect type_into(edit app, "20←100↓").contains("W1, window")
  expect type_into(edit app, "200↓→").contains("Wall B, 4.00 m between axes")
}

test "erasing a stretch splits its wall, unless the two parts would touch" {
  var app = App.new(room(400, 300))
  expect type_into(edit app, "100→w20→x").contains("Two walls would touch side by side.")
  expect app.house == room(400, 300)

  expect type_into(edit app, "5→x").contains("Wall B, 2.75 m between axes")
  expect type_into(edit app, "25←").contains("Wall A, 1.00 m between axes")
}

test "changes are undone and redone in order, and a new one ends the redoing" {
  expect app_after(House {}, "{draw_room}uuuu").house == House {}
  expect app_after(House {}, "{draw_room}bHuuurr").house
    == House { ..room(400, 300), thickness: 15 }
  expect screen_after(House {}, "{draw_room}ucr").contains("nothing to redo")
}

test "the course that's shown stays within the walls" {
  expect screen_after(room(400, 300), "]]").contains("Course 3 of 12, 0.40 to 0.60 m")
  expect screen_after(room(400, 300), "99]2h").contains("Course 10 of 10")
  expect screen_after(room(400, 300), "[").contains("Course 1 of 12")
}

test "Page Up and Page Down show another course" {
  var app = App.new(room(400, 300))
  expect type_into(edit app, "3⇞").contains("Course 4 of 12")
  expect type_into(edit app, "⇟").contains("Course 3 of 12")
}

test "a wall that can't be bonded is named, and can be mended" {
  step = "w100→\r25↓\r100→\r⎋"
  expect screen_after(House {}, step).contains("Wall B can't be")
  expect screen_after(House {}, "{step}{each("p", "n", "e")}").contains("Mend the wall")
  expect screen_after(House {}, "{step}100←c").contains("This course")
}

test "a wall that can't be bonded is mended by a column at the place that's given" {
  (typed, wall, place, way_there) = each(
    ("b200→w100↓\r\r→100↑w100↑\r\r", "A", "x 2.00, y 0.00", "100↓20←"),
    ("b140↓w100→\r\r20↓100←w100←\r\r", "D", "x 0.00, y 1.40", "100→20↑"),
  )
  var app = App.new(room(400, 300))
  screen = type_into(edit app, typed)
  expect screen.contains("Wall {wall} can't be") and screen.contains(place)
  expect type_into(edit app, way_there).contains(place.replace(",", " "))
  expect type_into(edit app, "c").contains("This course")
}

test "an opening starts at the cursor, with the usual width or the typed one" {
  expect app_after(room(400, 300), "40→d120→90f100→v").house.openings
    == [north(:door, 40, 100), north(:future_doorway, 160, 90), north(:window, 260, 120)]
  expect screen_after(room(400, 300), "40↓v")
    .contains("W1, window, 1.20 m wide, 1.00 to 2.20 m high")
}

test "an opening is slid, resized and erased from anywhere in it" {
  expect app_after(with_window, "200→>>30<+20-2St").house.openings
    == [Opening { ..north(:window, 80, 105), sill: 7, head: 10 }]
  expect app_after(with_window, "200→x").house == room(400, 300)
}

test "an opening that can't be built is refused" {
  (typed, reason) = each(
    ("d", "where walls meet"),
    ("40→d", "Two openings would overlap"),
    ("40→33d", "steps of 5 cm"),
    ("40→0d", "can't be that size"),
    ("100→c", "opening and a column"),
    ("100→120-", "can't be that size"),
    ("100→7>", "steps of 5 cm"),
    ("100→2T", "taller than the walls"),
    ("2h", "taller than the walls"),
    (">", "Move to a door"),
    ("40↓dS", "Only a window has a sill"),
  )
  expect screen_after(with_window, typed).contains(reason)
  expect app_after(with_window, typed).house.openings[0] == with_window.openings[0]
}

test "from the side, left and right go along the wall, and stop at its ends" {
  expect app_after(with_window, "↓e→").cursor == spot(0, 40)
  expect screen_after(with_window, "↓e←←").contains("past the end of the wall")
  expect screen_after(with_window, "↓→e").contains("Move to a wall")
}

test "R makes the course that's shown a ring beam, or blocks again" {
  expect app_after(room(400, 300), "11]R7[R").house.ring_beams == [4, 11]
  expect app_after(room(400, 300), "11]R7[R7]R").house.ring_beams == [4]
  expect app_after(room(400, 300), "11]RR").house == room(400, 300)

  screen = screen_after(room(400, 300), "11]R")
  expect ["whole       0", "whole     385", "whole     405"].all(text => screen.contains(text))
  expect screen.count("half        0") == 3
}

test "a ring beam stays where it is as the walls go up, and they can't come down past it" {
  var app = app_after(room(400, 300), "11]R")
  expect type_into(edit app, "h").contains("A ring beam can't be above the walls")
  expect app.house == House { ..room(400, 300), ring_beams: [11] }

  _ = type_into(edit app, "H")
  expect app.laid_walls().courses[10..].map(blocks => blocks.size) == [35, 0, 35]
}

test "L turns lintels on or off, and a length first always turns them on" {
  (typed, bearing) = each<(Str, Bearing?)>(
    ("L", 20),
    ("LL", none),
    ("30L", 30),
    ("L.3L", 30),
    ("L20L", 20),
    ("30LL", none),
    ("30LLL", 20),
    ("10L", 10),
    ("0,60L", 60),
  )
  expect app_after(with_window, typed).house == House { ..with_window, bearing }
}

test "a bad bearing is refused, and changes nothing" {
  (typed, reason) = each(
    ("5L", "10 to 60 cm"),
    ("0L", "10 to 60 cm"),
    ("65L", "10 to 60 cm"),
    ("22L", "steps of 5 cm"),
    (".L", "needs a digit"),
    ("2R", "doesn't take"),
    ("120c", "isn't a number"),
  )
  before = app_after(room(400, 300), "100→d{each("", "L.3L")}")
  var app = copy before
  expect type_into(edit app, typed).contains(reason) and app.house == before.house
}

test "lintels and ring beams are undone and redone" {
  expect app_after(with_window, "LR30Luuu").house == with_window
  expect app_after(with_window, "LR30Luuurr").house
    == House { ..with_window, ring_beams: [0], bearing: 20 }
}

test "a lintel follows its opening through every edit" {
  (typed, expected) = each<(Str, List<(Int, Int, Int)>)>(
    ("20>", [(11, 100, 260)]),
    ("20-", [(11, 80, 220)]),
    ("t", [(10, 80, 240)]),
    ("bH", [(11, 80, 240)]),
    ("x", []),
  )
  var found = List<(Int, Int, Int)>()
  for course, areas in app_after(with_window, "L100→{typed}").laid_walls().concrete {
    for area in areas { found.push((course, area.x.start, area.x.end)) }
  }

  expect found == expected
}

test "a future doorway keeps its blocks beside a lintel, and in a ring beam" {
  beside = app_after(room(400, 300), "100→f110→vtL10]")
  expect beside.blocks()
      .filter(block => beside.house.is_infill(block.area, 10))
      .sum(block => block.length())
    == 100

  within = app_after(room(400, 300), "100→d100←100↓f4]R")
  expect within.blocks().all(block => within.house.is_infill(block.area, 4))
  expect within.blocks().sum(block => block.length()) == 100
}

const some_keys = [
  "→", "←", "↑", "↓", "100→", "100↓", "65←", "35↑", "w", "\r", "⎋", "c", "d", "v", "40f", "x", "<",
  ">", "-", "+", "s", "T", "h", "H", "b", "]", "e", "z", "n\r", "u", "r", "R", "L", "45L", "11]",
  "na",
]

test "whatever is typed, the house stays buildable, and undoing it all gives the first house" (
  choices: List<u8>,
) {
  typed = choices.first_items(30).map(choice => some_keys[choice % some_keys.size]).join("")
  var app = App.new(with_window)
  _ = type_into(edit app, typed)
  expect app.house.check() succeeds

  _ = type_into(edit app, "u".repeat(min(choices.size, 30)))
  expect app.house == with_window
}
