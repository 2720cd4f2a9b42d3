import ./examples { Example, across, north, room, with_window }
import ./house { House }
import ./layout
import ./paper
import ./sheets
import ./typing { app_after, concrete_after, screen_after, type_into }

test "an empty plot says how to begin" { expect screen_after(House {}, "").contains("Press w") }

test "the help is closed by any key, and a command there does nothing else" {
  expect screen_after(with_window, "?").contains("future doorway. 90 d is 90 cm wide")
  expect not screen_after(with_window, "?x").contains("Keys.")
  expect app_after(with_window, "?x").house == with_window
}

test "the help tells of both ways to type a length, and still fits" {
  screen = screen_after(House {}, "?")
  expect ["exactly 320 cm", "with a . or a , is in meters", "quit   "].all(
    text => screen.contains(text)
  )
}

test "the help tells of a" {
  expect screen_after(House {}, "?")
    .contains("n, a      suggest nudges that would save cuts. a takes")
}

test "the help tells of ring beams and lintels, and all of it fits" {
  screen = screen_after(House {}, "?")
  expect screen.contains("R         make this course a ring beam")
    and screen.contains("L         lintels")
  for (_, action) in help { expect screen.contains(action) }
}

test "an untied place is counted, and named with the cursor on it, until it's undone" {
  (key, name) = each(("d", "D1"), ("v", "W1"), ("f", "F1"), ("c", "Column"))
  screen = screen_after(room(400, 300), "20→{key}")
  expect screen.contains(" 1 untied place ") and screen.contains("{name} is not tied")

  elsewhere = screen_after(room(400, 300), "20→{key}200→d")
  expect elsewhere.contains(" 1 untied place ") and not elsewhere.contains("not tied")
  expect not screen_after(room(400, 300), "20→{key}u").contains("tied")
}

test "a door against a corner is still laid and counted" {
  screen = screen_after(room(400, 300), "20→d")
  expect screen.contains("whole     407") and screen.contains("half       12")
}

test "only what touches a corner with no column is flagged" {
  expect not screen_after(room(400, 300), each("", "40→d", "c20→d", "b20→d")).contains("tied")
  expect screen_after(room(400, 300), "b15→d").contains(" 1 untied place ")
}

test "both sides of a T are counted" {
  screen = screen_after(room(400, 300), "2.00→w3.00↓\r⎋3.00↑1.00←d1.20→v")
  expect screen.contains(" 2 untied places ") and screen.contains("W2 is not tied")
}

test "untied places are shown whatever else the screen has to say" {
  // Another course, the side view, a number, a refusal, a new wall and the nudges.
  screen = screen_after(room(400, 300), "20→90d{each("11]", "e", "1.2", "d", "w", "n")}")
  expect screen.contains(" 1 untied place ") and screen.contains("D1 is not tied")
  expect screen_after(room(400, 300), "20→d?").contains(" 1 untied place ")

  stuck = screen_after(House {}, "w100→\r25↓\r100→\r⎋80←c")
  expect stuck.contains("can't be") and stuck.contains("Column is not tied")
}

test "a short bearing or a missing lintel is counted, and named with the cursor on it" {
  var app = App.new(room(400, 300))
  sound = type_into(edit app, "20→dL")
  expect sound.contains(" 1 untied place ")
    and not sound.contains("warning")
    and not sound.contains("short")

  short = type_into(edit app, "30L")
  expect [" 1 untied place ", " 1 lintel warning ", "D1 short bearing"].all(
    text => short.contains(text)
  )

  low = type_into(edit app, "h")
  expect low.contains(" 1 lintel warning ") and low.contains("D1 has no lintel")
  expect type_into(edit app, "u") == short

  elsewhere = type_into(edit app, "200→d")
  expect elsewhere.contains(" 1 lintel warning ") and not elsewhere.contains("short")
  expect not type_into(edit app, "L").contains("lintel")
}

test "a ring beam over a door is no cause for a warning" {
  expect not screen_after(room(400, 300), "100→dL11]R").contains("warning")
}

test "a short bearing is shown even while a wall can't be bonded" {
  screen = screen_after(House {}, "w100→\r25↓\r100→\r⎋20←30dL")
  expect screen.contains("can't be") and screen.contains("D1 short bearing")
}

test "every warning and count fits at 80 × 24, even above a full list of nudges" {
  var app = app_after(room(400, 300), "30LR170→50v100→50v270←110↓90d110↑20→90d")
  screen = type_into(edit app, "")
  expect [
    "D4 is not tied", "D4 short bearing", "n looks", "## lintels, 30 cm", "## 1 ring beam",
  ].all(text => screen.contains(text))

  offering = type_into(edit app, "n")
  expect offering.count("Saves") == 4
  for shown in [screen, offering] {
    expect shown.contains("1 untied place") and shown.contains("1 lintel warning")
    expect shown.count("[__] whole") == 3
      and shown.count("[]   half") == 3
      and shown.count("///  cut") == 2
    expect not shown.contains("…")
  }
}

test "a hundred warnings fit too" {
  count = each(99, 100)
  house = House {
    walls: [across(0, 0, 4000)],
    openings: List.filled_by(count, at => north(:window, 40 * (count - 1 - at), 20)),
    courses: 11,
    bearing: 20,
  }

  screen = screen_after(house, "")
  expect screen.contains(if count == 99 { " 99 lintel warnings " } else { " 100 warnings " })
  expect screen.contains("W{count} has no lintel")
  expect screen_after(house, "H").contains("W{count} short bearing")
}

// Each row has the keys, the lintels, the liters of lintels, beams and columns, and the warnings.
const concrete_cases = [
  ("11]R", "", [0, 560, 0], ""),
  ("bc11]R", "", [0, 416, 54], ""),
  ("100→dL", "D1 A 12 0.80 1.40", [56, 0, 0], ""),
  ("100→dL.3L", "D1 A 12 0.70 1.60", [64, 0, 0], ""),
  ("100→dL11]R", "", [0, 560, 0], ""),
  ("45→dL", "D1 A 12 0.25 1.40", [56, 0, 0], ""),
  ("40→dL", "D1 A 12 0.00 1.60", [64, 0, 0], ""),
  ("40→dL40←40↓v", "D1 A 12 0.00 1.60; W2 D 12 0.00 1.80", [128, 0, 0], ""),
  ("100→d130→vL", "D1, W2 A 12 0.80 2.90", [116, 0, 0], ""),
  ("100→d130→vL130→c", "D1, W2 A 12 0.80 2.80", [112, 0, 96], ""),
  ("20→dL", "D1 A 12 0.00 1.40", [56, 0, 0], ""),
  ("20→dL30L", "D1 A 12 0.00 1.50", [60, 0, 0], "D1 apoyo corto short bearing oeste west 0.20"),
  ("20→dL30Lh", "", [0, 0, 0], "D1 sin cerramiento no lintel"),
  ("20→dL30Lhu", "D1 A 12 0.00 1.50", [60, 0, 0], "D1 apoyo corto short bearing oeste west 0.20"),
  (
    "100→f110→vtL",
    "W2 A 11 2.00 1.50; F1 A 12 0.80 1.40",
    [116, 0, 0],
    "W2 apoyo corto short bearing oeste west 0.10",
  ),
  ("100→d100←100↓f4]R", "", [0, 480, 0], ""),
]

test "the sheets give the lintels, the volumes and the warnings of what was typed" {
  (typed, listed, liters, warned) = each(concrete_cases)
  [of_lintels, of_beams, of_columns, sum] = [liters[0], liters[1], liters[2], liters.sum()].map(
    volume => "0.{volume.zero_pad(3)}"
  ) else panic("there are four")
  expect concrete_after(typed) == [
    listed,
    "Cerramientos Lintels {of_lintels}; Cadenas Ring beams {of_beams}; Castillos Columns {of_columns}; Suma Sum {sum}",
    warned,
  ]
}

test "a bearing ends where another opening is just under it" {
  (typed, warned) = each(
    ("105→v", "D1 east 0.05; W2 west 0.05"),
    ("125→v", "D1 east 0.25; W2 west 0.25"),
    ("100→v", "D1 east 0.00; W2 west 0.00"),
    ("130→v", ""),
    ("100→f", "D1 east 0.00; F2 west 0.00"),
    ("100→c20→v", ""),
    ("105→vt", "W2 west 0.05"),
    ("105→vtt", "W2 west 0.05"),
    ("105→v11]R", "D1 east 0.05; W2 west 0.05"),
  )
  listed = concrete_after("100→d{typed}30L")[2]
  expect listed.replace("apoyo corto short bearing ", "").replace("oeste ", "").replace("este ", "")
    == warned
}

test "a lintel over a narrow pier is counted as short, and is poured all the same" {
  screen = screen_after(room(400, 300), "100→d105→v30L")
  expect screen.contains(" 2 lintel warnings ") and screen.contains("W2 short bearing")
  expect concrete_after("100→d105→v30L")[0] == "D1, W2 A 12 0.70 2.85"
}

test "turning lintels off gives the sheets that the house had before" {
  [before, after] = ["100→d", "100→dL.3LL"].map(
    typed => sheets.page(app_after(room(400, 300), typed).laid_walls(), "casa").into_text()
  ) else panic("there are two")
  expect after == before
}

test "lintels leave the untied places as they are" {
  expect not screen_after(room(400, 300), "40→dL40←40↓v").contains("tied")

  sheet = paper.printed(app_after(room(400, 300), "20→d{each("L", "L30L")}").laid_walls())[1]
  expect paper.rows_under(sheet, "Muro interrumpido Interrupted wall")
    == [["A", "D", "D1", "1", "11", "este east"]]
}

test "the screen counts the chosen course, all courses and the order" (example: Example, pick: u8) {
  laid = example.laid()
  course = pick % laid.house.courses
  var shown = List<Text>()
  for line in screen_after(laid.house, "{course}]").lines() {
    // The counts are in the panel on the right.
    words = (line.split_text("│").list().filter(part => not part.is_blank()).last() else "").words()
      .list()
    if words is [_, "whole" | "half" | "cut", _] { shown.push(words[1..].join(" ")) }
  }

  var expected = List<Text>()
  for blocks in [laid.courses[course], laid.courses.join([])] {
    for kind in layout.BlockKind.all {
      expected.push("{kind.name} {blocks.count(block => block.kind() == kind)}")
    }
  }

  order = Delivery.of(laid)
  expect shown == expected + ["whole {order.wholes.total()}", "half {order.halves.total()}"]
}
