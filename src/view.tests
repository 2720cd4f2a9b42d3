import ./examples { Example, across, north, room, spot, with_window }
import ./house { House, Opening }
import ./layout
import ./paper
import ./sample { two_rooms }
import ./sheets
import ./typing { app_after, cuts_in, screen_after, starts_and_widths, type_into }

test "an empty plot says how to begin" { expect screen_after(House {}, "").contains("Press w") }

test "the help is closed by any key, and a command there does nothing else" {
  expect screen_after(with_window, "?").contains("future doorway. 90 d is 90 cm wide")
  expect not screen_after(with_window, "?x").contains("Keys.")
  expect app_after(with_window, "?x").house == with_window
}

test "the help tells of both ways to type a length, and still fits" {
  screen = screen_after(House {}, "?")
  expect ["exactly 320 cm", "with a . or a , is in meters", "quit   "].all(
    text => screen.contains(text)
  )
}

test "the help tells of a" {
  expect screen_after(House {}, "?")
    .contains("n, a      suggest nudges that would save cuts. a takes")
}

test "the help tells of ring beams and lintels, and all of it fits" {
  screen = screen_after(House {}, "?")
  expect screen.contains("R         make this course a ring beam")
    and screen.contains("L         lintels")
  for (_, action) in help { expect screen.contains(action) }
}

test "nudges are listed with what they save, and nothing changes until one is taken" {
  screen = screen_after(two_rooms, "n↓")
  expect screen.contains("  W3, window: move 10 cm west. Saves 12 cuts")
  expect screen.contains("▸ W4, window: move 5 cm east. Saves 12 cuts")
  expect screen.contains("  D2, door: widen to 1.00 m. Saves 11 cuts")
  expect app_after(two_rooms, "n↓⎋").house == two_rooms
  expect app_after(two_rooms, "n↑\r").house.openings[1].width == 100
  expect app_after(two_rooms, "n\ru").house == two_rooms
}

test "the sample's nudges save all of its cuts" {
  expect screen_after(two_rooms, "n\rn\rn\rn").contains("No block has to be cut")
}

test "taking a nudge does just what the screen offered" (example: Example, pick: u8) {
  laid = example.laid()
  var app = App.new(laid.house)
  screen = type_into(edit app, "n" + "↓".repeat(pick % 8))
  offer = screen.cut_text("▸ ").1 else return
  _ = type_into(edit app, "\r")

  [index] = List
      .filled_by(laid.house.openings.size, at => at)
      .filter(at => app.house.openings[at] != laid.house.openings[at])
    else panic("one opening changes")
  (before, after) = (laid.house.openings[index], app.house.openings[index])
  directions = if before.axis is :east_west { ["west", "east"] } else { ["north", "south"] }
  var steps = List<Text>()
  if after.start < before.start {
    steps.push("move {before.start - after.start} cm {directions[0]}")
  }

  if after.start > before.start {
    steps.push("move {after.start - before.start} cm {directions[1]}")
  }

  if after.width != before.width { steps.push("widen to {meters(after.width)} m") }

  saved = Tally.of_house(laid).cuts() - cuts_in(app)
  name = "{laid.house.opening_name(index)}, {before.kind.title}"
  expect offer.starts_with("{name}: {steps.join(" and ")}. Saves {saved} cut")
}

const door_and_window = "110→d110←110↓v"

test "a takes all of the nudges, whichever is chosen, and says what it did" {
  var app = app_after(room(400, 300), door_and_window)
  expect cuts_in(app) == 34

  offering = type_into(edit app, "n{each("", "↓")}")
  expect offering.contains("D1, door: move 10 cm west. Saves 22 cuts")
  expect offering.contains("W2, window: move 10 cm north. Saves 12 cuts")
  expect offering.contains("↑↓ choose  Enter take it  a take all, saving 34 cuts  Esc close")

  screen = type_into(edit app, "a")
  expect screen.lines().any(line => line.trim() == "Nudged 2 openings. Saved 34 cuts.")
  expect starts_and_widths(app) == [(100, 100), (100, 120)] and cuts_in(app) == 0
  expect app.dialog is none and app.cursor == spot(100, 0)
}

test "a leaves the cursor on the list's first opening, and not the first that was drawn" {
  expect app_after(room(400, 300), "110↓v110↑110→dn↓a").cursor == spot(100, 0)
}

test "one u undoes all that a did, and one r does it again" {
  before = app_after(room(400, 300), door_and_window)
  var app = copy before
  _ = type_into(edit app, "nau")
  expect app.house == before.house and cuts_in(app) == 34
  expect starts_and_widths(app) == [(110, 100), (110, 120)]

  _ = type_into(edit app, "r")
  expect starts_and_widths(app) == [(100, 100), (100, 120)]
}

test "of an opening's two nudges, a takes the one that saves more" {
  var app = app_after(room(400, 300), "105→90d105←110↓v")
  expect cuts_in(app) == 46

  offering = type_into(edit app, "n")
  expect offering.count("D1, door") == 2 and offering.count("W2, window") == 1
  expect ["Saves 34", "Saves 23", "Saves 12", "saving 46 cuts  "].all(
    text => offering.contains(text)
  )
  expect type_into(edit app, "a").contains("Nudged 2 openings. Saved 46 cuts.")
  expect starts_and_widths(app) == [(100, 100), (100, 120)] and cuts_in(app) == 0
}

test "a saves the cuts beside lintels too, and the lintels follow" {
  var app = app_after(room(400, 300), "{door_and_window}L")
  expect cuts_in(app) == 38
  expect type_into(edit app, "na").contains("Saved 38 cuts.") and cuts_in(app) == 0
  expect lintels.lintels_of(app.house).map(lintel => (Int(lintel.span.start), Int(lintel.span.end)))
    == [(80, 220), (80, 240)]
}

test "a leaves an opening that has no nudge" {
  var app = app_after(room(400, 300), "{door_and_window}110↑400→100↓d")
  expect not type_into(edit app, "n").contains("D3, door")
  expect type_into(edit app, "a").contains("Nudged 2 openings. Saved 34 cuts.")
  expect starts_and_widths(app) == [(100, 100), (100, 120), (100, 100)]
}

test "a doesn't go on to nudges that a new search would find" {
  var app = app_after(room(400, 300), "105→85d")
  expect cuts_in(app) == 28
  expect type_into(edit app, "na").contains("Nudged 1 opening. Saved 17 cuts.")
  expect starts_and_widths(app) == [(100, 85)] and cuts_in(app) == 11
}

test "a does nothing with the list closed, and Enter still takes one nudge" {
  before = app_after(room(400, 300), door_and_window + each("", "n⎋", "n5", "?"))
  var app = copy before
  _ = type_into(edit app, "a")
  expect app.house == before.house and app.cursor == before.cursor and app.notice is none
  expect app.number == before.number.map(number => "{number}a")

  _ = type_into(edit app, "⎋n\r")
  expect starts_and_widths(app) == [(100, 100), (110, 120)] and cuts_in(app) == 12
}

test "a skips a nudge that would leave a bearing short, and says so before and afterward" {
  var app = app_after(room(600, 300), "75→70v2t115→60v30L")
  cuts = cuts_in(app)
  offering = type_into(edit app, "n")
  screen = type_into(edit app, "a")
  saved = cuts - cuts_in(app)
  expect offering.contains("a take all, saving {saved} cuts (skips 1)  Esc close")
  expect screen.contains("Nudged 1 opening. Saved {saved} cuts. Skipped 1 nudge that clashed.")
  expect lintels.warnings(app.house).is_empty()
}

test "the line of keys under the list fits, even with a huge saving and many skipped" {
  var app = app_after(room(400, 300), "110→dn")
  some(:offer(offer)) = app.dialog else panic("the list is open")
  batch = Batch { ..offer.batch, saves: 99_999, skipped: 999 }
  app.dialog = :offer(Offer { ..offer, batch })
  expect type_into(edit app, "").contains("cuts (skips 999)  Esc close")
}

test "a does just what the screen offered, in one edit" (example: Example) {
  laid = example.laid()
  var app = App.new(laid.house)
  offering = type_into(edit app, "n")
  some(:offer(offer)) = copy app.dialog else return
  screen = type_into(edit app, "a")

  after = copy app.house
  var nudged = 0
  for index, opening in after.openings {
    if opening == laid.house.openings[index] { continue }
    expect offer.nudges.any(nudge => nudge.index == index and nudge.after == opening)
    nudged += 1
  }

  saved = Tally.of_house(laid).cuts() - cuts_in(app)
  expect saved > 0 and offering.contains("a take all, saving {saved} cut")
  expect screen.contains("Nudged {nudged} opening") and screen.contains(". Saved {saved} cut")
  expect after == House { ..laid.house, openings: after.openings }
  expect drawing.opening_at(after, app.cursor) == offer.nudges[0].index

  _ = type_into(edit app, "u")
  expect app.house == laid.house
  _ = type_into(edit app, "r")
  expect app.house == after
}

test "it says so if no nudge would help" {
  expect screen_after(room(410, 300), "n").contains("No small move")
}

test "an untied place is counted, and named with the cursor on it, until it's undone" {
  (key, name) = each(("d", "D1"), ("v", "W1"), ("f", "F1"), ("c", "Column"))
  screen = screen_after(room(400, 300), "20→{key}")
  expect screen.contains(" 1 untied place ") and screen.contains("{name} is not tied")

  elsewhere = screen_after(room(400, 300), "20→{key}200→d")
  expect elsewhere.contains(" 1 untied place ") and not elsewhere.contains("not tied")
  expect not screen_after(room(400, 300), "20→{key}u").contains("tied")
}

test "a door against a corner is still laid and counted" {
  screen = screen_after(room(400, 300), "20→d")
  expect screen.contains("whole     407") and screen.contains("half       12")
}

test "only what touches a corner with no column is flagged" {
  expect not screen_after(room(400, 300), each("", "40→d", "c20→d", "b20→d")).contains("tied")
  expect screen_after(room(400, 300), "b15→d").contains(" 1 untied place ")
}

test "both sides of a T are counted" {
  screen = screen_after(room(400, 300), "2.00→w3.00↓\r⎋3.00↑1.00←d1.20→v")
  expect screen.contains(" 2 untied places ") and screen.contains("W2 is not tied")
}

test "untied places are shown whatever else the screen has to say" {
  // Another course, the side view, a number, a refusal, a new wall and the nudges.
  screen = screen_after(room(400, 300), "20→90d{each("11]", "e", "1.2", "d", "w", "n")}")
  expect screen.contains(" 1 untied place ") and screen.contains("D1 is not tied")
  expect screen_after(room(400, 300), "20→d?").contains(" 1 untied place ")

  stuck = screen_after(House {}, "w100→\r25↓\r100→\r⎋80←c")
  expect stuck.contains("can't be") and stuck.contains("Column is not tied")
}

test "a short bearing or a missing lintel is counted, and named with the cursor on it" {
  var app = App.new(room(400, 300))
  sound = type_into(edit app, "20→dL")
  expect sound.contains(" 1 untied place ")
    and not sound.contains("warning")
    and not sound.contains("short")

  short = type_into(edit app, "30L")
  expect [" 1 untied place ", " 1 lintel warning ", "D1 short bearing"].all(
    text => short.contains(text)
  )

  low = type_into(edit app, "h")
  expect low.contains(" 1 lintel warning ") and low.contains("D1 has no lintel")
  expect type_into(edit app, "u") == short

  elsewhere = type_into(edit app, "200→d")
  expect elsewhere.contains(" 1 lintel warning ") and not elsewhere.contains("short")
  expect not type_into(edit app, "L").contains("lintel")
}

test "a ring beam over a door is no cause for a warning" {
  expect not screen_after(room(400, 300), "100→dL11]R").contains("warning")
}

test "a short bearing is shown even while a wall can't be bonded" {
  screen = screen_after(House {}, "w100→\r25↓\r100→\r⎋20←30dL")
  expect screen.contains("can't be") and screen.contains("D1 short bearing")
}

test "every warning and count fits at 80 × 24, even above a full list of nudges" {
  var app = app_after(room(400, 300), "30LR170→50v100→50v270←110↓90d110↑20→90d")
  screen = type_into(edit app, "")
  expect [
    "D4 is not tied", "D4 short bearing", "n looks", "## lintels, 30 cm", "## 1 ring beam",
  ].all(text => screen.contains(text))

  offering = type_into(edit app, "n")
  expect offering.count("Saves") == 4
  for shown in [screen, offering] {
    expect shown.contains("1 untied place") and shown.contains("1 lintel warning")
    expect shown.count("[__] whole") == 3
      and shown.count("[]   half") == 3
      and shown.count("///  cut") == 2
    expect not shown.contains("…")
  }
}

test "a hundred warnings fit too" {
  count = each(99, 100)
  house = House {
    walls: [across(0, 0, 4000)],
    openings: List.filled_by(count, at => north(:window, 40 * (count - 1 - at), 20)),
    courses: 11,
    bearing: 20,
  }

  screen = screen_after(house, "")
  expect screen.contains(if count == 99 { " 99 lintel warnings " } else { " 100 warnings " })
  expect screen.contains("W{count} has no lintel")
  expect screen_after(house, "H").contains("W{count} short bearing")
}

// Types into the room, and returns the lintels, the volumes and the warnings that its sheets list.
fn concrete_after(typed: Str) -> List<Text> {
  sheet = paper.printed(app_after(room(400, 300), typed).laid_walls())[1]
  ["Sobre los vanos Over openings", "Concreto Concrete", "Vano por revisar Opening to check"].map(
    heading => paper.rows_under(sheet, heading).map(row => Text(row.join(" ").trim())).join("; ")
  )
}

// Each row has the keys, the lintels, the liters of lintels, beams and columns, and the warnings.
const concrete_cases = [
  ("11]R", "", [0, 560, 0], ""),
  ("bc11]R", "", [0, 416, 54], ""),
  ("100→dL", "D1 A 12 0.80 1.40", [56, 0, 0], ""),
  ("100→dL.3L", "D1 A 12 0.70 1.60", [64, 0, 0], ""),
  ("100→dL11]R", "", [0, 560, 0], ""),
  ("45→dL", "D1 A 12 0.25 1.40", [56, 0, 0], ""),
  ("40→dL", "D1 A 12 0.00 1.60", [64, 0, 0], ""),
  ("40→dL40←40↓v", "D1 A 12 0.00 1.60; W2 D 12 0.00 1.80", [128, 0, 0], ""),
  ("100→d130→vL", "D1, W2 A 12 0.80 2.90", [116, 0, 0], ""),
  ("100→d130→vL130→c", "D1, W2 A 12 0.80 2.80", [112, 0, 96], ""),
  ("20→dL", "D1 A 12 0.00 1.40", [56, 0, 0], ""),
  ("20→dL30L", "D1 A 12 0.00 1.50", [60, 0, 0], "D1 apoyo corto short bearing oeste west 0.20"),
  ("20→dL30Lh", "", [0, 0, 0], "D1 sin cerramiento no lintel"),
  ("20→dL30Lhu", "D1 A 12 0.00 1.50", [60, 0, 0], "D1 apoyo corto short bearing oeste west 0.20"),
  (
    "100→f110→vtL",
    "W2 A 11 2.00 1.50; F1 A 12 0.80 1.40",
    [116, 0, 0],
    "W2 apoyo corto short bearing oeste west 0.10",
  ),
  ("100→d100←100↓f4]R", "", [0, 480, 0], ""),
]

test "the sheets give the lintels, the volumes and the warnings of what was typed" {
  (typed, listed, liters, warned) = each(concrete_cases)
  [of_lintels, of_beams, of_columns, sum] = [liters[0], liters[1], liters[2], liters.sum()].map(
    volume => "0.{volume.zero_pad(3)}"
  ) else panic("there are four")
  expect concrete_after(typed) == [
    listed,
    "Cerramientos Lintels {of_lintels}; Cadenas Ring beams {of_beams}; Castillos Columns {of_columns}; Suma Sum {sum}",
    warned,
  ]
}

test "a bearing ends where another opening is just under it" {
  (typed, warned) = each(
    ("105→v", "D1 east 0.05; W2 west 0.05"),
    ("125→v", "D1 east 0.25; W2 west 0.25"),
    ("100→v", "D1 east 0.00; W2 west 0.00"),
    ("130→v", ""),
    ("100→f", "D1 east 0.00; F2 west 0.00"),
    ("100→c20→v", ""),
    ("105→vt", "W2 west 0.05"),
    ("105→vtt", "W2 west 0.05"),
    ("105→v11]R", "D1 east 0.05; W2 west 0.05"),
  )
  listed = concrete_after("100→d{typed}30L")[2]
  expect listed.replace("apoyo corto short bearing ", "").replace("oeste ", "").replace("este ", "")
    == warned
}

test "a lintel over a narrow pier is counted as short, and is poured all the same" {
  screen = screen_after(room(400, 300), "100→d105→v30L")
  expect screen.contains(" 2 lintel warnings ") and screen.contains("W2 short bearing")
  expect concrete_after("100→d105→v30L")[0] == "D1, W2 A 12 0.70 2.85"
}

test "no nudge narrows a pier that two bearings need" {
  screen = screen_after(room(400, 300), "100→d130→v30Ln")
  expect screen.contains("W2, window: move 10 cm east")
  expect not screen.contains("W2, window: move 10 cm west") and not screen.contains("door: widen")
}

test "turning lintels off gives the sheets that the house had before" {
  [before, after] = ["100→d", "100→dL.3LL"].map(
    typed => sheets.page(app_after(room(400, 300), typed).laid_walls(), "casa").into_text()
  ) else panic("there are two")
  expect after == before
}

test "lintels leave the untied places as they are" {
  expect not screen_after(room(400, 300), "40→dL40←40↓v").contains("tied")

  sheet = paper.printed(app_after(room(400, 300), "20→d{each("L", "L30L")}").laid_walls())[1]
  expect paper.rows_under(sheet, "Muro interrumpido Interrupted wall")
    == [["A", "D", "D1", "1", "11", "este east"]]
}

test "a nudge is offered the way that keeps the bearing" {
  expect screen_after(room(400, 300), "50→dn").contains("move 10 cm west")

  screen = screen_after(room(400, 300), "50→d50Ln")
  expect screen.contains("D1, door: move 10 cm east. Saves 21 cuts") and not screen.contains("west")
  expect concrete_after("50→d50Ln\r")[0] == "D1 A 12 0.00 2.10"
}

test "the screen counts the chosen course, all courses and the order" (example: Example, pick: u8) {
  laid = example.laid()
  course = pick % laid.house.courses
  var shown = List<Text>()
  for line in screen_after(laid.house, "{course}]").lines() {
    // The counts are in the panel on the right.
    words = (line.split_text("│").list().filter(part => not part.is_blank()).last() else "").words()
      .list()
    if words is [_, "whole" | "half" | "cut", _] { shown.push(words[1..].join(" ")) }
  }

  var expected = List<Text>()
  for blocks in [laid.courses[course], laid.courses.join([])] {
    for kind in layout.BlockKind.all {
      expected.push("{kind.name} {blocks.count(block => block.kind() == kind)}")
    }
  }

  order = Delivery.of(laid)
  expect shown == expected + ["whole {order.wholes.total()}", "half {order.halves.total()}"]
}
