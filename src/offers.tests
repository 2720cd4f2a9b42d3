// Choosing and taking nudges on the screen. nudges.tests checks which ones are found.
import ./app { App }
import ./delivery { Tally }
import ./drawing
import ./examples { Example, room, spot }
import ./lintels
import ./sample { two_rooms }
import ./typing { app_after, concrete_after, cuts_in, screen_after, starts_and_widths, type_into }

test "nudges are listed with what they save, and nothing changes until one is taken" {
  screen = screen_after(two_rooms, "n↓")
  expect screen.contains("  W3, window: move 10 cm west. Saves 12 cuts")
  expect screen.contains("▸ W4, window: move 5 cm east. Saves 12 cuts")
  expect screen.contains("  D2, door: widen to 1.00 m. Saves 11 cuts")
  expect app_after(two_rooms, "n↓⎋").house == two_rooms
  expect app_after(two_rooms, "n↑\r").house.openings[1].width == 100
  expect app_after(two_rooms, "n\ru").house == two_rooms
}

test "the list shows four nudges at a time, and the choice goes around its ends" {
  var app = App.new(room(400, 300))
  first = type_into(edit app, "105→90d105←105↓90d195↓110→vn")
  expect first.contains("Nudge 1 of 5") and first.contains("a take all, saving 80 cuts")
  expect first.count("Saves") == 4 and not first.contains("W3, window")

  last = type_into(edit app, "↑")
  expect last.contains("Nudge 5 of 5") and last.count("Saves") == 1
  expect last.contains("W3, window: move 10 cm west. Saves 12 cuts")
  expect type_into(edit app, "↓") == first
}

test "the sample's nudges save all of its cuts" {
  expect screen_after(two_rooms, "n\rn\rn\rn").contains("No block has to be cut")
}

test "taking a nudge does just what the screen offered" (example: Example, pick: u8) {
  laid = example.laid()
  var app = App.new(laid.house)
  screen = type_into(edit app, "n" + "↓".repeat(pick % 8))
  offer = screen.cut_text("▸ ").1 else return
  _ = type_into(edit app, "\r")

  [index] = List
      .filled_by(laid.house.openings.size, at => at)
      .filter(at => app.house.openings[at] != laid.house.openings[at])
    else panic("one opening changes")
  (before, after) = (laid.house.openings[index], app.house.openings[index])
  directions = if before.axis is :east_west { ["west", "east"] } else { ["north", "south"] }
  var steps = List<Text>()
  if after.start < before.start {
    steps.push("move {before.start - after.start} cm {directions[0]}")
  }

  if after.start > before.start {
    steps.push("move {after.start - before.start} cm {directions[1]}")
  }

  if after.width != before.width { steps.push("widen to {meters(after.width)} m") }

  saved = Tally.of_house(laid).cuts() - cuts_in(app)
  name = "{laid.house.opening_name(index)}, {before.kind.title}"
  expect offer.starts_with("{name}: {steps.join(" and ")}. Saves {saved} cut")
}

test "it says so if no nudge would help" {
  expect screen_after(room(410, 300), "n").contains("No small move")
}

test "no nudge narrows a pier that two bearings need" {
  screen = screen_after(room(400, 300), "100→d130→v30Ln")
  expect screen.contains("W2, window: move 10 cm east")
  expect not screen.contains("W2, window: move 10 cm west") and not screen.contains("door: widen")
}

test "a nudge is offered the way that keeps the bearing" {
  expect screen_after(room(400, 300), "50→dn").contains("move 10 cm west")

  screen = screen_after(room(400, 300), "50→d50Ln")
  expect screen.contains("D1, door: move 10 cm east. Saves 21 cuts") and not screen.contains("west")
  expect concrete_after("50→d50Ln\r")[0] == "D1 A 12 0.00 2.10"
}

const door_and_window = "110→d110←110↓v"

test "a takes all of the nudges, whichever is chosen, and says what it did" {
  var app = app_after(room(400, 300), door_and_window)
  expect cuts_in(app) == 34

  offering = type_into(edit app, "n{each("", "↓")}")
  expect offering.contains("D1, door: move 10 cm west. Saves 22 cuts")
  expect offering.contains("W2, window: move 10 cm north. Saves 12 cuts")
  expect offering.contains("↑↓ choose  Enter take it  a take all, saving 34 cuts  Esc close")

  screen = type_into(edit app, "a")
  expect screen.lines().any(line => line.trim() == "Nudged 2 openings. Saved 34 cuts.")
  expect starts_and_widths(app) == [(100, 100), (100, 120)] and cuts_in(app) == 0
  expect app.dialog is none and app.cursor == spot(100, 0)
}

test "a leaves the cursor on the list's first opening, and not the first that was drawn" {
  expect app_after(room(400, 300), "110↓v110↑110→dn↓a").cursor == spot(100, 0)
}

test "one u undoes all that a did, and one r does it again" {
  before = app_after(room(400, 300), door_and_window)
  var app = copy before
  _ = type_into(edit app, "nau")
  expect app.house == before.house and cuts_in(app) == 34
  expect starts_and_widths(app) == [(110, 100), (110, 120)]

  _ = type_into(edit app, "r")
  expect starts_and_widths(app) == [(100, 100), (100, 120)]
}

test "of an opening's two nudges, a takes the one that saves more" {
  var app = app_after(room(400, 300), "105→90d105←110↓v")
  expect cuts_in(app) == 46

  offering = type_into(edit app, "n")
  expect offering.count("D1, door") == 2 and offering.count("W2, window") == 1
  expect ["Saves 34", "Saves 23", "Saves 12", "saving 46 cuts  "].all(
    text => offering.contains(text)
  )
  expect type_into(edit app, "a").contains("Nudged 2 openings. Saved 46 cuts.")
  expect starts_and_widths(app) == [(100, 100), (100, 120)] and cuts_in(app) == 0
}

test "a saves the cuts beside lintels too, and the lintels follow" {
  var app = app_after(room(400, 300), "{door_and_window}L")
  expect cuts_in(app) == 38
  expect type_into(edit app, "na").contains("Saved 38 cuts.") and cuts_in(app) == 0
  expect lintels.lintels_of(app.house).map(lintel => (Int(lintel.span.start), Int(lintel.span.end)))
    == [(80, 220), (80, 240)]
}

test "a leaves an opening that has no nudge" {
  var app = app_after(room(400, 300), "{door_and_window}110↑400→100↓d")
  expect not type_into(edit app, "n").contains("D3, door")
  expect type_into(edit app, "a").contains("Nudged 2 openings. Saved 34 cuts.")
  expect starts_and_widths(app) == [(100, 100), (100, 120), (100, 100)]
}

test "a doesn't go on to nudges that a new search would find" {
  var app = app_after(room(400, 300), "105→85d")
  expect cuts_in(app) == 28
  expect type_into(edit app, "na").contains("Nudged 1 opening. Saved 17 cuts.")
  expect starts_and_widths(app) == [(100, 85)] and cuts_in(app) == 11
}

test "a does nothing with the list closed, and Enter still takes one nudge" {
  before = app_after(room(400, 300), door_and_window + each("", "n⎋", "n5", "?"))
  var app = copy before
  _ = type_into(edit app, "a")
  expect app.house == before.house and app.cursor == before.cursor and app.notice is none
  expect app.number.text == before.number.text.map(number => "{number}a")

  _ = type_into(edit app, "⎋n\r")
  expect starts_and_widths(app) == [(100, 100), (110, 120)] and cuts_in(app) == 12
}

test "a skips a nudge that would leave a bearing short, and says so before and afterward" {
  var app = app_after(room(600, 300), "75→70v2t115→60v30L")
  cuts = cuts_in(app)
  offering = type_into(edit app, "n")
  screen = type_into(edit app, "a")
  saved = cuts - cuts_in(app)
  expect offering.contains("a take all, saving {saved} cuts (skips 1)  Esc close")
  expect screen.contains("Nudged 1 opening. Saved {saved} cuts. Skipped 1 nudge that clashed.")
  expect lintels.warnings(app.house).is_empty()
}

test "the line of keys under the list fits, even with a huge saving and many skipped" {
  var app = app_after(room(400, 300), "110→dn")
  some(:offer(offer)) = app.dialog else panic("the list is open")
  batch = Batch { ..offer.batch, saves: 99_999, skipped: 999 }
  app.dialog = :offer(Offer { ..offer, batch })
  expect type_into(edit app, "").contains("cuts (skips 999)  Esc close")
}

test "a does just what the screen offered, in one edit" (example: Example) {
  laid = example.laid()
  var app = App.new(laid.house)
  offering = type_into(edit app, "n")
  some(:offer(offer)) = copy app.dialog else return
  screen = type_into(edit app, "a")

  after = copy app.house
  var nudged = 0
  for index, opening in after.openings {
    if opening == laid.house.openings[index] { continue }
    expect offer.nudges.any(nudge => nudge.index == index and nudge.after == opening)
    nudged += 1
  }

  saved = Tally.of_house(laid).cuts() - cuts_in(app)
  expect saved > 0 and offering.contains("a take all, saving {saved} cut")
  expect screen.contains("Nudged {nudged} opening") and screen.contains(". Saved {saved} cut")
  expect after == House { ..laid.house, openings: after.openings }
  expect drawing.opening_at(after, app.cursor) == offer.nudges[0].index

  _ = type_into(edit app, "u")
  expect app.house == laid.house
  _ = type_into(edit app, "r")
  expect app.house == after
}
