// The words on the screen: its help, its counts and its warnings.
import ./examples { Example, across, north, room, with_window }
import ./house { House }
import ./layout
import ./typing { app_after, screen_after, type_into }

test "an empty plot says how to begin" { expect screen_after(House {}, "").contains("Press w") }

test "the help is closed by any key, and a command there does nothing else" {
  expect screen_after(with_window, "?").contains("future doorway. 90 d is 90 cm wide")
  expect not screen_after(with_window, "?x").contains("Keys.")
  expect app_after(with_window, "?x").house == with_window
}

test "the help tells of both ways to type a length, and still fits" {
  screen = screen_after(House {}, "?")
  expect ["exactly 320 cm", "with a . or a , is in meters", "quit   "].all(
    text => screen.contains(text)
  )
}

test "the help tells of a" {
  expect screen_after(House {}, "?")
    .contains("n, a      suggest nudges that would save cuts. a takes")
}

test "the help tells of ring beams and lintels, and all of it fits" {
  screen = screen_after(House {}, "?")
  expect screen.contains("R         make this course a ring beam")
    and screen.contains("L         lintels")
  for (_, action) in help { expect screen.contains(action) }
}

test "an untied place is counted, and named with the cursor on it, until it's undone" {
  (key, name) = each(("d", "D1"), ("v", "W1"), ("f", "F1"), ("c", "Column"))
  screen = screen_after(room(400, 300), "20→{key}")
  expect screen.contains(" 1 untied place ") and screen.contains("{name} is not tied")

  elsewhere = screen_after(room(400, 300), "20→{key}200→d")
  expect elsewhere.contains(" 1 untied place ") and not elsewhere.contains("not tied")
  expect not screen_after(room(400, 300), "20→{key}u").contains("tied")
}

test "a door against a corner is still laid and counted" {
  screen = screen_after(room(400, 300), "20→d")
  expect screen.contains("whole     407") and screen.contains("half       12")
}

test "only what touches a corner with no column is flagged" {
  expect not screen_after(room(400, 300), each("", "40→d", "c20→d", "b20→d")).contains("tied")
  expect screen_after(room(400, 300), "b15→d").contains(" 1 untied place ")
}

test "both sides of a T are counted" {
  screen = screen_after(room(400, 300), "2.00→w3.00↓\r⎋3.00↑1.00←d1.20→v")
  expect screen.contains(" 2 untied places ") and screen.contains("W2 is not tied")
}

test "untied places are shown whatever else the screen has to say" {
  // Another course, the side view, a number, a refusal, a new wall and the nudges.
  screen = screen_after(room(400, 300), "20→90d{each("11]", "e", "1.2", "d", "w", "n")}")
  expect screen.contains(" 1 untied place ") and screen.contains("D1 is not tied")
  expect screen_after(room(400, 300), "20→d?").contains(" 1 untied place ")

  stuck = screen_after(House {}, "w100→\r25↓\r100→\r⎋80←c")
  expect stuck.contains("can't be") and stuck.contains("Column is not tied")
}

test "a short bearing or a missing lintel is counted, and named with the cursor on it" {
  var app = App.new(room(400, 300))
  sound = type_into(edit app, "20→dL")
  expect sound.contains(" 1 untied place ")
    and not sound.contains("warning")
    and not sound.contains("short")

  short = type_into(edit app, "30L")
  expect [" 1 untied place ", " 1 lintel warning ", "D1 short bearing"].all(
    text => short.contains(text)
  )

  low = type_into(edit app, "h")
  expect low.contains(" 1 lintel warning ") and low.contains("D1 has no lintel")
  expect type_into(edit app, "u") == short

  elsewhere = type_into(edit app, "200→d")
  expect elsewhere.contains(" 1 lintel warning ") and not elsewhere.contains("short")
  expect not type_into(edit app, "L").contains("lintel")
}

test "a ring beam over a door is no cause for a warning" {
  expect not screen_after(room(400, 300), "100→dL11]R").contains("warning")
}

test "a short bearing is shown even while a wall can't be bonded" {
  screen = screen_after(House {}, "w100→\r25↓\r100→\r⎋20←30dL")
  expect screen.contains("can't be") and screen.contains("D1 short bearing")
}

test "every warning and count fits at 80 × 24, even above a full list of nudges" {
  var app = app_after(room(400, 300), "30LR170→50v100→50v270←110↓90d110↑20→90d")
  screen = type_into(edit app, "")
  expect [
    "D4 is not tied", "D4 short bearing", "n looks", "## lintels, 30 cm", "## 1 ring beam",
  ].all(text => screen.contains(text))

  offering = type_into(edit app, "n")
  expect offering.count("Saves") == 4
  for shown in [screen, offering] {
    expect shown.contains("1 untied place") and shown.contains("1 lintel warning")
    expect shown.count("[__] whole") == 3
      and shown.count("[]   half") == 3
      and shown.count("///  cut") == 2
    expect not shown.contains("…")
  }
}

test "a hundred warnings fit too" {
  count = each(99, 100)
  house = House {
    walls: [across(0, 0, 4000)],
    openings: List.filled_by(count, at => north(:window, 40 * (count - 1 - at), 20)),
    courses: 11,
    bearing: 20,
  }

  screen = screen_after(house, "")
  expect screen.contains(if count == 99 { " 99 lintel warnings " } else { " 100 warnings " })
  expect screen.contains("W{count} has no lintel")
  expect screen_after(house, "H").contains("W{count} short bearing")
}

test "the screen counts the chosen course, all courses and the order" (example: Example, pick: u8) {
  laid = example.laid()
  course = pick % laid.house.courses
  var shown = List<Text>()
  for line in screen_after(laid.house, "{course}]").lines() {
    // The counts are in the panel on the right.
    words = (line.split_text("│").list().filter(part => not part.is_blank()).last() else "").words()
      .list()
    if words is [_, "whole" | "half" | "cut", _] { shown.push(words[1..].join(" ")) }
  }

  var expected = List<Text>()
  for blocks in [laid.courses[course], laid.courses.join([])] {
    for kind in layout.BlockKind.all {
      expected.push("{kind.name} {blocks.count(block => block.kind() == kind)}")
    }
  }

  order = Delivery.of(laid)
  expect shown == expected + ["whole {order.wholes.total()}", "half {order.halves.total()}"]
}
