import ./delivery { Tally }
import ./examples { Example, across, down, north, packed, random_house, room, spot }
import ./geometry { Point }
import ./house { Bearing, Spot }
import ./mason { lay_out }
import ./model

// Returns each nudge's slide, widening and saving.
fn nudges_for(openings: [Opening], columns: [Spot] = []) -> List<(Int, Int, Int)> {
  suggest(lay_out(House { ..room(400, 300), openings, columns }))
    .map(nudge => (nudge.slide(), nudge.widening(), nudge.saves))
}

test "a door off the module is moved the shortest way onto it" {
  expect nudges_for([north(:door, 105, 100)]).map(nudge => (nudge.0, nudge.1)) == [(-5, 0)]
  expect nudges_for([north(:door, 115, 100)]).map(nudge => (nudge.0, nudge.1)) == [(5, 0)]
  expect nudges_for([north(:door, 110, 100)]) == [(-10, 0, 22)]
}

test "a door on the module is left alone" { expect nudges_for([north(:door, 100, 100)]).is_empty() }

test "a 90 cm door is widened, since no move saves its cuts" {
  expect nudges_for([north(:door, 100, 90)]) == [(0, 10, 11)]
}

test "a move and a widening are both offered if the widening saves more" {
  expect nudges_for([north(:door, 105, 90)]).map(nudge => nudge.1) == [10, 0]
}

test "the pier beside a corner or another opening isn't pared away" {
  expect nudges_for([north(:door, 25, 100)]).map(nudge => nudge.0) == [15]
  expect nudges_for([north(:door, 40, 100), north(:window, 145, 120)]).map(nudge => nudge.0) == [15]
}

test "an opening may move up to a column, but not away from one" {
  expect nudges_for([north(:door, 25, 100)], [spot(0, 0)]).map(nudge => nudge.0) == [-5]

  house = House {
    walls: [across(0, 0, 380)],
    columns: [spot(90, 0)],
    openings: [north(:door, 110, 100)],
  }

  expect suggest(lay_out(house)).all(nudge => nudge.slide() == 0)
}

test "each nudge saves what it promises when the house is laid afresh" (seed: u32) {
  laid = lay_out(random_house(seed, 5, 60)) catch _ { return }
  for nudge in suggest(laid) {
    expect nudge.before == laid.house.openings[nudge.index]
    after = lay_out(drawing.with_opening(laid.house, nudge.index, nudge.after))
    expect Tally.of_house(laid).cuts() - Tally.of_house(after).cuts() == nudge.saves
  }
}

// The wall beside one side of an opening, which is measured up to half a block.
data Pier { length: Int, ends_at_column: Bool }

// Walks away from the opening, 5 cm at a time, until the plain wall stops.
fn pier(house: House, index: Size, sign: Int) -> Pier {
  opening = house.openings[index]
  first = if sign > 0 { opening.start + opening.width } else { opening.start - 5 }
  for length in 0..20 by 5 {
    at = Point.on(opening.axis, first + sign * length, opening.line)
    if house.columns.any(column => house.square(column).has(at.x, at.y)) {
      return Pier { length, ends_at_column: true }
    }

    if house.walls.count(wall => house.wall_area(wall).has(at.x, at.y)) != 1
        or house.openings.any(other => house.opening_area(other).has(at.x, at.y)) {
      return Pier { length, ends_at_column: false }
    }
  }

  Pier { length: 20, ends_at_column: false }
}

fn spares_piers(before: House, after: House, index: Size) -> Bool {
  [-1, 1].all(sign => {
    (was, now) = (pier(before, index, sign), pier(after, index, sign))
    if was == Pier { length: 0, ends_at_column: true } { return now == was }
    now.ends_at_column or now.length >= was.length
  })
}

fn spares_bearings(before: House, after: House) -> Bool {
  was = model.missing_bearings(before)
  for at, missing in model.missing_bearings(after) {
    if missing > was[at] { return false }
  }

  true
}

fn expect_no_harm(laid: Layout) {
  for nudge in suggest(laid) {
    after = lay_out(drawing.with_opening(laid.house, nudge.index, nudge.after))
    expect slivers(after) <= slivers(laid)
    expect spares_piers(laid.house, after.house, nudge.index)
    expect spares_bearings(laid.house, after.house)
  }
}

fn slivers(laid: Layout) -> Int { laid.courses.join([]).count(block => block.length() < 10) }

test "no nudge adds a sliver, pares a pier or leaves a column" (example: Example) {
  expect_no_harm(example.laid())
}

// Random houses seldom put an opening just where a nudge would be tempted.
test "no nudge does that in a short wall, whatever is at its ends" {
  house = House {
    courses: 3,
    walls: [across(0, 0, each(150, 160))] + each<List<Wall>>([], [down(0, 0, 100)]),
    columns: each<List<Spot>>([], [spot(0, 0)], [spot(130, 0)]),
  }

  for start in 0..=100 by 5 {
    for width in [60, 70, 85] {
      door = Opening { ..north(:door, start, width), head: 2 }
      expect_no_harm(lay_out(House { ..house, openings: [door] }) catch _ { continue })
    }
  }
}

// Leaving a column hardly ever saves a cut, so the tests above would pass without that rule.
test "a change is allowed just if it spares the piers, whether or not it would save cuts" {
  house = House {
    thickness: each(15, 20),
    walls: [across(0, 0, 300), down(0, 0, 100)],
    // In a 15 cm wall, the last two columns touch the corner and the window.
    columns: each<List<Spot>>(
      [spot(130, 0)],
      [spot(0, 0), spot(300, 0)],
      [spot(15, 0), spot(205, 0)],
    ),
    openings: [north(:door, 20, 60), north(:window, 220, 20)],
  }

  for start in 20..=260 by 5 {
    before = north(:door, start, 60)
    drawn = drawing.with_opening(house, 0, before)
    drawn.check() catch _ { continue }
    for slide in -15..=15 by 5 {
      for width in [60, 65, 70] {
        after = north(:door, start + slide, width)
        changed = drawing.with_opening(house, 0, after)
        changed.check() catch _ { continue }
        expect respects_design(drawn, before, after) == spares_piers(drawn, changed, 0)
      }
    }
  }
}

// The claims on nudges would all hold if none were ever offered.
test "no harmless move saves more than the one that's offered" (example: Example, pick: u8) {
  set_time_limit(120s)
  laid = example.laid()
  if laid.house.openings.is_empty() { return }

  index = pick % laid.house.openings.size
  moves = suggest(laid).filter(nudge => nudge.index == index and nudge.widening() == 0)
  var best = 0
  for slide in -15..=15 by 5 {
    var house = copy laid.house
    house.openings[index].start += slide
    after = lay_out(house) catch _ { continue }
    if slivers(after) <= slivers(laid)
        and spares_piers(laid.house, house, index)
        and spares_bearings(laid.house, house) {
      best = max(best, Tally.of_house(laid).cuts() - Tally.of_house(after).cuts())
    }
  }

  expect (moves.first()?.saves else 0) == best
}

test "a door may move up to a 15 cm column that has a window on its other side" {
  house = House {
    thickness: 15,
    walls: [across(0, 0, 400)],
    columns: [spot(200, 0)],
    openings: [north(:door, 220, 100), north(:window, 80, 120)],
  }

  expect suggest(lay_out(house)).map(nudge => (nudge.slide(), nudge.saves)) == [(-5, 22)]
}

test "a nudge doesn't make a bearing short, and its saving counts the cuts beside the lintel" {
  house = House { ..room(400, 300), openings: [north(:door, 50, 100)] }
  expect suggest(lay_out(house)).map(nudge => nudge.slide()) == [-10]

  laid = lay_out(House { ..house, bearing: 50 })
  expect Tally.of_house(laid).cuts() == 22 and lintels.warnings(laid.house).is_empty()
  expect laid.concrete_in(house.walls[0], 11) == [Span { start: 0, end: 200 }]

  [nudge] = suggest(laid) else panic("there's one nudge")
  expect (nudge.slide(), nudge.widening(), nudge.saves) == (10, 0, 21)

  after = lay_out(drawing.with_opening(laid.house, 0, nudge.after))
  expect Tally.of_house(after).cuts() == 1
  expect after.concrete_in(house.walls[0], 11) == [Span { start: 0, end: 210 }]
}

test "a nudge doesn't shorten another opening's bearing" {
  // The door would go 10 cm west, toward the lower window's lintel.
  openings = [north(:door, 210, 100), Opening { ..north(:window, 80, 80), head: 8 }]
  house = House { ..room(400, 300), openings }
  expect suggest(lay_out(House { ..house, bearing: 40 }))[0].slide() == -10
  expect suggest(lay_out(House { ..house, bearing: Bearing(each(50, 60)) }))[0].slide() == 10
}

test "a move is allowed just if it spares every bearing, whether or not it would save cuts" (
  seed: u32,
) {
  house = packed(seed)
  for index in 0..min(house.openings.size, 4) {
    for slide in [-10, -5, 5, 10] {
      var changed = copy house
      changed.openings[index].start += slide
      changed.check() catch _ { continue }
      expect keeps_bearings(lintels.warnings(house), lintels.warnings(changed))
        == spares_bearings(house, changed)
    }
  }
}
