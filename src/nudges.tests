import random
import ./delivery { Tally }
import ./examples { Example, across, down, north, packed, random_house, room, spot }
import ./geometry { Point }
import ./house { Bearing, GridLine, Level, OpeningKind, Spot, Thickness, Width }
import ./mason { lay_out }
import ./model

// Returns each nudge's slide, widening and saving.
fn nudges_for(openings: [Opening], columns: [Spot] = []) -> List<(Int, Int, Int)> {
  suggest(lay_out(House { ..room(400, 300), openings, columns }))
    .map(nudge => (nudge.slide(), nudge.widening(), nudge.saves))
}

test "a door off the module is moved the shortest way onto it" {
  expect nudges_for([north(:door, 105, 100)]).map(nudge => (nudge.0, nudge.1)) == [(-5, 0)]
  expect nudges_for([north(:door, 115, 100)]).map(nudge => (nudge.0, nudge.1)) == [(5, 0)]
  expect nudges_for([north(:door, 110, 100)]) == [(-10, 0, 22)]
}

test "a door on the module is left alone" { expect nudges_for([north(:door, 100, 100)]).is_empty() }

test "a 90 cm door is widened, since no move saves its cuts" {
  expect nudges_for([north(:door, 100, 90)]) == [(0, 10, 11)]
}

test "a move and a widening are both offered if the widening saves more" {
  expect nudges_for([north(:door, 105, 90)]).map(nudge => nudge.1) == [10, 0]
}

test "the pier beside a corner or another opening isn't pared away" {
  expect nudges_for([north(:door, 25, 100)]).map(nudge => nudge.0) == [15]
  expect nudges_for([north(:door, 40, 100), north(:window, 145, 120)]).map(nudge => nudge.0) == [15]
}

test "an opening may move up to a column, but not away from one" {
  expect nudges_for([north(:door, 25, 100)], [spot(0, 0)]).map(nudge => nudge.0) == [-5]

  house = House {
    walls: [across(0, 0, 380)],
    columns: [spot(90, 0)],
    openings: [north(:door, 110, 100)],
  }

  expect suggest(lay_out(house)).all(nudge => nudge.slide() == 0)
}

test "each nudge saves what it promises when the house is laid afresh" (seed: u32) {
  laid = lay_out(random_house(seed, 5, 60)) catch _ { return }
  for nudge in suggest(laid) {
    expect nudge.before == laid.house.openings[nudge.index]
    after = lay_out(drawing.with_opening(laid.house, nudge.index, nudge.after))
    expect Tally.of_house(laid).cuts() - Tally.of_house(after).cuts() == nudge.saves
  }
}

// The wall beside one side of an opening, which is measured up to half a block.
data Pier { length: Int, ends_at_column: Bool }

// Walks away from the opening, 5 cm at a time, until the plain wall stops.
fn pier(house: House, index: Size, sign: Int) -> Pier {
  opening = house.openings[index]
  first = if sign > 0 { opening.start + opening.width } else { opening.start - 5 }
  for length in 0..20 by 5 {
    at = Point.on(opening.axis, first + sign * length, opening.line)
    if house.columns.any(column => house.square(column).has(at.x, at.y)) {
      return Pier { length, ends_at_column: true }
    }

    if house.walls.count(wall => house.wall_area(wall).has(at.x, at.y)) != 1
        or house.openings.any(other => house.opening_area(other).has(at.x, at.y)) {
      return Pier { length, ends_at_column: false }
    }
  }

  Pier { length: 20, ends_at_column: false }
}

fn spares_piers(before: House, after: House, index: Size) -> Bool {
  [-1, 1].all(sign => {
    (was, now) = (pier(before, index, sign), pier(after, index, sign))
    if was == Pier { length: 0, ends_at_column: true } { return now == was }
    now.ends_at_column or now.length >= was.length
  })
}

fn spares_bearings(before: House, after: House) -> Bool {
  was = model.missing_bearings(before)
  for at, missing in model.missing_bearings(after) {
    if missing > was[at] { return false }
  }

  true
}

fn expect_no_harm(laid: Layout) {
  for nudge in suggest(laid) {
    after = lay_out(drawing.with_opening(laid.house, nudge.index, nudge.after))
    expect slivers(after) <= slivers(laid)
    expect spares_piers(laid.house, after.house, nudge.index)
    expect spares_bearings(laid.house, after.house)
  }
}

fn slivers(laid: Layout) -> Int { laid.courses.join([]).count(block => block.length() < 10) }

test "no nudge adds a sliver, pares a pier or leaves a column" (example: Example) {
  expect_no_harm(example.laid())
}

// Random houses seldom put an opening just where a nudge would be tempted.
test "no nudge does that in a short wall, whatever is at its ends" {
  house = House {
    courses: 3,
    walls: [across(0, 0, each(150, 160))] + each<List<Wall>>([], [down(0, 0, 100)]),
    columns: each<List<Spot>>([], [spot(0, 0)], [spot(130, 0)]),
  }

  for start in 0..=100 by 5 {
    for width in [60, 70, 85] {
      door = Opening { ..north(:door, start, width), head: 2 }
      expect_no_harm(lay_out(House { ..house, openings: [door] }) catch _ { continue })
    }
  }
}

// Leaving a column hardly ever saves a cut, so the tests above would pass without that rule.
test "a change is allowed just if it spares the piers, whether or not it would save cuts" {
  house = House {
    thickness: each(15, 20),
    walls: [across(0, 0, 300), down(0, 0, 100)],
    // In a 15 cm wall, the last two columns touch the corner and the window.
    columns: each<List<Spot>>(
      [spot(130, 0)],
      [spot(0, 0), spot(300, 0)],
      [spot(15, 0), spot(205, 0)],
    ),
    openings: [north(:door, 20, 60), north(:window, 220, 20)],
  }

  for start in 20..=260 by 5 {
    before = north(:door, start, 60)
    drawn = drawing.with_opening(house, 0, before)
    drawn.check() catch _ { continue }
    for slide in -15..=15 by 5 {
      for width in [60, 65, 70] {
        after = north(:door, start + slide, width)
        changed = drawing.with_opening(house, 0, after)
        changed.check() catch _ { continue }
        expect respects_design(drawn, before, after) == spares_piers(drawn, changed, 0)
      }
    }
  }
}

// The claims on nudges would all hold if none were ever offered.
test "no harmless move saves more than the one that's offered" (example: Example, pick: u8) {
  set_time_limit(120s)
  laid = example.laid()
  if laid.house.openings.is_empty() { return }

  index = pick % laid.house.openings.size
  moves = suggest(laid).filter(nudge => nudge.index == index and nudge.widening() == 0)
  var best = 0
  for slide in -15..=15 by 5 {
    var house = copy laid.house
    house.openings[index].start += slide
    after = lay_out(house) catch _ { continue }
    if slivers(after) <= slivers(laid)
        and spares_piers(laid.house, house, index)
        and spares_bearings(laid.house, house) {
      best = max(best, Tally.of_house(laid).cuts() - Tally.of_house(after).cuts())
    }
  }

  expect (moves.first()?.saves else 0) == best
}

test "a door may move up to a 15 cm column that has a window on its other side" {
  house = House {
    thickness: 15,
    walls: [across(0, 0, 400)],
    columns: [spot(200, 0)],
    openings: [north(:door, 220, 100), north(:window, 80, 120)],
  }

  expect suggest(lay_out(house)).map(nudge => (nudge.slide(), nudge.saves)) == [(-5, 22)]
}

test "a nudge doesn't make a bearing short, and its saving counts the cuts beside the lintel" {
  house = House { ..room(400, 300), openings: [north(:door, 50, 100)] }
  expect suggest(lay_out(house)).map(nudge => nudge.slide()) == [-10]

  laid = lay_out(House { ..house, bearing: 50 })
  expect Tally.of_house(laid).cuts() == 22 and lintels.warnings(laid.house).is_empty()
  expect laid.concrete_in(house.walls[0], 11) == [Span { start: 0, end: 200 }]

  [nudge] = suggest(laid) else panic("there's one nudge")
  expect (nudge.slide(), nudge.widening(), nudge.saves) == (10, 0, 21)

  after = lay_out(drawing.with_opening(laid.house, 0, nudge.after))
  expect Tally.of_house(after).cuts() == 1
  expect after.concrete_in(house.walls[0], 11) == [Span { start: 0, end: 210 }]
}

test "a nudge doesn't shorten another opening's bearing" {
  // The door would go 10 cm west, toward the lower window's lintel.
  openings = [north(:door, 210, 100), Opening { ..north(:window, 80, 80), head: 8 }]
  house = House { ..room(400, 300), openings }
  expect suggest(lay_out(House { ..house, bearing: 40 }))[0].slide() == -10
  expect suggest(lay_out(House { ..house, bearing: Bearing(each(50, 60)) }))[0].slide() == 10
}

test "a move is allowed just if it spares every bearing, whether or not it would save cuts" (
  seed: u32,
) {
  house = packed(seed)
  for index in 0..min(house.openings.size, 4) {
    for slide in [-10, -5, 5, 10] {
      var changed = copy house
      changed.openings[index].start += slide
      changed.check() catch _ { continue }
      expect keeps_bearings(lintels.warnings(house), lintels.warnings(changed))
        == spares_bearings(house, changed)
    }
  }
}

// A 6 m room, with these openings in its north wall. Each has a kind, a start, a width and a top.
fn row_of(openings: [(OpeningKind, GridLine, Width, Level)], bearing: Bearing? = none) -> House {
  House {
    ..room(600, 300),
    openings: openings.map(((kind, start, width, head)) => Opening {
      ..north(kind, start, width),
      head,
    }),
    bearing,
  }
}

fn best_of_each(listed: [Nudge]) -> List<Nudge> {
  listed.filter(
    nudge => not listed.any(other => other.index == nudge.index and other.saves > nudge.saves)
  )
}

// Lays the house afresh with these nudges. Returns the cuts that they save, and the harm they do.
fn effect_of(laid: Layout, nudges: [Nudge]) -> (Int, List<Text>) {
  var house = copy laid.house, harms = List<Text>()
  for nudge in nudges { house.openings[nudge.index] = nudge.after }
  after = lay_out(house) catch _ { return (0, ["unbuildable"]) }
  if not spares_bearings(laid.house, house) { harms.push("bearing") }
  if not nudges.all(nudge => spares_piers(laid.house, house, nudge.index)) { harms.push("pier") }
  if slivers(after) > slivers(laid) { harms.push("sliver") }
  (Tally.of_house(laid).cuts() - Tally.of_house(after).cuts(), harms)
}

test "of two nudges that would do harm together, only the first is taken" {
  (house, harm) = each(
    (row_of([(:window, 75, 70, 9), (:window, 190, 60, 11)], 30), "bearing"),
    (row_of([(:window, 75, 60, 11), (:window, 165, 100, 11)]), "pier"),
    (row_of([(:window, 45, 80, 9), (:window, 165, 90, 11)], 30), "sliver"),
  )
  laid = lay_out(house)
  listed = suggest(laid)
  (saves, harms) = effect_of(laid, best_of_each(listed))
  expect saves > listed[0].saves and harms == [harm]
  expect batch_of(laid, listed) == Batch { nudges: [listed[0]], saves: listed[0].saves, skipped: 1 }
}

test "a nudge that would undo another's saving is skipped" {
  laid = lay_out(House { ..row_of([(:door, 95, 70, 9), (:door, 220, 60, 11)]), thickness: 15 })
  listed = suggest(laid)
  expect effect_of(laid, best_of_each(listed)) == (0, [])
  expect batch_of(laid, listed) == Batch { nudges: [listed[0]], saves: listed[0].saves, skipped: 1 }
}

test "harmless nudges are all taken, though they save more or less than their sum" {
  (house, sign) = each(
    (row_of([(:window, 55, 90, 11), (:door, 205, 70, 11)]), 1),
    (row_of([(:door, 90, 60, 9), (:window, 175, 100, 11)], 20), -1),
    // The second saves nothing more here.
    (row_of([(:window, 50, 70, 9), (:door, 185, 110, 11)]), -1),
    // The first two would add a sliver without the third.
    (row_of([(:window, 85, 90, 11), (:window, 200, 110, 9), (:window, 355, 60, 11)]), -1),
  )
  laid = lay_out(house)
  listed = suggest(laid)
  best = best_of_each(listed)
  (saves, _) = effect_of(laid, best)
  expect best.size == house.openings.size
    and (saves - best.sum(nudge => nudge.saves)).sign() == sign
  expect batch_of(laid, listed) == Batch { nudges: best, saves, skipped: 0 }
}

test "if an opening's best nudge is skipped, its other may be taken" {
  (house, harm) = each(
    (row_of([(:window, 90, 100, 9), (:window, 225, 90, 11)]), "pier"),
    (row_of([(:window, 55, 60, 11), (:window, 155, 70, 11)], 25), "bearing"),
  )
  laid = lay_out(house)
  listed = suggest(laid)
  expect effect_of(laid, best_of_each(listed)).1 == [harm]

  batch = batch_of(laid, listed)
  expect batch.skipped == 1 and batch.nudges.map(nudge => nudge.index).sorted() == [0, 1]
  expect effect_of(laid, batch.nudges) == (batch.saves, [])
}

fn expect_good_batch(laid: Layout) {
  listed = suggest(laid)
  (batch, best) = (batch_of(laid, listed), best_of_each(listed))
  expect effect_of(laid, batch.nudges) == (batch.saves, [])
  expect batch.saves >= (listed.first()?.saves else 0) and batch.nudges.first() == listed.first()
  expect batch.nudges.all(nudge => listed.has(nudge))
  expect Set.of(batch.nudges.map(nudge => nudge.index)).size == batch.nudges.size
  expect batch.skipped == best.count(nudge => not batch.nudges.has(nudge))

  // Nothing is skipped without a reason.
  (saves, harms) = effect_of(laid, best)
  expect (batch.nudges == best) == (harms.is_empty() and saves >= batch.saves)
}

test "nudges that are taken together save what's promised, and do no harm" (example: Example) {
  set_time_limit(120s)
  expect_good_batch(example.laid())
}

// Random houses seldom have nudges that clash.
test "the same holds for openings that stand close together in one wall" (seed: u32) {
  set_time_limit(120s)
  var rng = random.new(seed), start = 40 + 5 * rng.below(12)
  var house = House {
    ..room(440, 100),
    thickness: Thickness(15 + 5 * rng.below(2)),
    courses: 5,
    bearing: if rng.chance(0.7) { Bearing(10 * rng.between(2, 4)) } else { none },
  }

  for _ in 0..3 {
    door = north(:door, GridLine(start), Width(10 * rng.between(4, 8)))
    house.openings.push(Opening { ..door, head: Level(rng.between(3, 4)) })
    start += door.width + 20 + 5 * rng.below(7)
  }

  expect_good_batch(lay_out(house))
}
