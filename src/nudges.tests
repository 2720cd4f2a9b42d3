import ./delivery { Tally }
import ./examples { across, north, random_house, room, spot }
import ./house { Spot }
import ./mason { lay_out }

// Returns each nudge's slide, widening and saving.
fn nudges_for(openings: [Opening], columns: [Spot] = []) -> List<(Int, Int, Int)> {
  suggest(lay_out(House { ..room(400, 300), openings, columns }))
    .map(nudge => (nudge.slide(), nudge.widening(), nudge.saves))
}

test "a door off the module is moved the shortest way onto it" {
  expect nudges_for([north(:door, 105, 100)]).map(nudge => (nudge.0, nudge.1)) == [(-5, 0)]
  expect nudges_for([north(:door, 115, 100)]).map(nudge => (nudge.0, nudge.1)) == [(5, 0)]
  expect nudges_for([north(:door, 110, 100)]) == [(-10, 0, 22)]
}

test "a door on the module is left alone" { expect nudges_for([north(:door, 100, 100)]).is_empty() }

test "a 90 cm door is widened, since no move saves its cuts" {
  expect nudges_for([north(:door, 100, 90)]) == [(0, 10, 11)]
}

test "a move and a widening are both offered if the widening saves more" {
  expect nudges_for([north(:door, 105, 90)]).map(nudge => nudge.1) == [10, 0]
}

test "the pier beside a corner or another opening isn't pared away" {
  expect nudges_for([north(:door, 25, 100)]).map(nudge => nudge.0) == [15]
  expect nudges_for([north(:door, 40, 100), north(:window, 145, 120)]).map(nudge => nudge.0) == [15]
}

test "an opening may move up to a column, but not away from one" {
  expect nudges_for([north(:door, 25, 100)], [spot(0, 0)]).map(nudge => nudge.0) == [-5]

  house = House {
    walls: [across(0, 0, 380)],
    columns: [spot(90, 0)],
    openings: [north(:door, 110, 100)],
  }

  expect suggest(lay_out(house)).all(nudge => nudge.slide() == 0)
}

test "each nudge saves what it promises when the house is laid afresh" (seed: u32) {
  laid = lay_out(random_house(seed, 5, 60)) catch _ { return }
  for nudge in suggest(laid) {
    expect nudge.before == laid.house.openings[nudge.index]
    after = lay_out(drawing.with_opening(laid.house, nudge.index, nudge.after))
    expect Tally.of_house(laid).cuts() - Tally.of_house(after).cuts() == nudge.saves
  }
}
