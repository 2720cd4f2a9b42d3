// The inspection is tried on courses that were laid by hand, both right and wrong.
import ./examples { across, down, north, spot }
import ./geometry { Cm }
import ./house { Opening, OpeningKind }

// Blocks between each edge and the next, in the wall that runs from the starting point.
fn row(edges: [Cm], axis: Axis = :east_west) -> List<Block> {
  List.filled_by(edges.size - 1, at => {
    span = Span { start: edges[at], end: edges[at + 1] }
    Block { axis, area: Rect.on(axis, span, Span { start: 0, end: 20 }) }
  })
}

// `poured` is in the second course.
fn defect_of(house: House, first: [Block], second: [Block], poured: [Rect] = []) -> Defect? {
  _ = Layout.inspected(house, [first, second], [[], poured]) catch defect { return defect }
  none
}

const straight = House { courses: 2, walls: [across(0, 0, 100)] }
const corner = House { courses: 2, walls: [across(0, 0, 60), down(0, 0, 60)] }

fn defect_on_wholes(second: [Block]) -> Defect? {
  defect_of(straight, row([0, 40, 80, 120]), second)
}

test "joints have to be a quarter of a block apart" {
  expect defect_on_wholes(row([0, 20, 60, 100, 120])) is none
  expect defect_on_wholes(row([0, 30, 70, 110, 120])) is none
  expect defect_on_wholes(row([0, 20, 60, each(75, 80, 85), 100, 120])) == :joints_line_up
}

test "a course has to be filled exactly, with pieces that a block can give" {
  expect defect_on_wholes(row([0, 20, 60, 100, 115])) == :gap
  expect defect_on_wholes(row([0, 20]) + row([21, 60, 100, 120])) == :gap
  expect defect_on_wholes(row([0, 20, 60, 100, 125])) == :misplaced
  expect defect_on_wholes(row([0, 20, 65, 100, 120])) == :misplaced
  expect defect_on_wholes(row([0, 20, 60]) + row([55, 95, 120])) == :overlap
  expect Layout.inspected(straight, [row([0, 40, 80, 120])], [[], []]) fails Defect.wrong_height
}

test "columns and openings stay clear, and joints may line up beside them" {
  house = each(
    House { ..straight, columns: [spot(40, 0)] },
    House { ..straight, openings: [Opening { ..north(:door, 40, 20), head: 2 }] },
  )
  first = row([0, 40]) + row([60, 100, 120])
  expect defect_of(house, first, row([0, 40]) + row([60, 80, 120])) is none
  expect defect_of(house, first, row([0, 20, 60, 80, 120])) == :misplaced
}

test "a future doorway is filled, with a straight joint up each side" {
  house = House { ..straight, openings: [Opening { ..north(:future_doorway, 40, 40), head: 2 }] }
  first = row([0, 40, 80, 120])
  expect defect_of(house, first, row([0, 20, 40, 60, 80, 120])) is none
  expect defect_of(house, first, row([0, 20, 60, 100, 120])) == :doorway_tied
  expect defect_of(house, first, row([0, 40]) + row([80, 120])) == :gap
}

test "a corner has one block, from each wall in turn" {
  first = row([0, 40, 80]) + row([20, 60, 80], :north_south)
  expect defect_of(corner, first, row([20, 60, 80]) + row([0, 40, 80], :north_south)) is none
  expect defect_of(corner, first, row([0, 20, 60, 80]) + row([0, 40, 80], :north_south)) == :overlap
  expect defect_of(corner, first, row([0, 20, 60, 80]) + row([20, 40, 80], :north_south))
    == :joints_line_up
}

test "a corner interlocks even where it has no joint to line up" {
  door = Opening { ..north(:door, 20, 60), axis: :north_south, head: 2 }
  house = House { ..corner, openings: [door] }
  expect defect_of(house, row([0, 40, 80]), row([0, 20, 60, 80])) == :not_interlocked
}

test "a block can't lie across its wall" {
  // The sheets would list this half as another wall's.
  half = Block { ..row([0, 20])[0], axis: :north_south }
  expect defect_on_wholes([half] + row([20, 60, 100, 120])) == :misplaced
}

test "a half block in a corner doesn't run through it, whichever way it's said to lie" {
  // The window leaves the second course no joint that could line up with the first's.
  house = House { ..corner, openings: [Opening { ..north(:window, 20, 60), sill: 1, head: 2 }] }
  (upright, second) = (row([20, 60, 80], :north_south), row([0, 40, 80], :north_south))
  expect defect_of(house, row([0, 40, 80]) + upright, second) is none
  expect defect_of(house, row([0, 20, 60, 80]) + upright, second) == :not_interlocked
}

test "a wall runs through a T on both sides" {
  house = House {
    courses: 2,
    walls: [across(0, -40, 60), down(0, 0, 60)],
    openings: [Opening { ..north(:window, 20, 60), sill: 1, head: 2 }],
  }

  upright = row([20, 60, 80], :north_south)
  second = row([-40, 0]) + row([0, 40, 80], :north_south)
  expect defect_of(house, row([-40, -10, 30, 70, 80]) + upright, second) is none
  expect defect_of(house, row([-40, -20, 20, 60, 80]) + upright, second) == :not_interlocked
}

test "a wall needn't run through into a column or an opening that touches the corner" {
  (house, beyond) = each(
    (House { ..corner, columns: [spot(20, 0)] }, row([40, 80])),
    (House { ..corner, openings: [Opening { ..north(:door, 20, 20), head: 2 }] }, row([40, 80])),
    (
      House { ..corner, openings: [Opening { ..north(:future_doorway, 20, 20), head: 2 }] },
      row([20, 40, 80]),
    ),
  )
  first = row([0, 20]) + beyond + row([20, 60, 80], :north_south)
  expect defect_of(house, first, beyond + row([0, 40, 80], :north_south)) is none
}

fn strip(start: Cm, end: Cm, axis: Axis = :east_west) -> Rect { row([start, end], axis)[0].area }

test "concrete takes the place of blocks, and its end isn't a joint" {
  (first, second) = (row([0, 40, 80, 120]), row([0, 40]) + row([80, 120]))
  expect defect_of(straight, first, second, [strip(40, 80)]) is none
  expect defect_of(straight, first, second, [strip(40, 75)]) == :gap
  expect defect_of(straight, first, second, [strip(40, 85)]) == :overlap
  expect defect_of(straight, first, [], [strip(0, 125)]) == :misplaced_concrete
  expect Layout.inspected(straight, [first, second], [[]]) fails Defect.wrong_height
}

test "no concrete is poured in a column, or in any kind of opening" {
  opening = Opening { ..north(:door, 40, 20), kind: each(OpeningKind.all), head: 2 }
  house =
    each(House { ..straight, columns: [spot(40, 0)] }, House { ..straight, openings: [opening] })
  expect defect_of(house, row([0, 40]) + row([60, 100, 120]), [], [strip(0, 120)])
    == :misplaced_concrete
}

test "a corner is poured once" {
  first = row([0, 40, 80]) + row([20, 60, 80], :north_south)
  expect defect_of(corner, first, [], [strip(0, 80), strip(20, 80, :north_south)]) is none
  expect defect_of(corner, first, [], [strip(0, 80), strip(0, 80, :north_south)]) == :poured_twice
}

test "concrete in a corner stands in for its own course's block, and no other" {
  first = row([0, 20, 60, 80]) + row([20, 60, 80], :north_south)
  expect defect_of(corner, first, [], [strip(0, 80), strip(20, 80, :north_south)])
    == :not_interlocked
}

test "while lintels are on, concrete bridges an opening, and goes as far as the bearing or the wall" {
  house = House { ..straight, openings: [Opening { ..north(:door, 10, 30), head: 1 }], bearing: 20 }
  first = row([0, 10]) + row([40, 80, 120])
  expect defect_of(house, first, row([60, 100, 120]), [strip(0, 60)]) is none
  expect defect_of(house, first, row([55, 95, 120]), [strip(0, 55)]) == :not_bridged
  expect defect_of(house, first, row([0, 5]) + row([60, 100, 120]), [strip(5, 60)]) == :not_bridged
  expect defect_of(house, first, row([20, 30]) + row([60, 100, 120]), [strip(0, 20), strip(30, 60)])
    == :not_bridged
  expect defect_of(house, first, row([0, 20, 60, 100, 120])) == :not_bridged
}
