import ./examples { across, down, north, packed, random_house, room, spot, with_concrete }
import ./geometry { Point }
import ./house { Opening }
import ./model

// Returns how much wall is concrete in each course.
fn lengths(house: House) -> List<Int> {
  propose(house)
    .map(areas => areas.sum(area => area.x.length() * area.y.length()) / house.thickness)
}

test "each ring beam goes once around the room, in its own course" {
  expect lengths(House { ..room(400, 300), courses: 4, ring_beams: [1, 3] }) == [0, 1400, 0, 1400]
}

test "a beam that a file names twice is still one beam" {
  expect lengths(House { ..room(400, 300), courses: 2, ring_beams: [1, 0, 1] }) == [1400, 1400]
}

test "a crossing is poured once" {
  house = House { courses: 1, walls: [down(0, -100, 100), across(0, -100, 100)], ring_beams: [0] }
  expect lengths(house) == [420]
}

test "a ring beam leaves out columns, and the openings in its course" {
  house = House {
    ..room(400, 300),
    columns: [spot(0, 0)],
    openings: [
      north(:window, 100, 120),
      Opening { ..north(:future_doorway, 100, 100), axis: :north_south },
    ],
    ring_beams: [4, 5, 11],
  }

  expect lengths(house).filter(length => length > 0) == [1280, 1160, 1380]
}

test "the concrete is the model's, and no place is poured twice" (seed: u32) {
  house = each(packed(seed), with_concrete(random_house(seed, 5, 40), seed))
  for course, areas in propose(house) {
    var squares = List<Point>()
    for area in areas {
      for x in area.x.start..area.x.end by 5 {
        for y in area.y.start..area.y.end by 5 { squares.push(Point { x, y }) }
      }
    }

    expected = model.poured_squares(house, course)
    expect squares.size == expected.size and Set.of(squares) == expected
  }
}
