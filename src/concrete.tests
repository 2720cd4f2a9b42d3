import ./examples { across, down, north, room, spot }
import ./house { Opening }

// Returns how much wall is concrete in each course.
fn lengths(house: House) -> List<Int> {
  propose(house)
    .map(areas => areas.sum(area => area.x.length() * area.y.length()) / house.thickness)
}

test "each ring beam goes once around the room, in its own course" {
  expect lengths(House { ..room(400, 300), courses: 4, ring_beams: [1, 3] }) == [0, 1400, 0, 1400]
}

test "a beam that a file names twice is still one beam" {
  expect lengths(House { ..room(400, 300), courses: 2, ring_beams: [1, 0, 1] }) == [1400, 1400]
}

test "a crossing is poured once" {
  house = House { courses: 1, walls: [down(0, -100, 100), across(0, -100, 100)], ring_beams: [0] }
  expect lengths(house) == [420]
}

test "a ring beam leaves out columns, and the openings in its course" {
  house = House {
    ..room(400, 300),
    columns: [spot(0, 0)],
    openings: [
      north(:window, 100, 120),
      Opening { ..north(:future_doorway, 100, 100), axis: :north_south },
    ],
    ring_beams: [4, 5, 11],
  }

  expect lengths(house).filter(length => length > 0) == [1280, 1160, 1380]
}
