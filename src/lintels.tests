import ./examples { down, north, packed, room, spot }
import ./model

const plain = House { ..room(400, 300), bearing: 20 }

fn described(house: House) -> List<Text> {
  house.check()
  lintels_of(house).map(lintel => {
    names = lintel.openings.map(index => house.opening_name(index)).join(" ")
    "{names} in {house.wall_name(lintel.wall)} {lintel.course + 1}, {lintel.span.start} to {lintel.span.end}"
  })
}

test "a lintel reaches its bearing past each side, and takes a corner that it touches or enters" {
  (start, bearing, expected) = each(
    (100, 20, "80 to 220"),
    (100, 30, "70 to 230"),
    (45, 20, "25 to 165"),
    (40, 20, "0 to 160"),
    (35, 20, "0 to 155"),
    (20, 30, "0 to 150"),
    (280, 20, "260 to 420"),
  )
  expect described(House {
    ..plain,
    bearing: Bearing(bearing),
    openings: [north(:door, start, 100)],
  }) == ["D1 in A 12, {expected}"]
}

test "lintels that touch or overlap are one, which stops at a column" {
  door = north(:door, 100, 100)
  expect described(House { ..plain, openings: [door, north(:window, 240, 100)] })
    == ["D1 W2 in A 12, 80 to 360"]
  expect described(House { ..plain, openings: [door, north(:window, 245, 100)] })
    == ["D1 in A 12, 80 to 220", "W2 in A 12, 225 to 365"]
  expect described(House {
    ..plain,
    openings: [door, north(:window, 230, 120)],
    columns: [spot(360, 0)],
  }) == ["D1 W2 in A 12, 80 to 360"]
}

test "a lintel stops at an opening that's in its course" {
  openings = [north(:future_doorway, 100, 100), Opening { ..north(:window, 210, 120), head: 10 }]
  expect described(House { ..plain, openings })
    == ["W2 in A 11, 200 to 350", "F1 in A 12, 80 to 220"]
}

test "a lintel can pass through a T" {
  house = House {
    walls: plain.walls + [down(210, 0, 300)],
    openings: [north(:door, 100, 100)],
    bearing: 40,
  }

  expect described(house) == ["D1 in A 12, 60 to 240"]
}

test "there's no lintel above the walls, in a ring beam's course, or while they're off" {
  house = each(House { ..plain, courses: 11 }, House { ..plain, ring_beams: [11] }, room(400, 300))
  expect described(House { ..house, openings: [north(:door, 100, 100)] }).is_empty()
}

test "the lintels are the model's" (seed: u32) {
  house = packed(seed)
  lintels = lintels_of(house)
  for wall in house.walls {
    for course in 0..house.courses {
      here = lintels.filter(lintel => lintel.wall == wall and lintel.course == course)
      expect here.flat_map(
        lintel => List.filled_by(lintel.span.length(), at => lintel.span.start + at)
      ) == model.lintel_places(house, wall, course)
      for at in 1..here.size { expect here[at - 1].span.end < here[at].span.start }
    }
  }

  for index, opening in house.openings {
    over = lintels.filter(lintel => lintel.openings.has(index))
    is_needed = house.bearing is not none
      and opening.head < house.courses
      and not house.is_ring_beam(opening.head)
    expect over.size == if is_needed { 1 } else { 0 }
    for lintel in over {
      expect house.wall_holds(lintel.wall, opening) and lintel.course == opening.head
      expect lintel.span.contains(opening.span())
    }
  }
}
