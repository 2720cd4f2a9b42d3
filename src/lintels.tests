import ./examples { down, north, packed, room, spot }
import ./house { Course, CourseCount }
import ./model
import ./typing { concrete_after, screen_after }

const plain = House { ..room(400, 300), bearing: 20 }

fn described(house: House) -> List<Text> {
  house.check()
  lintels_of(house).map(lintel => {
    names = lintel.openings.map(index => house.opening_name(index)).join(" ")
    "{names} in {house.wall_name(lintel.wall)} {lintel.course + 1}, {lintel.span.start} to {lintel.span.end}"
  })
}

test "a lintel reaches its bearing past each side, and takes a corner that it touches or enters" {
  (start, bearing, expected) = each(
    (100, 20, "80 to 220"),
    (100, 30, "70 to 230"),
    (45, 20, "25 to 165"),
    (40, 20, "0 to 160"),
    (35, 20, "0 to 155"),
    (20, 30, "0 to 150"),
    (280, 20, "260 to 420"),
  )
  expect described(House {
    ..plain,
    bearing: Bearing(bearing),
    openings: [north(:door, start, 100)],
  }) == ["D1 in A 12, {expected}"]
}

test "lintels that touch or overlap are one, which stops at a column" {
  door = north(:door, 100, 100)
  expect described(House { ..plain, openings: [door, north(:window, 240, 100)] })
    == ["D1 W2 in A 12, 80 to 360"]
  expect described(House { ..plain, openings: [door, north(:window, 245, 100)] })
    == ["D1 in A 12, 80 to 220", "W2 in A 12, 225 to 365"]
  expect described(House {
    ..plain,
    openings: [door, north(:window, 230, 120)],
    columns: [spot(360, 0)],
  }) == ["D1 W2 in A 12, 80 to 360"]
}

test "a lintel stops at an opening that's in its course" {
  openings = [north(:future_doorway, 100, 100), Opening { ..north(:window, 210, 120), head: 10 }]
  expect described(House { ..plain, openings })
    == ["W2 in A 11, 200 to 350", "F1 in A 12, 80 to 220"]
}

test "a lintel can pass through a T" {
  house = House {
    walls: plain.walls + [down(210, 0, 300)],
    openings: [north(:door, 100, 100)],
    bearing: 40,
  }

  expect described(house) == ["D1 in A 12, 60 to 240"]
}

test "there's no lintel above the walls, in a ring beam's course, or while they're off" {
  house = each(House { ..plain, courses: 11 }, House { ..plain, ring_beams: [11] }, room(400, 300))
  expect described(House { ..house, openings: [north(:door, 100, 100)] }).is_empty()
}

test "the lintels are the model's" (seed: u32) {
  house = packed(seed)
  lintels = lintels_of(house)
  for wall in house.walls {
    for course in 0..house.courses {
      here = lintels.filter(lintel => lintel.wall == wall and lintel.course == course)
      expect here.flat_map(
        lintel => List.filled_by(lintel.span.length(), at => lintel.span.start + at)
      ) == model.lintel_places(house, wall, course)
      for at in 1..here.size { expect here[at - 1].span.end < here[at].span.start }
    }
  }

  for index, opening in house.openings {
    over = lintels.filter(lintel => lintel.openings.has(index))
    is_needed = house.bearing is not none
      and opening.head < house.courses
      and not house.is_ring_beam(opening.head)
    expect over.size == if is_needed { 1 } else { 0 }
    for lintel in over {
      expect house.wall_holds(lintel.wall, opening) and lintel.course == opening.head
      expect lintel.span.contains(opening.span())
    }
  }
}

fn shortfalls_in(house: House) -> List<(Int, Shortfall)> {
  house.check()
  warnings(house).map(warning => (Int(warning.opening), warning.shortfall))
}

test "a bearing is short if the wall ends too soon, under a lintel or a ring beam" {
  house = House {
    ..plain,
    openings: [north(:door, 20, 100)],
    ring_beams: each<List<Course>>([], [11]),
  }

  expect shortfalls_in(house).is_empty()
  expect shortfalls_in(House { ..house, bearing: 30 }) == [(0, :short_bearing(:west, 20))]
  expect shortfalls_in(House { ..house, bearing: 30, columns: [spot(0, 0)] }).is_empty()
}

test "an opening as high as the walls has no lintel, and no other warning" {
  courses = CourseCount(each(11, 40))
  house = House {
    ..plain,
    courses,
    openings: [Opening { ..north(:door, 20, 100), head: courses }],
    bearing: 30,
  }

  expect shortfalls_in(house) == [(0, :no_lintel)] and lintels_of(house).is_empty()
  expect shortfalls_in(House { ..house, bearing: none }).is_empty()
}

test "an opening that fills a free-standing wall has no bearing on either side" {
  door = Opening { ..north(:door, 0, 120), axis: :north_south }
  expect shortfalls_in(House { walls: [down(0, 0, 100)], openings: [door], bearing: 10 })
    == [(0, :short_bearing(:north, 0)), (0, :short_bearing(:south, 0))]
}

test "a bearing ends where another opening is just under it" {
  (typed, warned) = each(
    ("105→v", "D1 east 0.05; W2 west 0.05"),
    ("125→v", "D1 east 0.25; W2 west 0.25"),
    ("100→v", "D1 east 0.00; W2 west 0.00"),
    ("130→v", ""),
    ("100→f", "D1 east 0.00; F2 west 0.00"),
    ("100→c20→v", ""),
    ("105→vt", "W2 west 0.05"),
    ("105→vtt", "W2 west 0.05"),
    ("105→v11]R", "D1 east 0.05; W2 west 0.05"),
  )
  listed = concrete_after("100→d{typed}30L")[2]
  expect listed.replace("apoyo corto short bearing ", "").replace("oeste ", "").replace("este ", "")
    == warned
}

test "a lintel over a narrow pier is counted as short, and is poured all the same" {
  screen = screen_after(room(400, 300), "100→d105→v30L")
  expect screen.contains(" 2 lintel warnings ") and screen.contains("W2 short bearing")
  expect concrete_after("100→d105→v30L")[0] == "D1, W2 A 12 0.70 2.85"
}

test "the warnings are the model's" (seed: u32) {
  house = packed(seed)
  var expected = List<(Int, Shortfall)>()
  for index, opening in house.openings {
    bearing = house.bearing else break
    if opening.head == house.courses {
      expected.push((index, :no_lintel))
      continue
    }

    wall =
      house.walls.first_where(wall => house.wall_holds(wall, opening)) else panic("it has no wall")
    for at, side in Side.all.filter(side => side.axis == wall.axis) {
      (length, end) = model.end_of_bearing(house, wall, opening, 2 * at - 1)
      if length < bearing and end is not :column {
        expected.push((index, :short_bearing(side, length)))
      }
    }
  }

  expect shortfalls_in(house) == expected
}

test "many of the packed houses have each thing that can happen to a lintel" {
  houses = List.filled_by(100, seed => packed(u32(seed)))
  (found, warned) =
    (houses.flat_map(house => lintels_of(house)), houses.flat_map(house => warnings(house)))
  expect found.count(lintel => lintel.openings.size > 1) >= 10
  expect warned.count(warning => warning.shortfall is :no_lintel) >= 10
  expect warned.count(warning => warning.shortfall is not :no_lintel) >= 10

  var at_columns = 0, at_lintels = 0
  for house in houses {
    areas = lintels_of(house)
      .map(lintel => (lintel.course, house.strip(lintel.wall.axis, lintel.wall.line, lintel.span)))
    for at, (course, area) in areas {
      at_columns += house.columns.count(column => house.square(column).touches(area))
      at_lintels += areas[..at].count(other => other.0 == course and other.1.overlaps(area))
    }
  }

  expect at_columns >= 10 and at_lintels >= 10
}
