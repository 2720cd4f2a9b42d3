import ./examples { Example, across, crowded, down, north, room, spot }
import ./house { Opening }

fn described(house: House) -> List<Text> {
  house.check()
  untied_places(house).map(place => {
    (wall, other) = place.wall_names(house)
    "{wall} at {other}, {place.side}, {place.obstacle}, {place.bottom + 1} to {place.top}"
  })
}

test "an opening against a corner leaves it untied for that opening's courses" {
  (opening, expected) = each(
    (north(:door, 20, 100), "A at D, east, opening(0), 1 to 11"),
    (north(:window, 20, 120), "A at D, east, opening(0), 6 to 11"),
    (north(:future_doorway, 20, 100), "A at D, east, opening(0), 1 to 11"),
    (north(:door, 300, 100), "A at B, west, opening(0), 1 to 11"),
  )
  expect described(House { ..room(400, 300), openings: [opening] }) == [expected]
}

test "a column against a corner leaves it untied all the way up" {
  expect described(House { ..room(400, 300), columns: [spot(20, 0), spot(0, 280)] })
    == ["A at D, east, column(0), 1 to 12", "D at C, north, column(1), 1 to 12"]
}

test "a gap of 5 cm isn't touching, and a corner with a column needs no tie" {
  house = each(
    House { ..room(400, 300), openings: [north(:door, 40, 100)] },
    House { ..room(400, 300), openings: [north(:door, 25, 370)] },
    House { ..room(400, 300), columns: [spot(25, 0), spot(375, 0)] },
    House { ..room(400, 300), openings: [north(:door, 20, 100)], thickness: 15 },
    House { ..room(400, 300), openings: [north(:door, 20, 100)], columns: [spot(0, 0)] },
  )
  expect described(house).is_empty()
}

test "one opening can leave both of its ends untied" {
  expect described(House { ..room(400, 300), openings: [north(:door, 15, 385)], thickness: 15 })
    == ["A at B, west, opening(0), 1 to 11", "A at D, east, opening(0), 1 to 11"]
}

test "each side of a crossing is a place of its own" {
  house = House {
    walls: [across(0, -200, 200), down(0, -200, 200)],
    columns: [spot(0, -20)],
    openings: [
      north(:door, -100, 100),
      north(:window, 20, 120),
      Opening { ..north(:future_doorway, 20, 100), axis: :north_south },
    ],
  }

  expect described(house) == [
    "A at B, west, opening(0), 1 to 11",
    "A at B, east, opening(1), 6 to 11",
    "B at A, north, column(0), 1 to 12",
    "B at A, south, opening(2), 1 to 11",
  ]
}

// This goes by the blocks alone, and asks nothing about openings or columns.
test "each side of a junction is either tied in or listed, and never both" (
  example: Example,
  seed: u32,
) {
  laid = if each(true, false) { example.laid() } else { crowded(seed) }
  (house, places) = (laid.house, untied_places(laid.house))
  var accounted_for = 0
  for wall in house.walls {
    for other in house.walls {
      junction = wall.meeting(other) else continue
      if house.columns.has(junction) { continue }

      square = house.square(junction).along(wall.axis)
      sides = Side.all.filter(side => side.axis == wall.axis)
      for (side, edge) in [(sides[0], square.start), (sides[1], square.end)] {
        if house.wall_area(wall).along(wall.axis).has_edge(edge) { continue }

        here = places.filter(place => place.junction == junction and place.side == side)
        expect here.size <= 1
          and here.all(
            place => place.wall_names(house) == (house.wall_name(wall), house.wall_name(other))
          )
        accounted_for += here.size

        is_listed =
          List.filled_by(house.courses, course => here.any(place => place.is_in_course(course)))
        is_tied = List.filled_by(
          house.courses,
          course => laid.blocks_in(wall, course)
            .any(block => block.axis == wall.axis and block.span().start < edge < block.span().end),
        )
        is_poured =
          laid.concrete.map(areas => areas.any(area => area.contains(house.square(junction))))
        for course in 0..house.courses {
          expect not (is_listed[course] and is_tied[course])

          // A wall runs through in every other course, unless concrete stands in for its block.
          if course > 0 and not is_listed[course - 1] and not is_listed[course] {
            expect is_tied[course - 1]
              or is_tied[course]
              or is_poured[course - 1]
              or is_poured[course]
          }
        }
      }
    }
  }

  expect accounted_for == places.size
}

test "many of the crowded houses have untied places, of both kinds" {
  houses = List.filled_by(100, seed => untied_places(crowded(u32(seed)).house))
  expect houses.count(found => found.any(place => place.obstacle is :opening(_))) >= 10
  expect houses.count(found => found.any(place => place.obstacle is :column(_))) >= 10
}
