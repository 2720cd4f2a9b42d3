// A slow model of the concrete, from the rules' own words. It goes a centimeter at a time.
import ./geometry { Point }
import ./house { House, Opening, Wall }

// What's at a place along a wall, before any concrete is poured.
pub type Place = plain | junction | column | opening | outside

pub fn place_at(house: House, wall: Wall, course: Int, at: Int) -> Place {
  if at < wall.from or at >= wall.to + house.thickness { return :outside }

  point = Point.on(wall.axis, at, wall.line)
  if house.columns.any(column => house.square(column).has(point.x, point.y)) { return :column }
  for opening in house.openings {
    if opening.sill <= course < opening.head and house.opening_area(opening).has(point.x, point.y) {
      return :opening
    }
  }

  if house.walls.count(other => house.wall_area(other).has(point.x, point.y)) > 1 {
    :junction
  } else {
    :plain
  }
}

// Returns how far a lintel goes past a side of its opening, and what it ends at. `sign` is -1 for
// west or north, and 1 for east or south.
pub fn end_of_lintel(house: House, wall: Wall, opening: Opening, sign: Int) -> (Int, Place) {
  bearing = house.bearing else panic("lintels are off")
  first = if sign < 0 { opening.start - 1 } else { opening.start + opening.width }
  var length = 0
  loop {
    place = place_at(house, wall, opening.head, first + sign * length)
    if not (place is :junction or (place is :plain and length < bearing)) { return (length, place) }
    length += 1
  }
}

// Returns how much of a lintel past this side rests on wall, and what that ends at.
pub fn end_of_bearing(house: House, wall: Wall, opening: Opening, sign: Int) -> (Int, Place) {
  (poured, end) = end_of_lintel(house, wall, opening, sign)
  first = if sign < 0 { opening.start - 1 } else { opening.start + opening.width }
  for length in 0..poured {
    if place_at(house, wall, opening.head - 1, first + sign * length) is :opening {
      return (length, :opening)
    }
  }

  (poured, end)
}

// Returns what each side of each opening lacks of its bearing. A side at a column lacks nothing.
pub fn missing_bearings(house: House) -> List<Int> {
  bearing = house.bearing else return []
  var missing = List<Int>()
  for wall in house.walls {
    for opening in house.openings {
      if opening.head == house.courses or not house.wall_holds(wall, opening) { continue }
      for sign in [-1, 1] {
        (length, end) = end_of_bearing(house, wall, opening, sign)
        missing.push(if end is :column { 0 } else { max(bearing - length, 0) })
      }
    }
  }

  missing
}

// Returns each centimeter that a wall's own lintels take up in a course, in order.
pub fn lintel_places(house: House, wall: Wall, course: Int) -> List<Int> {
  if house.bearing is none or house.ring_beams.has(course) { return [] }

  var places = Set<Int>()
  for opening in house.openings {
    if opening.head != course or not house.wall_holds(wall, opening) { continue }
    start = opening.start - end_of_lintel(house, wall, opening, -1).0
    end = opening.start + opening.width + end_of_lintel(house, wall, opening, 1).0
    for at in start..end { places.add(at) }
  }

  places.keys().sorted()
}

// Returns the north-west corner of each 5 cm square that's a lintel or a ring beam in a course.
pub fn poured_squares(house: House, course: Int) -> Set<Point> {
  var squares = Set<Point>()
  for wall in house.walls {
    lintels = Set.of(lintel_places(house, wall, course))
    for at in wall.from..wall.to + house.thickness by 5 {
      is_beam =
        house.ring_beams.has(course) and place_at(house, wall, course, at) is :plain | :junction
      if not is_beam and not lintels.has(at) { continue }
      for across in 0..house.thickness by 5 {
        squares.add(Point.on(wall.axis, at, wall.line + across))
      }
    }
  }

  squares
}
