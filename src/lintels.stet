// Works out the lintels over the openings, and which of those the engineer has to look at.
import ./geometry { Side, Span }
import ./house { Bearing, Distance, House, Level, Opening, Wall, grid }
import ./layout

// Returns how much of the bearing there's room for, in the course above an opening.
fn reach(house: House, opening: Opening, side: Side, bearing: Bearing) -> Distance {
  for distance in 0..bearing by grid {
    point = opening.beside(side, distance)
    if not layout.can_be_tied(house, opening.head, point.x, point.y) { return distance }
  }

  bearing
}

// `openings` has an index into the house's list for each opening that it spans.
pub data Lintel { wall: Wall, course: Level, span: Span, openings: List<Size> }

// Returns the lintels of a checked house, by wall, course and start. A ring beam's course has none.
pub fn lintels_of(house: House) -> List<Lintel> {
  bearing = house.bearing else return []
  junctions = house.bonded_junctions()
  house.walls.flat_map(wall => {
    squares =
      junctions.filter(spot => wall.passes(spot)).map(spot => house.square(spot).along(wall.axis))
    lintels_in(house, wall, squares, bearing)
  })
}

fn lintels_in(house: House, wall: Wall, junctions: [Span], bearing: Bearing) -> List<Lintel> {
  var by_head = Map<Level, List<Size>>()
  for index, opening in house.openings {
    if house.wall_holds(wall, opening) { by_head.get_or_insert(opening.head, []).push(index) }
  }

  var lintels = List<Lintel>()
  for course, indexes in by_head {
    if course == house.courses or house.is_ring_beam(course) { continue }
    spans = indexes.map(index => span_over(house, house.openings[index], junctions, bearing))
    for span in geometry.merged(spans) {
      openings = indexes.filter(index => span.contains(house.openings[index].span()))
      lintels.push(Lintel { wall, course, span, openings })
    }
  }

  lintels.sorted_by(lintel => lintel.course)
}

// A lintel takes the whole of each junction that it touches or enters. Junctions never touch each
// other, so that doesn't bring it to another.
fn span_over(house: House, opening: Opening, junctions: [Span], bearing: Bearing) -> Span {
  [before, after] = opening.sides()
  var span = Span {
    start: opening.span().start - reach(house, opening, before, bearing),
    end: opening.span().end + reach(house, opening, after, bearing),
  }

  for junction in junctions {
    if span.touches(junction) { span = span.joined(junction) }
  }

  span
}

pub type Shortfall = no_lintel | short_bearing(side: Side, length: Int)

// `opening` is an index into the house's list.
pub data Warning { opening: Size, shortfall: Shortfall }

// These are the same whether it's a lintel or a ring beam that's over an opening.
pub fn warnings(house: House) -> List<Warning> {
  bearing = house.bearing else return []
  var found = List<Warning>()
  for index, opening in house.openings {
    for shortfall in shortfalls(house, opening, bearing) {
      found.push(Warning { opening: index, shortfall })
    }
  }

  found
}

fn shortfalls(house: House, opening: Opening, bearing: Bearing) -> List<Shortfall> {
  if opening.head >= house.courses { return [:no_lintel] }

  var found = List<Shortfall>()
  for side in opening.sides() {
    if short_bearing(house, opening, side, bearing) is some(length) {
      found.push(:short_bearing(side, length))
    }
  }

  found
}

// Returns the bearing on one side, or none if it's full or ends at a column.
fn short_bearing(house: House, opening: Opening, side: Side, bearing: Bearing) -> Distance? {
  length = reach(house, opening, side, bearing)
  end = opening.beside(side, length)
  if length == bearing or house.columns.any(column => house.square(column).has(end.x, end.y)) {
    none
  } else {
    length
  }
}
