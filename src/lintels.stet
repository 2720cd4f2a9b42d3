// Works out the lintels over the openings, and which of those the engineer has to look at.
import ./geometry { Point, Side, Span }
import ./house { Bearing, Distance, House, Level, Opening, Wall, grid }
import ./layout { Layout }

spec fn has_wall(
  house: House,
  course: Int,
  opening: Opening,
  side: Side,
  distance: Distance,
) -> Bool {
  point = opening.beside(side, distance)
  layout.is_solid(house, course, point.x, point.y)
}

// Returns how far a course has solid wall past one side of an opening, up to the bearing.
fn reach(house: House, course: Int, opening: Opening, side: Side, bearing: Bearing) -> Distance {
  claim result <= bearing
  claim every distance in 0..result { has_wall(house, course, opening, side, distance) }
  claim result == bearing or not has_wall(house, course, opening, side, result)

  var distance: Distance = 0
  while distance < bearing {
    point = opening.beside(side, distance)
    if not layout.has_solid_wall(house, course, point.x, point.y) { break }

    proof has_wall_for_a_step(house, course, opening, side, distance)
    distance += grid
  }

  distance
}

// Everything is drawn on the grid, so one point tells of a whole step of it.
proof fn has_wall_for_a_step(
  house: House,
  course: Int,
  opening: Opening,
  side: Side,
  distance: Distance,
) {
  require distance % 5 == 0, distance < 60, has_wall(house, course, opening, side, distance)

  claim every further in distance..distance + 5 {
    has_wall(house, course, opening, side, further)
  } by {
    is_alike_in_a_square(
      house,
      course,
      opening.beside(side, distance),
      opening.beside(side, further),
    )
  }
}

proof fn is_alike_in_a_square(house: House, course: Int, one: Point, other: Point) {
  require one.x.floor_div(5) == other.x.floor_div(5), one.y.floor_div(5) == other.y.floor_div(5)

  claim layout.is_solid(house, course, one.x, one.y)
    == layout.is_solid(house, course, other.x, other.y)

  prove every wall in house.walls {
    house.wall_area(wall).has(one.x, one.y) == house.wall_area(wall).has(other.x, other.y)
  }

  prove every column in house.columns {
    house.square(column).has(one.x, one.y) == house.square(column).has(other.x, other.y)
  }

  prove every opening in house.openings {
    house.opening_area(opening).has(one.x, one.y)
      == house.opening_area(opening).has(other.x, other.y)
  }
}

// `openings` has an index into the house's list for each opening that it spans.
pub data Lintel { wall: Wall, course: Level, span: Span, openings: List<Size> }

// Returns the lintels of a checked house, by wall, course and start. A ring beam's course has none.
pub fn lintels_of(house: House) -> List<Lintel> {
  bearing = house.bearing else return []
  house.walls.flat_map(wall => lintels_in(house, wall, bearing))
}

fn lintels_in(house: House, wall: Wall, bearing: Bearing) -> List<Lintel> {
  var by_head = Map<Level, List<Size>>()
  for index, opening in house.openings {
    if house.wall_holds(wall, opening) { by_head.get_or_insert(opening.head, []).push(index) }
  }

  junctions = house.bonded_junction_spans(wall)
  var lintels = List<Lintel>()
  for course, indexes in by_head {
    if course == house.courses or house.is_ring_beam(course) { continue }
    spans = indexes.map(index => span_over(house, house.openings[index], junctions, bearing))
    for span in geometry.merged(spans) {
      openings = indexes.filter(index => span.contains(house.openings[index].span()))
      lintels.push(Lintel { wall, course, span, openings })
    }
  }

  lintels.sorted_by(lintel => lintel.course)
}

// A lintel takes the whole of each junction that it touches or enters. Junctions never touch each
// other, so that doesn't bring it to another.
fn span_over(house: House, opening: Opening, junctions: [Span], bearing: Bearing) -> Span {
  [before, after] = opening.sides()
  var span = Span {
    start: opening.span().start - reach(house, opening.head, opening, before, bearing),
    end: opening.span().end + reach(house, opening.head, opening, after, bearing),
  }

  for junction in junctions {
    if span.touches(junction) { span = span.joined(junction) }
  }

  span
}

pub type Shortfall = no_lintel | short_bearing(side: Side, length: Int)

// `opening` is an index into the house's list.
pub data Warning { opening: Size, shortfall: Shortfall }

// These are the same whether it's a lintel or a ring beam that's over an opening.
pub fn warnings(house: House) -> List<Warning> {
  claim if house.bearing is none { result.is_empty() }
  claim every warning in result { warning.opening < house.openings.size }
  claim every index, opening in house.openings {
    if house.bearing is some(bearing) {
      is_listed(result, index) == not shortfalls(house, opening, bearing).is_empty()
    }
  }

  bearing = house.bearing else return []
  var found = List<Warning>()
  for index, opening in house.openings {
    for shortfall in shortfalls(house, opening, bearing) {
      found.push(Warning { opening: index, shortfall })
    }
  }

  found
}

fn shortfalls(house: House, opening: Opening, bearing: Bearing) -> List<Shortfall> {
  if opening.head >= house.courses { return [:no_lintel] }

  var found = List<Shortfall>()
  for side in opening.sides() {
    if short_bearing(house, opening, side, bearing) is some(length) {
      found.push(:short_bearing(side, length))
    }
  }

  found
}

// Returns the bearing on one side, or none if it's full or ends at a column.
fn short_bearing(house: House, opening: Opening, side: Side, bearing: Bearing) -> Distance? {
  poured = reach(house, opening.head, opening, side, bearing)
  supported = reach(house, opening.head - 1, opening, side, bearing)
  length = min(poured, supported)
  end = opening.beside(side, length)
  if length == bearing or house.columns.any(column => house.square(column).has(end.x, end.y)) {
    none
  } else {
    length
  }
}

spec fn is_listed(found: [Warning], index: Int) -> Bool {
  any warning in found { warning.opening == index }
}

// Concrete as thick as the wall goes on past this side for the whole bearing, or up to a column.
// All of it rests on wall that's there to stay, and so not on a future doorway's blocks.
spec fn is_borne(laid: Layout, opening: Opening, side: Side, bearing: Bearing) -> Bool {
  poured = laid.concrete.get(opening.head) else return false
  every distance in 0..bearing {
    under = opening.beside(side, distance)
    (layout.is_solid(laid.house, opening.head - 1, under.x, under.y) and any area in poured {
      area.contains(layout.slice(laid.house, opening, side, distance))
    })
      or any nearer in 0..=distance {
        point = opening.beside(side, nearer)
        any column in laid.house.columns { laid.house.square(column).has(point.x, point.y) }
      }
  }
}

spec fn is_sound(laid: Layout, opening: Opening, bearing: Bearing) -> Bool {
  poured = laid.concrete.get(opening.head) else return false
  layout.is_all_poured(poured, laid.house.opening_area(opening))
    and every side in opening.sides() { is_borne(laid, opening, side, bearing) }
}

// No opening is left weak in silence, and no sound one is listed.
pub proof fn is_sound_or_listed(laid: Layout, index: Size, bearing: Bearing) {
  require laid.house.bearing == bearing, index < laid.house.openings.size
  require warnings(laid.house) returns _

  claim is_sound(laid, laid.house.openings[index], bearing)
    != is_listed(warnings(laid.house), index)

  spec opening = laid.house.openings[index]
  if opening.head < laid.house.courses {
    is_borne_or_short(laid, opening, opening.sides()[0], bearing)
    is_borne_or_short(laid, opening, opening.sides()[1], bearing)
  }
}

proof fn is_borne_or_short(laid: Layout, opening: Opening, side: Side, bearing: Bearing) {
  require laid.house.bearing == bearing, laid.house.openings.has(opening)
  require opening.head < laid.house.courses, side.axis == opening.axis

  claim is_borne(laid, opening, side, bearing)
    == (short_bearing(laid.house, opening, side, bearing) is none)
}
