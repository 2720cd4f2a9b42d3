// Finds where a wall can't be tied to one that it meets, because something is in the way.
import ./drawing
import ./geometry { Axis, Point, Side }
import ./house { House, Level, Spot }
import ./layout { Layout, is_in_wall, is_solid }

// Returns a point just outside this side of a junction.
fn beyond(house: House, junction: Spot, side: Side) -> Point {
  // The claims below go by this point too, so a slip here would fool them.
  claim not house.square(junction).has(result.x, result.y)
  claim match side {
    :west => house.square(junction).has(result.x + 1, result.y)
    :east => house.square(junction).has(result.x - 1, result.y)
    :north => house.square(junction).has(result.x, result.y + 1)
    :south => house.square(junction).has(result.x, result.y - 1)
  }

  match side {
    :west => Point { x: junction.x - 1, y: junction.y }
    :east => Point { x: junction.x + house.thickness, y: junction.y }
    :north => Point { x: junction.x, y: junction.y - 1 }
    :south => Point { x: junction.x, y: junction.y + house.thickness }
  }
}

// Each has an index into the house's list of them.
pub type Obstacle = opening(Size) | column(Size)

// One side of a junction that has no column of its own, which an opening or a column touches. It
// lasts from the level `bottom` up to the level `top`.
pub data UntiedPlace { junction: Spot, side: Side, obstacle: Obstacle, bottom: Level, top: Level }

pub fn UntiedPlace.is_in_course(self, course: Int) -> Bool { @bottom <= course < @top }

// Returns the names of the wall that's interrupted, and of the wall that it meets.
pub fn UntiedPlace.wall_names(self, house: House) -> (Text, Text) {
  (name_of_wall(house, @junction, @side.axis), name_of_wall(house, @junction, @side.axis.other()))
}

fn name_of_wall(house: House, junction: Spot, axis: Axis) -> Text {
  house.wall_name(drawing.wall_at(house, junction, axis) else panic("two walls meet at a junction"))
}

spec fn is_listed(places: [UntiedPlace], junction: Spot, side: Side, course: Int) -> Bool {
  any place in places {
    place.junction == junction and place.side == side and place.is_in_course(course)
  }
}

// The wall goes on past this side, but not as solid wall that blocks could be tied into.
spec fn is_interrupted(house: House, junction: Spot, side: Side, course: Int) -> Bool {
  point = beyond(house, junction, side)
  not is_solid(house, course, point.x, point.y)
}

spec fn has_wall(house: House, junction: Spot, side: Side) -> Bool {
  point = beyond(house, junction, side)
  is_in_wall(house, point.x, point.y)
}

spec fn names_its_obstacle(house: House, place: UntiedPlace) -> Bool {
  point = beyond(house, place.junction, place.side)
  match place.obstacle {
    :opening(index) => house.openings.get(index) is some(opening)
      and house.opening_area(opening).has(point.x, point.y)
      and place.bottom == opening.sill
      and place.top == opening.head
    :column(index) => house.columns.get(index) is some(column)
      and house.square(column).has(point.x, point.y)
      and place.bottom == 0
      and place.top == house.courses
  }
}

pub fn untied_places(house: House) -> List<UntiedPlace> {
  claim every place in result { house.bonded_junctions().has(place.junction) }
  claim every place in result { names_its_obstacle(house, place) }
  claim every junction in house.bonded_junctions() {
    every side: Side {
      every course in 0..house.courses {
        if has_wall(house, junction, side) {
          is_listed(result, junction, side, course) == is_interrupted(house, junction, side, course)
        }
      }
    }
  }

  places = house.bonded_junctions()
    .flat_map(junction => Side.all.flat_map(side => places_on(house, junction, side)))
  prove every place in places { places_on(house, place.junction, place.side).has(place) }
  prove every junction in house.bonded_junctions() {
    every side: Side {
      every place in places_on(house, junction, side) { places.has(place) }
    }
  }

  places
}

fn places_on(house: House, junction: Spot, side: Side) -> List<UntiedPlace> {
  claim every place in result { place.junction == junction and place.side == side }
  claim every place in result { names_its_obstacle(house, place) }
  claim every course in 0..house.courses {
    if has_wall(house, junction, side) {
      is_listed(result, junction, side, course) == is_interrupted(house, junction, side, course)
    }
  }

  point = beyond(house, junction, side)
  var places = List<UntiedPlace>()
  for index, opening in house.openings {
    if house.opening_area(opening).has(point.x, point.y) {
      places.push(UntiedPlace {
        junction,
        side,
        obstacle: :opening(index),
        bottom: opening.sill,
        top: opening.head,
      })
    }
  }

  for index, column in house.columns {
    if house.square(column).has(point.x, point.y) {
      places.push(UntiedPlace {
        junction,
        side,
        obstacle: :column(index),
        bottom: 0,
        top: house.courses,
      })
    }
  }

  places
}

// One block lies both in the junction and just outside this side of it, or else concrete fills the
// junction and stands in for that block.
spec fn is_tied(laid: Layout, junction: Spot, side: Side, course: Int) -> Bool {
  point = beyond(laid.house, junction, side)
  (any area in laid.concrete[course] { area.contains(laid.house.square(junction)) })
    or any block in laid.courses[course] {
      block.area.overlaps(laid.house.square(junction)) and block.area.has(point.x, point.y)
    }
}

// No wall is left untied in silence. Of any two neighboring courses, one ties it or lists it.
pub proof fn is_tied_or_listed(laid: Layout, junction: Spot, side: Side, upper: Int) {
  require laid.house.bonded_junctions().has(junction), has_wall(laid.house, junction, side)
  require 1 <= upper < laid.courses.size, untied_places(laid.house) returns _

  claim is_tied(laid, junction, side, upper - 1)
    or is_tied(laid, junction, side, upper)
    or is_listed(untied_places(laid.house), junction, side, upper - 1)
    or is_listed(untied_places(laid.house), junction, side, upper)

  is_tied_or_interrupted(laid, junction, side, upper)
}

proof fn is_tied_or_interrupted(laid: Layout, junction: Spot, side: Side, upper: Int) {
  require laid.house.bonded_junctions().has(junction), 1 <= upper < laid.courses.size

  claim is_tied(laid, junction, side, upper - 1)
    or is_tied(laid, junction, side, upper)
    or is_interrupted(laid.house, junction, side, upper - 1)
    or is_interrupted(laid.house, junction, side, upper)

  // It's this wall's turn to run through in one of the two courses.
  prove has_turn(laid, junction, side.axis, upper - 1) or has_turn(laid, junction, side.axis, upper)

  // That may be the lower one,
  ties_in_its_turn(laid, junction, side, upper - 1)

  // or the upper one.
  ties_in_its_turn(laid, junction, side, upper)
}

spec fn has_turn(laid: Layout, junction: Spot, axis: Axis, course: Int) -> Bool {
  layout.has_turn(laid.house, course, laid.courses[course], laid.concrete[course], junction, axis)
}

proof fn ties_in_its_turn(laid: Layout, junction: Spot, side: Side, course: Int) {
  require 0 <= course < laid.courses.size

  claim if has_turn(laid, junction, side.axis, course) {
    is_tied(laid, junction, side, course) or is_interrupted(laid.house, junction, side, course)
  } by {
    cases side
  }
}
