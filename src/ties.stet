// Finds where a wall can't be tied to one that it meets, because something is in the way.
import arrays
import ./drawing
import ./geometry { Axis, Point }
import ./house { House, Level, Spot, Wall }

pub table Side | axis: Axis {
  west         | :east_west
  east         | :east_west
  north        | :north_south
  south        | :north_south
}

// Returns a point just outside this side of a junction.
fn Side.beyond(self, house: House, junction: Spot) -> Point {
  match self {
    :west => Point { x: junction.x - 1, y: junction.y }
    :east => Point { x: junction.x + house.thickness, y: junction.y }
    :north => Point { x: junction.x, y: junction.y - 1 }
    :south => Point { x: junction.x, y: junction.y + house.thickness }
  }
}

// Each has an index into the house's list of them.
pub type Obstacle = opening(Size) | column(Size)

// One side of a junction that has no column of its own, which an opening or a column touches. It
// lasts from the level `bottom` up to the level `top`.
pub data UntiedPlace { junction: Spot, side: Side, obstacle: Obstacle, bottom: Level, top: Level }

pub fn UntiedPlace.is_in_course(self, course: Int) -> Bool { @bottom <= course < @top }

// Returns the wall that's interrupted, and the wall that it meets.
pub fn UntiedPlace.walls(self, house: House) -> [Wall; 2] {
  arrays.map(
    [@side.axis, @side.axis.other()],
    axis => drawing.wall_at(house, @junction, axis) else panic("two walls meet at a junction"),
  )
}

pub fn untied_places(house: House) -> List<UntiedPlace> {
  house.bonded_junctions()
    .flat_map(junction => Side.all.flat_map(side => places_on(house, junction, side)))
}

fn places_on(house: House, junction: Spot, side: Side) -> List<UntiedPlace> {
  point = side.beyond(house, junction)
  var places = List<UntiedPlace>()
  for index, opening in house.openings {
    if house.opening_area(opening).has(point.x, point.y) {
      places.push(UntiedPlace {
        junction,
        side,
        obstacle: :opening(index),
        bottom: opening.sill,
        top: opening.head,
      })
    }
  }

  for index, column in house.columns {
    if house.square(column).has(point.x, point.y) {
      places.push(UntiedPlace {
        junction,
        side,
        obstacle: :column(index),
        bottom: 0,
        top: house.courses,
      })
    }
  }

  places
}
