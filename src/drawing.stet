// The changes that a technician can make to a house. Each returns a new house, which may have a
// Flaw, so the caller has to check it before keeping it.
import ./geometry { Axis }
import ./house { GridLine, House, Level, Opening, OpeningKind, Spot, Wall, Width }

// Returns none unless the spots differ, and one is straight across or down from the other.
pub fn wall_between(a: Spot, b: Spot) -> Wall? {
  if a.y == b.y and a.x != b.x {
    Wall { axis: :east_west, line: a.y, from: min(a.x, b.x), to: max(a.x, b.x) }
  } else if a.x == b.x and a.y != b.y {
    Wall { axis: :north_south, line: a.x, from: min(a.y, b.y), to: max(a.y, b.y) }
  } else {
    none
  }
}

fn is_in_line(a: Wall, b: Wall) -> Bool { a.axis == b.axis and a.line == b.line }

// A wall that continues others becomes one with them, so that it's bonded all along.
pub fn with_wall(house: House, added: Wall) -> House {
  var walls = List<Wall>(), merged = added, position: Int? = none
  for wall in house.walls {
    if is_in_line(wall, added) and house.wall_area(wall).touches(house.wall_area(added)) {
      merged = Wall { ..merged, from: min(merged.from, wall.from), to: max(merged.to, wall.to) }
      position = position else walls.size
    } else {
      walls.push(wall)
    }
  }

  // Walls are named by their order, so a longer wall keeps its place.
  walls.insert(position else walls.size, merged)
  House { ..house, walls }
}

// Erases a stretch of wall, with the columns and openings that no longer have a wall to be in.
pub fn without_wall(house: House, erased: Wall) -> House {
  var walls = List<Wall>()
  for wall in house.walls {
    if not is_in_line(wall, erased) or wall.to <= erased.from or erased.to <= wall.from {
      walls.push(wall)
      continue
    }

    if wall.from < erased.from { walls.push(Wall { ..wall, to: erased.from }) }
    if erased.to < wall.to { walls.push(Wall { ..wall, from: erased.to }) }
  }

  House {
    ..house,
    walls,
    columns: house.columns.filter(column => walls.any(wall => wall.passes(column))),
    openings: house.openings.filter(opening => walls.any(wall => house.wall_holds(wall, opening))),
  }
}

// Where two walls meet, returns the one along `preferred`.
pub fn wall_at(house: House, spot: Spot, preferred: Axis) -> Wall? {
  house.walls.filter(wall => wall.passes(spot)).min_by(wall => wall.axis != preferred)
}

pub fn column_at(house: House, spot: Spot) -> Size? {
  house.columns.find_where(column => house.square(column).has(spot.x, spot.y))
}

pub fn opening_at(house: House, spot: Spot) -> Size? {
  house.openings.find_where(opening => house.opening_area(opening).has(spot.x, spot.y))
}

table usual_width(kind: OpeningKind) -> Width {
  :door or :future_doorway => 100
  :window                  => 120
}

const usual_head = 11        // 2.20 m
const usual_window_sill = 5  // 1.00 m

// The opening begins at `spot`, and runs east or south along the wall.
pub fn new_opening(
  house: House,
  kind: OpeningKind,
  wall: Wall,
  spot: Spot,
  width: Width?,
) -> Opening {
  head = min(usual_head, house.courses)
  Opening {
    kind,
    axis: wall.axis,
    line: wall.line,
    start: if wall.axis is :east_west { spot.x } else { spot.y },
    width: width else usual_width(kind),
    sill: if kind is :window { min(usual_window_sill, head - 1) } else { 0 },
    head,
  }
}

// `slide` and `widen` are in centimeters, and `sill` and `head` are in courses.
pub data Adjustment { slide: i32 = 0, widen: i32 = 0, sill: i32 = 0, head: i32 = 0 }

// Returns none if the opening would vanish, or leave the grid or the plot.
pub fn adjusted(opening: Opening, by: Adjustment) -> Opening? {
  sill = try Level.of(opening.sill + by.sill)
  head = try Level.of(opening.head + by.head)
  if sill >= head { return none }

  start = try GridLine.of(opening.start + by.slide)
  Opening { ..opening, start, width: try Width.of(opening.width + by.widen), sill, head }
}

pub fn with_opening(house: House, index: Size, opening: Opening) -> House {
  var changed = house
  changed.openings[index] = opening
  changed
}
