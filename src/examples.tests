// Short ways to write houses in tests.
import random
import ./house {
  CourseCount, GridLine, House, Level, Opening, OpeningKind, Spot, Thickness, Wall, Width,
}

pub fn across(y: GridLine, from: GridLine, to: GridLine) -> Wall {
  Wall { axis: :east_west, line: y, from, to }
}

pub fn down(x: GridLine, from: GridLine, to: GridLine) -> Wall {
  Wall { axis: :north_south, line: x, from, to }
}

pub fn spot(x: GridLine, y: GridLine) -> Spot { Spot { x, y } }

// The sizes are from axis to axis.
pub fn room(width: GridLine, depth: GridLine) -> House {
  House {
    walls: [across(0, 0, width), down(width, 0, depth), across(depth, 0, width), down(0, 0, depth)],
  }
}

// An opening in the east-west wall that passes through the starting point.
pub fn north(kind: OpeningKind, start: GridLine, width: Width) -> Opening {
  Opening {
    kind,
    axis: :east_west,
    line: 0,
    start,
    width,
    sill: if kind is :window { 5 } else { 0 },
    head: 11,
  }
}

// Draws a house by trying random walls, columns and openings, and keeping those that are allowed.
// Positions are multiples of `step`, and below `step * reach`.
pub fn random_house(seed: u32, step: Int, reach: Int) -> House {
  var rng = random.new(seed)
  var house = House {
    thickness: Thickness(15 + 5 * rng.below(2)),
    courses: CourseCount(rng.between(1, 6)),
  }

  for attempt in 0..40 {
    var next = house
    (first, second) = (GridLine(step * rng.below(reach)), GridLine(step * rng.below(reach)))
    host = rng.choice(house.walls) else across(0, 0, GridLine(step))
    if attempt < 25 {
      // Many walls start or end on another, so that there are corners and Ts.
      end = rng.choice(house.walls.filter(wall => wall.axis == host.axis))?.line else second
      far = if end == host.line { second } else { end }
      if far == host.line { continue }
      line = if rng.chance(0.5) { first } else if rng.chance(0.5) { host.from } else { host.to }
      next.walls.push(Wall {
        axis: host.axis.other(),
        line,
        from: min(host.line, far),
        to: max(host.line, far),
      })
    } else if attempt % 4 == 0 {
      next.columns.push(
        Spot.on(host.axis, if rng.chance(0.5) { first } else { host.from }, host.line)
      )
    } else {
      sill = Level(rng.below(house.courses))
      next.openings.push(Opening {
        kind: OpeningKind.all[rng.below(3)],
        axis: host.axis,
        line: host.line,
        start: first,
        width: Width(step * rng.between(1, 9)),
        sill,
        head: Level(rng.between(sill + 1, house.courses)),
      })
    }

    next.check() catch _ { continue }
    house = next
  }

  house
}
