// Short ways to write houses in tests.
import random
import ./house {
  Bearing, Course, CourseCount, GridLine, House, Level, Opening, OpeningKind, Spot, Thickness, Wall,
  Width,
}
import ./layout { Layout }
import ./mason

pub fn across(y: GridLine, from: GridLine, to: GridLine) -> Wall {
  Wall { axis: :east_west, line: y, from, to }
}

pub fn down(x: GridLine, from: GridLine, to: GridLine) -> Wall {
  Wall { axis: :north_south, line: x, from, to }
}

pub fn spot(x: GridLine, y: GridLine) -> Spot { Spot { x, y } }

// The sizes are from axis to axis.
pub fn room(width: GridLine, depth: GridLine) -> House {
  House {
    walls: [across(0, 0, width), down(width, 0, depth), across(depth, 0, width), down(0, 0, depth)],
  }
}

// An opening in the east-west wall that passes through the starting point.
pub fn north(kind: OpeningKind, start: GridLine, width: Width) -> Opening {
  Opening {
    kind,
    axis: :east_west,
    line: 0,
    start,
    width,
    sill: if kind is :window { 5 } else { 0 },
    head: 11,
  }
}

pub const with_window = House { ..room(400, 300), openings: [north(:window, 100, 120)] }

// The door is off the module, so the blocks beside it are cut.
pub const with_cut_door = House { ..room(400, 300), openings: [north(:door, 100, 90)] }

// Draws a house by trying random walls, columns and openings, and keeping those that are allowed.
// Positions are multiples of `step`, and below `step * reach`.
pub fn random_house(seed: u32, step: Int, reach: Int) -> House {
  var rng = random.new(seed)
  var house = House {
    thickness: Thickness(15 + 5 * rng.below(2)),
    courses: CourseCount(rng.between(1, 6)),
  }

  for attempt in 0..40 {
    var next = house
    (first, second) = (GridLine(step * rng.below(reach)), GridLine(step * rng.below(reach)))
    host = rng.choice(house.walls) else across(0, 0, GridLine(step))
    if attempt < 25 {
      // Many walls start or end on another, so that there are corners and Ts.
      end = rng.choice(house.walls.filter(wall => wall.axis == host.axis))?.line else second
      far = if end == host.line { second } else { end }
      if far == host.line { continue }
      line = if rng.chance(0.5) { first } else if rng.chance(0.5) { host.from } else { host.to }
      next.walls.push(Wall {
        axis: host.axis.other(),
        line,
        from: min(host.line, far),
        to: max(host.line, far),
      })
    } else if attempt % 4 == 0 {
      next.columns.push(
        Spot.on(host.axis, if rng.chance(0.5) { first } else { host.from }, host.line)
      )
    } else {
      sill = Level(rng.below(house.courses))
      next.openings.push(Opening {
        kind: OpeningKind.all[rng.below(3)],
        axis: host.axis,
        line: host.line,
        start: first,
        width: Width(step * rng.between(1, 9)),
        sill,
        head: Level(rng.between(sill + 1, house.courses)),
      })
    }

    next.check() catch _ { continue }
    house = next
  }

  house
}

// Gives a house ring beams in random courses, and usually lintels too.
pub fn with_concrete(house: House, seed: u32) -> House {
  var rng = random.new(seed), poured = house
  for course in 0..house.courses {
    if rng.chance(0.2) { poured.ring_beams.push(Course(course)) }
  }

  if rng.chance(0.9) { poured.bearing = Bearing(5 * rng.between(2, 12)) }
  poured
}

// Returns a house with concrete, whose walls have corners, Ts, a crossing and a free end. They're
// packed with openings and columns, so that lintels often meet those, and each other.
pub fn packed(seed: u32) -> House {
  var rng = random.new(seed)
  var house = House {
    thickness: Thickness(15 + 5 * rng.below(2)),
    courses: 5,
    walls: room(240, 180).walls + [down(120, 0, 270), across(90, 0, 240)],
  }

  for attempt in 0..rng.between(5, 60) {
    var next = house
    wall = house.walls[rng.below(house.walls.size)]
    start = GridLine(5 * rng.below(wall.to / 5))
    if attempt % 10 == 9 {
      next.columns.push(Spot.on(wall.axis, GridLine(start.round_up(30)), wall.line))
    } else {
      head = Level(rng.between(2, 5))
      next.openings.push(Opening {
        kind: OpeningKind.all[rng.below(3)],
        axis: wall.axis,
        line: wall.line,
        start,
        width: Width(5 * rng.between(1, 10)),
        sill: Level(rng.below(head)),
        head,
      })
    }

    next.check() catch _ { continue }
    house = next
  }

  with_concrete(shifted(house, 65), seed +% 1)
}

// A house with one of everything, in walls that don't begin at 0. Its openings start and stop at
// different courses, and most are off the module, so that there are cuts in its future doorway too.
pub const busy = House {
  courses: 9,
  walls: [
    across(-60, -100, 340),
    down(340, -60, 200),
    across(200, -100, 340),
    down(-100, -60, 200),
    down(140, -60, 260),
  ],
  columns: [spot(340, 200), spot(-100, 40)],
  openings: [
    Opening { kind: :door, axis: :east_west, line: -60, start: -40, width: 90, sill: 0, head: 7 },
    Opening {
      kind: :window,
      axis: :north_south,
      line: 340,
      start: 30,
      width: 80,
      sill: 3,
      head: 6,
    },
    Opening {
      kind: :future_doorway,
      axis: :east_west,
      line: 200,
      start: -30,
      width: 90,
      sill: 0,
      head: 5,
    },
    Opening { kind: :window, axis: :east_west, line: -60, start: 200, width: 60, sill: 4, head: 8 },
  ],
}

// Its fifth wall ends a quarter of the way along its sixth.
pub const three_rooms = House {
  courses: 2,
  walls: room(800, 600).walls + [down(200, 0, 300), across(300, 0, 800)],
}

// Moves a house this far both west and south.
pub fn shifted(house: House, by: GridLine) -> House {
  var moved = house
  for edit wall in moved.walls {
    along = if wall.axis is :east_west { -by } else { by }
    wall = Wall { ..wall, line: wall.line - along, from: wall.from + along, to: wall.to + along }
  }

  for edit column in moved.columns { column = spot(column.x - by, column.y + by) }
  for edit opening in moved.openings {
    along = if opening.axis is :east_west { -by } else { by }
    opening = Opening { ..opening, line: opening.line - along, start: opening.start + along }
  }

  moved
}

// A test's parameter, for a test that should pass on any layout.
pub type Example = busy(Thickness) | random(seed: u32) | poured(seed: u32) | packed(seed: u32)

pub fn Example.laid(self) -> Layout {
  match self {
    :busy(thickness) => mason.lay_out(House { ..busy, thickness })
    :random(seed) => {
      // If a house can't be bonded, another takes its place, so that no run is wasted.
      house = shifted(random_house(seed, 5, 60), 135)
      mason.lay_out(house) catch _ { Example.random(seed +% 1).laid() }
    }
    :poured(seed) => mason.lay_out(with_concrete(Example.random(seed).laid().house, seed +% 1))
    :packed(seed) => mason.lay_out(packed(seed))
  }
}

// Returns a layout that's drawn in steps of about a wall's thickness, so that its openings and
// columns often touch its junctions.
pub fn crowded(seed: u32) -> Layout {
  house = shifted(random_house(seed, 15 + 5 * Int(seed % 2), 8), 65)
  mason.lay_out(house) catch _ { crowded(seed +% 1) }
}
