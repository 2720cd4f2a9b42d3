// Short ways to write houses in tests.
import ./house { GridLine, House, Opening, OpeningKind, Spot, Wall, Width }

pub fn across(y: GridLine, from: GridLine, to: GridLine) -> Wall {
  Wall { axis: :east_west, line: y, from, to }
}

pub fn down(x: GridLine, from: GridLine, to: GridLine) -> Wall {
  Wall { axis: :north_south, line: x, from, to }
}

pub fn spot(x: GridLine, y: GridLine) -> Spot { Spot { x, y } }

// The sizes are from axis to axis.
pub fn room(width: GridLine, depth: GridLine) -> House {
  House {
    walls: [across(0, 0, width), down(width, 0, depth), across(depth, 0, width), down(0, 0, depth)],
  }
}

// An opening in the east-west wall that passes through the starting point.
pub fn north(kind: OpeningKind, start: GridLine, width: Width) -> Opening {
  Opening {
    kind,
    axis: :east_west,
    line: 0,
    start,
    width,
    sill: if kind is :window { 5 } else { 0 },
    head: 11,
  }
}
