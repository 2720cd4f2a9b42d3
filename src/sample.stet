// A house to try the program on: a bedroom and a kitchen, with a doorway for a third room.
import ./house { House, Opening, Spot, Wall }

pub const two_rooms = House {
  walls: [
    Wall { axis: :east_west, line: 0, from: 0, to: 640 },
    Wall { axis: :north_south, line: 640, from: 0, to: 320 },
    Wall { axis: :east_west, line: 320, from: 0, to: 640 },
    Wall { axis: :north_south, line: 0, from: 0, to: 320 },
    Wall { axis: :north_south, line: 320, from: 0, to: 320 },
  ],
  columns: [Spot { x: 320, y: 0 }, Spot { x: 320, y: 320 }],
  openings: [
    Opening { kind: :door, axis: :east_west, line: 320, start: 60, width: 100, sill: 0, head: 11 },
    Opening { kind: :door, axis: :north_south, line: 320, start: 60, width: 90, sill: 0, head: 11 },
    Opening { kind: :window, axis: :east_west, line: 0, start: 110, width: 120, sill: 5, head: 11 },
    Opening {
      kind: :window,
      axis: :east_west,
      line: 320,
      start: 435,
      width: 120,
      sill: 5,
      head: 11,
    },
    Opening {
      kind: :future_doorway,
      axis: :north_south,
      line: 640,
      start: 120,
      width: 100,
      sill: 0,
      head: 11,
    },
  ],
}
