import ./examples { across, down, north, room, spot }

fn flaw_of(house: House) -> Flaw? {
  house.check() catch flaw { return flaw }
  none
}

fn flaw_with_wall(wall: Wall) -> Flaw? { flaw_of(House { walls: room(400, 300).walls + [wall] }) }

fn flaw_in_room(columns: [Spot], openings: [Opening]) -> Flaw? {
  flaw_of(House { ..room(400, 300), columns, openings })
}

test "corners, Ts and crossings are each found once" {
  house = House { walls: room(400, 300).walls + [down(200, 0, 400)], columns: [spot(0, 0)] }
  expect flaw_of(house) is none
  expect house.junctions().size == 6
  expect house.bonded_junctions()
    == [spot(400, 0), spot(200, 0), spot(400, 300), spot(0, 300), spot(200, 300)]
}

test "walls either meet on their center lines or stay apart" {
  expect flaw_with_wall(across(each(0, 5, 20), 100, 200)) == :walls_side_by_side
  expect flaw_with_wall(across(25, 100, 200)) is none
  expect flaw_with_wall(down(200, each(5, 20), 100)) == :walls_miss
  expect flaw_with_wall(down(200, each(-5, 0, 25), 100)) is none
}

test "a column stands on a wall, and not partly in a corner or another column" {
  expect flaw_in_room([spot(0, 0), spot(20, 0), spot(400, 150)], []) is none
  expect flaw_in_room([spot(100, 5)], []) == :column_off_wall
  expect flaw_in_room([spot(15, 0)], []) == :column_off_junction
  expect flaw_in_room([spot(100, 0), spot(115, 0)], []) == :columns_overlap
}

test "an opening may touch a corner, a column or another opening, but not reach into one" {
  door = north(:door, 20, 100)
  expect flaw_in_room([spot(220, 0)], [door, north(:window, 120, 100)]) is none
  expect flaw_in_room([], [north(:door, 15, 100)]) == :opening_on_junction
  expect flaw_in_room([spot(115, 0)], [door]) == :opening_on_column
  expect flaw_in_room([], [door, north(:window, 115, 100)]) == :openings_overlap
  expect flaw_in_room([], [north(:door, 380, 100)]) == :opening_off_wall
  expect flaw_in_room([], [Opening { ..door, head: 12 }]) is none
  expect flaw_in_room([], [Opening { ..door, head: 13 }]) == :opening_too_tall
}

test "a ring beam has to be one of the walls' courses" {
  expect flaw_of(House { ..room(400, 300), ring_beams: [0, 11] }) is none
  expect flaw_of(House { ..room(400, 300), ring_beams: [12, 0] }) == :beam_above_walls
}

test "walls are named by letters" {
  house = House { walls: List.filled_by(28, at => across(GridLine(at * 40), 0, 100)) }
  expect [0, 4, 5, 24, 25, 26].map(at => house.wall_name(house.walls[at]))
    == ["A", "E", "G", "Z", "AA", "AB"]
}

test "however many walls there are, each has its own name, and none has a future doorway's F" {
  house = House { walls: List.filled_by(800, at => across(GridLine(at * 5), 0, 100)) }
  names = house.walls.map(wall => house.wall_name(wall))
  expect Set.of(names).size == names.size
  expect not names.any(name => name.contains("F"))
}
