import ./examples { across, down, north, room, spot }

test "a wall is straight, and can be drawn in either direction" {
  expect wall_between(spot(300, 20), spot(0, 20)) == across(20, 0, 300)
  expect wall_between(spot(20, -40), spot(20, 0)) == down(20, -40, 0)
  expect wall_between(spot(0, 0), each(spot(0, 0), spot(20, 20))) is none
}

test "walls in a line become one if they touch" {
  house = House { walls: [across(0, 0, 100), down(0, 0, 100), across(0, 200, 300)] }
  expect with_wall(house, across(0, 120, 180)).walls == [across(0, 0, 300), down(0, 0, 100)]
  expect with_wall(house, across(0, 125, 175)).walls.size == 4
  expect with_wall(house, across(0, 20, 60)) == house
}

test "erasing part of a wall takes only what stood in that part" {
  house = House {
    ..room(400, 300),
    columns: [spot(0, 0), spot(140, 0)],
    openings: [north(:door, 20, 80), north(:window, 240, 100)],
  }

  erased = without_wall(house, across(0, 0, 200))
  expect erased.walls[0] == across(0, 200, 400) and erased.walls.size == 4
  expect erased.columns == [spot(0, 0)] and erased.openings == [north(:window, 240, 100)]
  expect without_wall(house, across(0, 160, 200)).walls[..2]
    == [across(0, 0, 160), across(0, 200, 400)]
}

test "a corner gives the wall that's asked for" {
  expect wall_at(room(400, 300), spot(0, 0), :north_south) == down(0, 0, 300)
  expect wall_at(room(400, 300), spot(20, 0), :north_south) == across(0, 0, 400)
  expect wall_at(room(400, 300), spot(20, 20), :north_south) is none
}

test "a new opening fits under low walls" {
  window = new_opening(House { courses: 3 }, :window, across(0, 0, 400), spot(40, 0), none)
  expect window == Opening { ..north(:window, 40, 120), sill: 2, head: 3 }
}

test "an opening can't be adjusted away" {
  door = north(:door, 20, 80)
  expect adjusted(door, Adjustment { slide: -5, widen: 10 }) == north(:door, 15, 90)
  expect adjusted(
    door,
    each(Adjustment { widen: -80 }, Adjustment { head: -11 }, Adjustment { slide: 3 }),
  ) is none
}
