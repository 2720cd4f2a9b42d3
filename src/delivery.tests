import ./examples { across, north, room, spot }
import ./house { House }
import ./mason { lay_out }

test "a plain room takes its perimeter, so no corner is counted twice" {
  // 14 m around the axes is 35 blocks, in each of 12 courses.
  expect Delivery.of(lay_out(room(400, 300)))
    == Delivery { wholes: Order { used: 420, spare: 21 }, halves: Order { used: 0, spare: 0 } }
}

test "a door's blocks are left out, and a future doorway's are delivered" {
  door = Delivery.of(lay_out(House { ..room(400, 300), openings: [north(:door, 100, 100)] }))
  expect door.wholes == Order { used: 387, spare: 20 }
    and door.halves == Order { used: 11, spare: 1 }

  doorway =
    Delivery.of(lay_out(House { ..room(400, 300), openings: [north(:future_doorway, 100, 100)] }))
  expect doorway.wholes.used == 409 and doorway.halves.used == 22
}

test "a cut piece comes from the smallest block that's long enough" {
  // The column leaves 15 cm of wall on one side, and 30 cm on the other.
  house = House { courses: 1, walls: [across(0, 0, 45)], columns: [spot(15, 0)] }
  expect Tally.of_house(lay_out(house)) == Tally { cut_from_wholes: 1, cut_from_halves: 1 }
}

test "no block is ordered for a ring beam's course" {
  expect Delivery.of(lay_out(House { ..room(400, 300), ring_beams: [11] }))
    == Delivery { wholes: Order { used: 385, spare: 20 }, halves: Order { used: 0, spare: 0 } }
}
