import ./examples { Example, north, room, spot }
import ./house { House, Opening }
import ./mason { lay_out }
import ./model

fn liters_in(house: House) -> [Int; 4] {
  found = Volumes.of(lay_out(house))
  [found.lintels, found.ring_beams, found.columns, found.total()]
}

test "a ring beam is rounded up, and a column counts for its whole height" {
  house = House { ..room(400, 300), ring_beams: [11] }
  expect liters_in(house) == [0, 560, 0, 560]
  expect liters_in(House { ..house, thickness: 15, columns: [spot(0, 0)] }) == [0, 416, 54, 470]
}

test "a corner that two lintels share is counted once" {
  window = Opening { ..north(:window, 40, 120), axis: :north_south }
  expect liters_in(House {
    ..room(400, 300),
    openings: [north(:door, 40, 100), window],
    bearing: 20,
  }) == [128, 0, 0, 128]
}

test "the volumes are the model's" (example: Example) {
  house = example.laid().house
  var cubic_cm = [0, 0, 0]
  for course in 0..house.courses {
    kind = if house.ring_beams.has(course) { 1 } else { 0 }
    cubic_cm[kind] += model.poured_squares(house, course).size * 5 * 5 * 20
    cubic_cm[2] += house.columns.size * house.thickness * house.thickness * 20
  }

  rounded = cubic_cm.map(volume => (volume + 999) / 1000)
  expect liters_in(house) == [rounded[0], rounded[1], rounded[2], rounded.sum()]
}
