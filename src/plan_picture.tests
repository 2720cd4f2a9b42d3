import ./examples { across, north, random_house, room, spot, three_rooms }
import ./mason

fn picture(house: House, course: Int, cursor: Spot, zoom: Zoom = :fit) -> List<Text> {
  var frame = Frame.new((40, 12))
  laid = mason.lay_out(house)
  draw(edit frame, Scene {
    house,
    course,
    blocks: laid.courses[course],
    concrete: laid.concrete[course],
    cursor,
    zoom,
  })

  frame.text().lines().map(line => Text(line.trim_end())).filter(line => not line.is_empty())
}

const hut = House { ..room(280, 120), columns: [spot(280, 120)], openings: [north(:door, 70, 100)] }

test "a course shows whole, half and cut blocks, a door and a column" {
  expect picture(hut, 0, spot(100, 60)) == [
    "                  A",
    "    [__]///··········///[__][__]┌┐",
    "    ┌┐         D1               └┘",
    "    └┘                          ┌┐",
    "  D ┌┐        ++              B └┘",
    "    └┘                          ┌┐",
    "    ┌┐            C             └┘",
    "    └┘[__][__][__][__][__][__][]██",
  ]
}

test "blocks pass over a door" { expect not picture(hut, 11, spot(100, 60))[1].contains("·") }

test "a lintel has a sign of its own" {
  expect picture(House { ..hut, bearing: 30 }, 11, spot(100, 60))[1]
    .char_list()[8..24]
    .all(char => char == '#')
  expect picture(House { ..hut, bearing: 30 }, 11, spot(100, 60)).join("").count("#") == 16
}

test "a ring beam goes all around, apart from a door and a column" {
  expect picture(House { ..hut, ring_beams: [0] }, 0, spot(100, 60)) == [
    "                  A",
    "    #######··········#############",
    "    ##         D1               ##",
    "    ##                          ##",
    "  D ##        ++              B ##",
    "    ##                          ##",
    "    ##            C             ##",
    "    ############################██",
  ]
}

test "a larger house is drawn smaller, so that all of it shows" {
  lines = picture(room(600, 300), 0, spot(100, 60))
  expect lines[1] == "    [_[_[_[_[_[_[_[_[_[_[_[_[_[_[_□" and lines.size == 9
}

test "15 cm blocks leave no holes in the picture" {
  lines = picture(House { ..room(280, 120), thickness: 15 }, each(0, 1), spot(100, 60))
  expect not lines[1].trim().contains(" ") and not lines[7].trim().contains(" ")
}

test "15 cm blocks keep their shape when they're drawn small, even off the module" {
  house = House { thickness: 15, walls: [across(0, 15, 560)] }
  expect [0, 1].any(
    course => picture(house, course, spot(15, 40))[1].trim().starts_with("[_".repeat(13))
  )
}

test "the cursor is in view, wherever it is" (cursor: Spot, zoom: Zoom) {
  expect picture(House { ..hut, courses: 11 }, 0, cursor, zoom).any(line => line.contains("+"))
}

fn expect_walls_named(house: House) {
  var frame = Frame.new((100, 50))
  blocks = mason.lay_out(house).courses[0]
  draw(edit frame, Scene { house, course: 0, blocks, cursor: spot(0, 0) })
  for wall in house.walls { expect frame.text().words().has(house.wall_name(wall)) }
}

test "a wall's name isn't hidden by a wall that meets it" { expect_walls_named(three_rooms) }

test "every wall's name shows, if the walls are far enough apart" (seed: u32) {
  expect_walls_named(random_house(seed, 100, 9))
}
