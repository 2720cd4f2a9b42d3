import ../examples { Example, north, random_house, room, spot }
import ../geometry { Point, Span }
import ../house { GridLine, House, Opening, Spot }
import ../layout { Block }
import ../mason { lay_out }
import ../paper { centimeters, counted, words_of }

test "a wall's pieces are listed in the order they're laid" {
  house = House {
    ..room(400, 300),
    columns: [spot(400, 0)],
    openings: [north(:door, 80, 80), north(:future_doorway, 240, 80)],
  }

  rows = [0, 1].map(index => words_of(wall_row(lay_out(house), house.walls[0], index)))
  expect rows.has(
    "A desde el oeste from the west 2 de 40, D1 (0.80 m), 2 de 40, 2 de 40 F, 2 de 40, castillo column"
  )
}

test "each wall's list gives its concrete in its place, with its length" {
  window = Opening { ..north(:window, 40, 120), axis: :north_south }
  house = House {
    ..room(400, 300),
    openings: [north(:door, 40, 100), window],
    ring_beams: [4],
    bearing: 20,
  }

  sheets = paper.course_sheets(lay_out(house))
  expect sheets[11].tables[0][0][2] == "cerramiento lintel (1.60 m), 6 de 40, otro muro other wall"
  expect sheets[11].tables[0][3][2] == "cerramiento lintel (1.80 m), 3 de 40, otro muro other wall"
  expect sheets[4].tables[0].map(row => row[2]) == [
    "cadena ring beam (0.40 m), D1 (1.00 m), cadena ring beam (2.80 m)",
    "cadena ring beam (3.20 m)",
    "cadena ring beam (4.20 m)",
    "cadena ring beam (3.20 m)",
  ]
}

test "the steps listed for a wall add up to its length" (seed: u32) {
  laid = lay_out(random_house(seed, 5, 60)) catch _ { return }
  for wall in laid.house.walls {
    for index in 0..laid.courses.size {
      total = steps(laid, wall, index).sum(step => match step {
        :block(length, _) | :concrete(length, _) => length
        :other_wall | :column => Int(laid.house.thickness)
        :opening(_, width) => width
      })

      expect total == wall.to - wall.from + laid.house.thickness
    }
  }
}

// Returns the items of a list such as "2 de 40, *30*", with each repeat written out.
fn items_of(list: Str) -> List<Text> {
  list.split_text(", ").list().flat_map(item => {
    (count, repeated) = item.cut_text(" de ")
    if repeated is some(text) {
      List.filled(count.to_int() else panic("that isn't a count"), Text(text))
    } else {
      [Text(item)]
    }
  })
}

// Follows a wall's list from its west or north end, as a mason would, and returns the blocks that
// it has them lay. Whatever else it names has to be at the place that they've reached.
fn follow(laid: Layout, wall: Wall, index: Size, list: Str) -> List<Block> {
  house = laid.house
  var blocks = List<Block>(), at = Int(wall.from)
  for item in items_of(list) {
    if item == "castillo column" {
      expect house.columns.has(Spot.on(wall.axis, GridLine(at), wall.line))
      at += house.thickness
    } else if item == "otro muro other wall" {
      expect house.bonded_junctions().has(Spot.on(wall.axis, GridLine(at), wall.line))
      at += house.thickness
    } else if item.starts_with("cadena") or item.starts_with("cerramiento") {
      title = if house.ring_beams.has(index) { "cadena ring beam" } else { "cerramiento lintel" }
      end = at + centimeters(item.trim_prefix("{title} (").trim_suffix(" m)"))

      // It's all of one stretch of concrete.
      for place in at - 5..=end by 5 {
        point = Point.on(wall.axis, place, wall.line)
        expect laid.concrete[index].any(area => area.has(point.x, point.y)) == (at <= place < end)
      }

      at = end
    } else if item.contains("(") {
      number = house.openings.find_where(
        opening => house.wall_holds(wall, opening) and opening.start == at
      ) else panic("no opening starts here")
      width = house.openings[number].width
      expect item == "{house.opening_name(number)} ({meters(width)} m)"
      at += width
    } else {
      length = item.trim_chars(ascii_set("* F")).to_int() else panic("that isn't a length")
      area = house.strip(wall.axis, wall.line, Span { start: at, end: at + length })
      expect item.contains("F") == house.is_infill(area, index)
      expect item.starts_with("*") == (length != 20 and length != 40)
      blocks.push(Block { axis: wall.axis, area })
      at += length
    }
  }

  expect at == wall.to + house.thickness
  blocks
}

test "following the lists on a course's page lays that course, each block once" (example: Example) {
  laid = example.laid()
  for index, sheet in paper.course_sheets(laid) {
    [rows] = sheet.tables else panic("a course has one table")
    expect rows.size == laid.house.walls.size

    var built = List<Block>()
    for number, wall in laid.house.walls {
      [name, start, list] = rows[number] else panic("a wall has three cells")
      expect name == laid.house.wall_name(wall)
      expect start == match wall.axis {
        :east_west => "desde el oeste from the west"
        :north_south => "desde el norte from the north"
      }

      built.append(follow(laid, wall, index, list))
    }

    expect built.size == laid.courses[index].size and Set.of(built) == Set.of(laid.courses[index])
  }
}

test "a course's page gives its own number, height and counts" (example: Example) {
  laid = example.laid()
  for index, sheet in paper.course_sheets(laid) {
    [wholes, halves, cuts] = counted(laid.courses[index])
    (title, class): (Str, List<Text>) = if laid.concrete[index].is_empty() {
      ("", [])
    } else if laid.house.ring_beams.has(index) {
      ("cadena ring beam", ["concrete"])
    } else {
      ("cerramiento lintel", ["concrete"])
    }

    expect sheet.lines.filter(line => not line.starts_with("Sin amarre")) == [
      "Hilada {index + 1} de {laid.house.courses} Course {index + 1}",
      "casa · {meters(20 * index)} – {meters(20 * index + 20)} m",
      "{wholes} enteros whole{halves} medios half{cuts} cortes cutcastillo column{title}",
    ]

    // The key beside each count is drawn as those blocks are.
    keys = sheet.drawings.filter(drawing => drawing.class == "key")
    expect keys.map(key => key.shapes[0].class) == ["whole", "half", "cut", "column"] + class
  }
}
