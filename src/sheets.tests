import ./examples { Example, north, random_house, room, spot }
import ./house { GridLine, House, Spot }
import ./mason { lay_out }
import ./paper

const hut = House { ..room(400, 300), openings: [north(:door, 100, 90)] }

// Returns the page's words, with a space in place of each tag.
fn words(html: Html) -> Text {
  html.text().split('<').map(part => part.cut('>').1 else part).join(" ").words().list().join(" ")
}

test "the first sheet has the order, the running counts and the cuts" {
  text =
    words(page(lay_out(House { ..room(400, 300), openings: [north(:door, 100, 100)] }), "casa"))
  expect text.contains("Entero, 20 × 20 × 40 cm Whole 387 20 407")
  expect text.contains("Medio, 20 × 20 × 20 cm Half 11 1 12")
  expect text.contains(" 2 32 1 0 64 2 ") and text.contains(" 12 35 0 0 387 11 ")
  expect text.contains("No block has to be cut")
}

test "a cut is listed with the length to saw, which leaves room for its joint" {
  expect words(page(lay_out(hut), "casa"))
    .contains("10 9 cm medio / half 6 30 29 cm entero / whole 5")
}

test "each course has a sheet, and each wall a side view" {
  printed = page(lay_out(hut), "casa")
  expect printed.text().count("<svg class='plan'") == 12
    and printed.text().count("<svg class='side'") == 4
  expect words(printed).contains("Hilada 12 de 12")
  expect words(printed).contains("D1 puerta door A 1.00 0.90 0.00 2.20")
}

test "a wall's pieces are listed in the order they're laid" {
  house = House {
    ..room(400, 300),
    columns: [spot(400, 0)],
    openings: [north(:door, 80, 80), north(:future_doorway, 240, 80)],
  }

  rows = [0, 1].map(index => words(wall_row(lay_out(house), house.walls[0], index)))
  expect rows.has(
    "A desde el oeste from the west 2 de 40, D1 (0.80 m), 2 de 40, 2 de 40 F, 2 de 40, castillo column"
  )
}

test "a house's name can't add markup" {
  expect not page(lay_out(hut), "<script>").text().contains("<script>")
}

test "the steps listed for a wall add up to its length" (seed: u32) {
  laid = lay_out(random_house(seed, 5, 60)) catch _ { return }
  for wall in laid.house.walls {
    for index in 0..laid.courses.size {
      total = steps(laid, wall, index).sum(step => match step {
        :block(length, _) => length
        :other_wall | :column => Int(laid.house.thickness)
        :opening(_, width) => width
      })

      expect total == wall.to - wall.from + laid.house.thickness
    }
  }
}

// The tests below read the whole printed page.

// Returns the items of a list such as "2 de 40, *30*", with each repeat written out.
fn items_of(list: Str) -> List<Text> {
  list.split_text(", ").list().flat_map(item => {
    (count, repeated) = item.cut_text(" de ")
    if repeated is some(text) {
      List.filled(count.to_int() else panic("that isn't a count"), Text(text))
    } else {
      [Text(item)]
    }
  })
}

// Follows a wall's list from its west or north end, as a mason would, and returns the blocks that
// it has them lay. Whatever else it names has to be at the place that they've reached.
fn follow(laid: Layout, wall: Wall, index: Size, list: Str) -> List<Block> {
  house = laid.house
  var blocks = List<Block>(), at = Int(wall.from)
  for item in items_of(list) {
    if item == "castillo column" {
      expect house.columns.has(Spot.on(wall.axis, GridLine(at), wall.line))
      at += house.thickness
    } else if item == "otro muro other wall" {
      expect house.bonded_junctions().has(Spot.on(wall.axis, GridLine(at), wall.line))
      at += house.thickness
    } else if item.contains("(") {
      number = house.openings.find_where(
        opening => house.wall_holds(wall, opening) and opening.start == at
      ) else panic("no opening starts here")
      width = house.openings[number].width
      expect item == "{house.opening_name(number)} ({meters(width)} m)"
      at += width
    } else {
      length = item.trim_chars(ascii_set("* F")).to_int() else panic("that isn't a length")
      area = house.strip(wall.axis, wall.line, Span { start: at, end: at + length })
      expect item.contains("F") == house.is_infill(area, index)
      expect item.starts_with("*") == (length != 20 and length != 40)
      blocks.push(Block { axis: wall.axis, area })
      at += length
    }
  }

  expect at == wall.to + house.thickness
  blocks
}

test "following the lists on a course's page lays that course, each block once" (example: Example) {
  laid = example.laid()
  for index, sheet in paper.course_sheets(laid) {
    [rows] = sheet.tables else panic("a course has one table")
    expect rows.size == laid.house.walls.size

    var built = List<Block>()
    for number, wall in laid.house.walls {
      [name, start, list] = rows[number] else panic("a wall has three cells")
      expect name == laid.house.wall_name(wall)
      expect start == match wall.axis {
        :east_west => "desde el oeste from the west"
        :north_south => "desde el norte from the north"
      }

      built.append(follow(laid, wall, index, list))
    }

    expect built.size == laid.courses[index].size and Set.of(built) == Set.of(laid.courses[index])
  }
}
