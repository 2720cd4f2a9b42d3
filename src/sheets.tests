import ./examples { Example, crowded, down, north, packed, random_house, room, spot, with_cut_door }
import ./geometry { Point, Span }
import ./house { GridLine, House, Opening, Spot }
import ./mason { lay_out }
import ./model
import ./paper { centimeters, counted, rows_under, words_of }
import ./typing { app_after, concrete_after, screen_after }

test "each course has a sheet, and each wall a side view" {
  printed = page(lay_out(with_cut_door), "casa")
  expect printed.text().count("<svg class='plan'") == 12
    and printed.text().count("<svg class='side'") == 4
  expect words_of(printed).contains("Hilada 12 de 12")
  expect words_of(printed).contains("D1 puerta door A 1.00 0.90 0.00 2.20")
}

test "a wall's pieces are listed in the order they're laid" {
  house = House {
    ..room(400, 300),
    columns: [spot(400, 0)],
    openings: [north(:door, 80, 80), north(:future_doorway, 240, 80)],
  }

  rows = [0, 1].map(index => words_of(wall_row(lay_out(house), house.walls[0], index)))
  expect rows.has(
    "A desde el oeste from the west 2 de 40, D1 (0.80 m), 2 de 40, 2 de 40 F, 2 de 40, castillo column"
  )
}

test "each wall's list gives its concrete in its place, with its length" {
  window = Opening { ..north(:window, 40, 120), axis: :north_south }
  house = House {
    ..room(400, 300),
    openings: [north(:door, 40, 100), window],
    ring_beams: [4],
    bearing: 20,
  }

  sheets = paper.course_sheets(lay_out(house))
  expect sheets[11].tables[0][0][2] == "cerramiento lintel (1.60 m), 6 de 40, otro muro other wall"
  expect sheets[11].tables[0][3][2] == "cerramiento lintel (1.80 m), 3 de 40, otro muro other wall"
  expect sheets[4].tables[0].map(row => row[2]) == [
    "cadena ring beam (0.40 m), D1 (1.00 m), cadena ring beam (2.80 m)",
    "cadena ring beam (3.20 m)",
    "cadena ring beam (4.20 m)",
    "cadena ring beam (3.20 m)",
  ]
}

test "a house's name can't add markup" {
  expect not page(lay_out(with_cut_door), "<script>").text().contains("<script>")
}

test "the steps listed for a wall add up to its length" (seed: u32) {
  laid = lay_out(random_house(seed, 5, 60)) catch _ { return }
  for wall in laid.house.walls {
    for index in 0..laid.courses.size {
      total = steps(laid, wall, index).sum(step => match step {
        :block(length, _) | :concrete(length, _) => length
        :other_wall | :column => Int(laid.house.thickness)
        :opening(_, width) => width
      })

      expect total == wall.to - wall.from + laid.house.thickness
    }
  }
}

// Returns the items of a list such as "2 de 40, *30*", with each repeat written out.
fn items_of(list: Str) -> List<Text> {
  list.split_text(", ").list().flat_map(item => {
    (count, repeated) = item.cut_text(" de ")
    if repeated is some(text) {
      List.filled(count.to_int() else panic("that isn't a count"), Text(text))
    } else {
      [Text(item)]
    }
  })
}

// Follows a wall's list from its west or north end, as a mason would, and returns the blocks that
// it has them lay. Whatever else it names has to be at the place that they've reached.
fn follow(laid: Layout, wall: Wall, index: Size, list: Str) -> List<layout.Block> {
  house = laid.house
  var blocks = List<layout.Block>(), at = Int(wall.from)
  for item in items_of(list) {
    if item == "castillo column" {
      expect house.columns.has(Spot.on(wall.axis, GridLine(at), wall.line))
      at += house.thickness
    } else if item == "otro muro other wall" {
      expect house.bonded_junctions().has(Spot.on(wall.axis, GridLine(at), wall.line))
      at += house.thickness
    } else if item.starts_with("cadena") or item.starts_with("cerramiento") {
      title = if house.ring_beams.has(index) { "cadena ring beam" } else { "cerramiento lintel" }
      end = at + centimeters(item.trim_prefix("{title} (").trim_suffix(" m)"))

      // It's all of one stretch of concrete.
      for place in at - 5..=end by 5 {
        point = Point.on(wall.axis, place, wall.line)
        expect laid.concrete[index].any(area => area.has(point.x, point.y)) == (at <= place < end)
      }

      at = end
    } else if item.contains("(") {
      number = house.openings.find_where(
        opening => house.wall_holds(wall, opening) and opening.start == at
      ) else panic("no opening starts here")
      width = house.openings[number].width
      expect item == "{house.opening_name(number)} ({meters(width)} m)"
      at += width
    } else {
      length = item.trim_chars(ascii_set("* F")).to_int() else panic("that isn't a length")
      area = house.strip(wall.axis, wall.line, Span { start: at, end: at + length })
      expect item.contains("F") == house.is_infill(area, index)
      expect item.starts_with("*") == (length != 20 and length != 40)
      blocks.push(layout.Block { axis: wall.axis, area })
      at += length
    }
  }

  expect at == wall.to + house.thickness
  blocks
}

test "following the lists on a course's page lays that course, each block once" (example: Example) {
  laid = example.laid()
  for index, sheet in paper.course_sheets(laid) {
    [rows] = sheet.tables else panic("a course has one table")
    expect rows.size == laid.house.walls.size

    var built = List<layout.Block>()
    for number, wall in laid.house.walls {
      [name, start, list] = rows[number] else panic("a wall has three cells")
      expect name == laid.house.wall_name(wall)
      expect start == match wall.axis {
        :east_west => "desde el oeste from the west"
        :north_south => "desde el norte from the north"
      }

      built.append(follow(laid, wall, index, list))
    }

    expect built.size == laid.courses[index].size and Set.of(built) == Set.of(laid.courses[index])
  }
}

test "a course's page gives its own number, height and counts" (example: Example) {
  laid = example.laid()
  for index, sheet in paper.course_sheets(laid) {
    [wholes, halves, cuts] = counted(laid.courses[index])
    (title, class): (Str, List<Text>) = if laid.concrete[index].is_empty() {
      ("", [])
    } else if laid.house.ring_beams.has(index) {
      ("cadena ring beam", ["concrete"])
    } else {
      ("cerramiento lintel", ["concrete"])
    }

    expect sheet.lines.filter(line => not line.starts_with("Sin amarre")) == [
      "Hilada {index + 1} de {laid.house.courses} Course {index + 1}",
      "casa · {meters(20 * index)} – {meters(20 * index + 20)} m",
      "{wholes} enteros whole{halves} medios half{cuts} cortes cutcastillo column{title}",
    ]

    // The key beside each count is drawn as those blocks are.
    keys = sheet.drawings.filter(drawing => drawing.class == "key")
    expect keys.map(key => key.shapes[0].class) == ["whole", "half", "cut", "column"] + class
  }
}

test "each column of numbers is under its own heading" {
  sheets = paper.printed(Example.busy(20).laid())
  expect (sheets[0].tables + sheets[1].tables).map(table => table[0].join(" | ")) == [
    "Block Block | Se usan Used | Reserva Spare | Pedir Order",
    "Hilada Course | Enteros Whole | Medios Half | Cortes Cut | Enteros usados hasta aquí Wholes used so far | Medios usados hasta aquí Halves used so far",
    "Pieza Piece | Cortar a Cut to | De un block From a | Cantidad Count",
    "Vano Opening | Muro Wall | Desde el extremo oeste o norte From its west or north end | Ancho Width | Desde la altura From height | Hasta la altura To height",
  ]
}

test "an opening is measured from the end of its own wall" {
  expect paper.printed(Example.busy(20).laid())[1].tables[0][1..] == [
    ["D1 puerta door", "A", "0.60", "0.90", "0.00", "1.40"],
    ["W2 ventana window", "B", "0.90", "0.80", "0.60", "1.20"],
    ["F3 puerta futura future doorway", "C", "0.70", "0.90", "0.00", "1.00"],
    ["W4 ventana window", "A", "3.00", "0.60", "0.80", "1.60"],
  ]
}

test "measuring from the table of openings puts each where it was drawn" (example: Example) {
  laid = example.laid()
  house = laid.house
  rows = rows_under(paper.printed(laid)[1], "Vano Opening")
  expect rows.size == house.openings.size
  for number, opening in house.openings {
    [title, name, distance, width, sill, head] = rows[number] else panic("an opening has six cells")
    wall = house.walls.first_where(wall => house.wall_name(wall) == name) else panic("no such wall")
    start = house.wall_area(wall).along(wall.axis).start + centimeters(distance)
    span = Span { start, end: start + centimeters(width) }
    expect house.strip(wall.axis, wall.line, span) == house.opening_area(opening)
    expect centimeters(sill) == 20 * opening.sill and centimeters(head) == 20 * opening.head
    expect title.starts_with("{house.opening_name(number)} ")
  }
}

fn untied_rows(laid: Layout) -> List<List<Text>> {
  rows_under(paper.printed(laid)[1], "Muro interrumpido Interrupted wall")
}

fn untied_lines(sheet: paper.Sheet) -> List<Text> {
  sheet.lines.filter(line => line.starts_with("Sin amarre"))
}

test "a door against a corner is listed for the engineer, and named in its courses" {
  laid = lay_out(House { ..room(400, 300), openings: [north(:door, 20, 100)] })
  sheet = paper.printed(laid)[1]
  expect sheet.tables[1].map(row => row.join(" | ")) == [
    "Muro interrumpido Interrupted wall | Llega al muro Meets wall | Lo interrumpe Interrupted by | Primera hilada First course | Última hilada Last course | Lado del encuentro Side of the junction",
    "A | D | D1 | 1 | 11 | este east",
  ]
  expect sheet.lines.any(
    line => line.contains("con el ingeniero") and line.contains("with the engineer")
  )

  courses = paper.course_sheets(laid)
  expect untied_lines(courses[10]) == [
    "Sin amarre: muro A con muro D, por D1 al este. Not tied: wall A at wall D, by D1 to the east.",
  ]
  expect untied_lines(courses[11]).is_empty()
}

test "a window, a future doorway and a column are each listed with their own courses" {
  (house, expected) = each(
    (House { ..room(400, 300), openings: [north(:window, 20, 120)] }, "A D W1 6 11 este east"),
    (
      House { ..room(400, 300), openings: [north(:future_doorway, 20, 100)] },
      "A D F1 1 11 este east",
    ),
    (House { ..room(400, 300), columns: [spot(20, 0)] }, "A D castillo column 1 12 este east"),
  )
  expect untied_rows(lay_out(house)).map(row => row.join(" ")) == [expected]
}

test "both sides of a T are listed" {
  house = House {
    walls: room(400, 300).walls + [down(200, 0, 300)],
    openings: [north(:door, 100, 100), north(:window, 220, 120)],
  }

  expect untied_rows(lay_out(house)).map(row => row.join(" "))
    == ["A E D1 1 11 oeste west", "A E W2 6 11 este east"]
}

test "lintels leave the untied places as they are" {
  expect not screen_after(room(400, 300), "40→dL40←40↓v").contains("tied")

  app = app_after(room(400, 300), "20→d{each("L", "L30L")}")
  expect untied_rows(app.laid_walls()) == [["A", "D", "D1", "1", "11", "este east"]]
}

test "the sheets list every untied place, name it in just its courses, and say nothing if there's none" (
  seed: u32,
) {
  laid = crowded(seed)
  (house, places, rows) = (laid.house, ties.untied_places(laid.house), untied_rows(laid))
  expect rows.size == places.size
  printed = page(laid, "casa")
  expect ["amarre:", "sin amarre", "Untied", "Not tied"].all(
    text => printed.text().contains(text) != places.is_empty()
  )

  var lines = List.filled(house.courses, List<Text>())
  for at, place in places {
    (name, other_name) = place.wall_names(house)
    (obstacle, spanish, english): (Text, Text, Text) = match place.obstacle {
      :opening(index) =>
        (house.opening_name(index), house.opening_name(index), house.opening_name(index))
      :column(_) => ("castillo column", "un castillo", "a column")
    }

    (lado, side) =
      [("oeste", "west"), ("este", "east"), ("norte", "north"), ("sur", "south")][Int(place.side)]
    expect rows[at]
      == [name, other_name, obstacle, "{place.bottom + 1}", "{place.top}", "{lado} {side}"]
    for course in place.bottom..place.top {
      lines[course].push(
        "Sin amarre: muro {name} con muro {other_name}, por {spanish} al {lado}. Not tied: wall {name} at wall {other_name}, by {english} to the {side}."
      )
    }
  }

  expect paper.course_sheets(laid).map(sheet => untied_lines(sheet)) == lines
}

test "the sheets explain the F if there's a future doorway" (example: Example) {
  laid = example.laid()
  expect paper.printed(laid)[1].lines.any(line => line.contains("Don't tie the blocks marked F"))
    == laid.house.openings.any(opening => opening.kind is :future_doorway)
}

test "each kind of block, a column and an opening are filled differently" {
  printed = page(lay_out(with_cut_door), "casa")
  fills = ["whole", "half", "cut", "column", "crossing", "opening"].map(class => {
    rule = printed.text().cut_text("rect.{class} \{ fill: ").1 else panic("it has no fill")
    Text(rule.split_in(ascii_set("; ")).first() else "")
  })

  expect Set.of(fills).size == fills.size
}

test "concrete is hatched, as nothing else is" {
  printed = page(lay_out(House { ..with_cut_door, bearing: 20 }), "casa")
  expect printed.text().contains("rect.concrete \{ fill: url(#hatching)")
  expect printed.text().count("url(") == 1 and printed.text().count("<pattern id='hatching'") == 1
}

test "measuring from the table of lintels puts each where the model has it" (seed: u32) {
  house = packed(seed)
  var places = Map<(Text, Text), List<Int>>()
  for cells in rows_under(paper.printed(lay_out(house))[1], "Sobre los vanos Over openings") {
    [names, name, course, distance, length] = cells else panic("a lintel has five cells")
    wall = house.walls.first_where(wall => house.wall_name(wall) == name) else panic("no such wall")
    start = house.wall_area(wall).along(wall.axis).start + centimeters(distance)
    end = start + centimeters(length)
    for at in start..end { places.get_or_insert((name, course), []).push(at) }

    var below = List<Text>()
    for number, opening in house.openings {
      if house.wall_holds(wall, opening)
          and "{opening.head + 1}" == course
          and start <= opening.start < end {
        below.push(house.opening_name(number))
      }
    }

    expect names == below.join(", ")
  }

  for wall in house.walls {
    for course in 0..house.courses {
      expect (places.get((house.wall_name(wall), "{course + 1}")) else [])
        == model.lintel_places(house, wall, course)
    }
  }
}

test "the sheets list every lintel warning for the engineer, and say nothing if there's none" (
  seed: u32,
) {
  house = packed(seed)
  sheet = paper.printed(lay_out(house))[1]
  expected = lintels.warnings(house).map(warning => {
    name = house.opening_name(warning.opening)
    match warning.shortfall {
      :no_lintel => "{name}|sin cerramiento no lintel||"
      :short_bearing(side, length) => {
        direction = ["oeste west", "este east", "norte north", "sur south"][Int(side)]
        "{name}|apoyo corto short bearing|{direction}|{meters(length)}"
      }
    }
  })

  expect rows_under(sheet, "Vano por revisar Opening to check").map(row => row.join("|"))
    == expected
  expect sheet.lines.any(line => line.contains("Check these openings with the engineer"))
    != expected.is_empty()
}

test "the concrete's tables have their headings in both languages" {
  house = House {
    ..room(400, 300),
    openings: [north(:door, 20, 100)],
    ring_beams: [4, 0],
    bearing: 30,
  }

  sheet = paper.printed(lay_out(house))[1]
  expect sheet.tables[2..].map(table => table[0].join(" | ")) == [
    "Vano por revisar Opening to check | Aviso Warning | Lado Side | Apoyo, en metros Bearing, in meters",
    "Sobre los vanos Over openings | Muro Wall | Hilada Course | Desde el extremo oeste o norte From its west or north end | Largo Length",
    "Concreto Concrete | Metros cúbicos Cubic meters",
  ]
  expect rows_under(sheet, "Concreto Concrete").map(row => row[0])
    == ["Cerramientos Lintels", "Cadenas Ring beams", "Castillos Columns", "Suma Sum"]
  expect sheet.lines.join(" ").contains("Cadenas Ring beams Hiladas 1, 5. Courses 1, 5.")
}

test "with neither lintels nor ring beams, the sheets leave all concrete to the engineer" (
  example: Example,
) {
  laid = example.laid()
  has_neither = laid.house.bearing is none and laid.house.ring_beams.is_empty()
  printed = page(laid, "casa")
  expect printed.text().contains("Lintels, ring beams, steel and concrete follow") == has_neither
  expect ["m³", "hatching", "Steel, mortar"].all(
    text => printed.text().contains(text) != has_neither
  )
}

// Each row has the keys, the lintels, the liters of lintels, beams and columns, and the warnings.
const concrete_cases = [
  ("11]R", "", [0, 560, 0], ""),
  ("bc11]R", "", [0, 416, 54], ""),
  ("100→dL", "D1 A 12 0.80 1.40", [56, 0, 0], ""),
  ("100→dL.3L", "D1 A 12 0.70 1.60", [64, 0, 0], ""),
  ("100→dL11]R", "", [0, 560, 0], ""),
  ("45→dL", "D1 A 12 0.25 1.40", [56, 0, 0], ""),
  ("40→dL", "D1 A 12 0.00 1.60", [64, 0, 0], ""),
  ("40→dL40←40↓v", "D1 A 12 0.00 1.60; W2 D 12 0.00 1.80", [128, 0, 0], ""),
  ("100→d130→vL", "D1, W2 A 12 0.80 2.90", [116, 0, 0], ""),
  ("100→d130→vL130→c", "D1, W2 A 12 0.80 2.80", [112, 0, 96], ""),
  ("20→dL", "D1 A 12 0.00 1.40", [56, 0, 0], ""),
  ("20→dL30L", "D1 A 12 0.00 1.50", [60, 0, 0], "D1 apoyo corto short bearing oeste west 0.20"),
  ("20→dL30Lh", "", [0, 0, 0], "D1 sin cerramiento no lintel"),
  ("20→dL30Lhu", "D1 A 12 0.00 1.50", [60, 0, 0], "D1 apoyo corto short bearing oeste west 0.20"),
  (
    "100→f110→vtL",
    "W2 A 11 2.00 1.50; F1 A 12 0.80 1.40",
    [116, 0, 0],
    "W2 apoyo corto short bearing oeste west 0.10",
  ),
  ("100→d100←100↓f4]R", "", [0, 480, 0], ""),
]

test "the sheets give the lintels, the volumes and the warnings of what was typed" {
  (typed, listed, liters, warned) = each(concrete_cases)
  [of_lintels, of_beams, of_columns, sum] = [liters[0], liters[1], liters[2], liters.sum()].map(
    volume => "0.{volume.zero_pad(3)}"
  ) else panic("there are four")
  expect concrete_after(typed) == [
    listed,
    "Cerramientos Lintels {of_lintels}; Cadenas Ring beams {of_beams}; Castillos Columns {of_columns}; Suma Sum {sum}",
    warned,
  ]
}

test "turning lintels off gives the sheets that the house had before" {
  [before, after] = ["100→d", "100→dL.3LL"].map(
    typed => page(app_after(room(400, 300), typed).laid_walls(), "casa").into_text()
  ) else panic("there are two")
  expect after == before
}
