import ../examples { crowded, down, north, packed, room, spot }
import ../house { House, Opening }
import ../layout { Layout }
import ../mason { lay_out }
import ../paper { rows_under }
import ../sheets { page }
import ../ties
import ../typing { app_after, screen_after }

fn untied_rows(laid: Layout) -> List<List<Text>> {
  rows_under(paper.printed(laid)[1], "Muro interrumpido Interrupted wall")
}

fn untied_lines(sheet: paper.Sheet) -> List<Text> {
  sheet.lines.filter(line => line.starts_with("Sin amarre"))
}

test "a door against a corner is listed for the engineer, and named in its courses" {
  laid = lay_out(House { ..room(400, 300), openings: [north(:door, 20, 100)] })
  sheet = paper.printed(laid)[1]
  expect sheet.tables[1].map(row => row.join(" | ")) == [
    "Muro interrumpido Interrupted wall | Llega al muro Meets wall | Lo interrumpe Interrupted by | Primera hilada First course | Última hilada Last course | Lado del encuentro Side of the junction",
    "A | D | D1 | 1 | 11 | este east",
  ]
  expect sheet.lines.any(
    line => line.contains("con el ingeniero") and line.contains("with the engineer")
  )

  courses = paper.course_sheets(laid)
  expect untied_lines(courses[10]) == [
    "Sin amarre: muro A con muro D, por D1 al este. Not tied: wall A at wall D, by D1 to the east.",
  ]
  expect untied_lines(courses[11]).is_empty()
}

test "a window, a future doorway and a column are each listed with their own courses" {
  (house, expected) = each(
    (House { ..room(400, 300), openings: [north(:window, 20, 120)] }, "A D W1 6 11 este east"),
    (
      House { ..room(400, 300), openings: [north(:future_doorway, 20, 100)] },
      "A D F1 1 11 este east",
    ),
    (House { ..room(400, 300), columns: [spot(20, 0)] }, "A D castillo column 1 12 este east"),
  )
  expect untied_rows(lay_out(house)).map(row => row.join(" ")) == [expected]
}

test "both sides of a T are listed" {
  house = House {
    walls: room(400, 300).walls + [down(200, 0, 300)],
    openings: [north(:door, 100, 100), north(:window, 220, 120)],
  }

  expect untied_rows(lay_out(house)).map(row => row.join(" "))
    == ["A E D1 1 11 oeste west", "A E W2 6 11 este east"]
}

test "lintels leave the untied places as they are" {
  expect not screen_after(room(400, 300), "40→dL40←40↓v").contains("tied")

  app = app_after(room(400, 300), "20→d{each("L", "L30L")}")
  expect untied_rows(app.laid_walls()) == [["A", "D", "D1", "1", "11", "este east"]]
}

test "the sheets list every untied place, name it in just its courses, and say nothing if there's none" (
  seed: u32,
) {
  laid = crowded(seed)
  (house, places, rows) = (laid.house, ties.untied_places(laid.house), untied_rows(laid))
  expect rows.size == places.size
  printed = page(laid, "casa")
  expect ["amarre:", "sin amarre", "Untied", "Not tied"].all(
    text => printed.text().contains(text) != places.is_empty()
  )

  var lines = List.filled(house.courses, List<Text>())
  for at, place in places {
    (name, other_name) = place.wall_names(house)
    (obstacle, spanish, english): (Text, Text, Text) = match place.obstacle {
      :opening(index) =>
        (house.opening_name(index), house.opening_name(index), house.opening_name(index))
      :column(_) => ("castillo column", "un castillo", "a column")
    }

    (lado, side) =
      [("oeste", "west"), ("este", "east"), ("norte", "north"), ("sur", "south")][Int(place.side)]
    expect rows[at]
      == [name, other_name, obstacle, "{place.bottom + 1}", "{place.top}", "{lado} {side}"]
    for course in place.bottom..place.top {
      lines[course].push(
        "Sin amarre: muro {name} con muro {other_name}, por {spanish} al {lado}. Not tied: wall {name} at wall {other_name}, by {english} to the {side}."
      )
    }
  }

  expect paper.course_sheets(laid).map(sheet => untied_lines(sheet)) == lines
}

test "the sheets list every lintel warning for the engineer, and say nothing if there's none" (
  seed: u32,
) {
  house = packed(seed)
  sheet = paper.printed(lay_out(house))[1]
  expected = lintels.warnings(house).map(warning => {
    name = house.opening_name(warning.opening)
    match warning.shortfall {
      :no_lintel => "{name}|sin cerramiento no lintel||"
      :short_bearing(side, length) => {
        direction = ["oeste west", "este east", "norte north", "sur south"][Int(side)]
        "{name}|apoyo corto short bearing|{direction}|{meters(length)}"
      }
    }
  })

  expect rows_under(sheet, "Vano por revisar Opening to check").map(row => row.join("|"))
    == expected
  expect sheet.lines.any(line => line.contains("Check these openings with the engineer"))
    != expected.is_empty()
}
