import ../examples { north, packed, room }
import ../house { House, Opening }
import ../mason { lay_out }
import ../model
import ../paper { centimeters, rows_under }
import ../typing { concrete_after }

test "measuring from the table of lintels puts each where the model has it" (seed: u32) {
  house = packed(seed)
  var places = Map<(Text, Text), List<Int>>()
  for cells in rows_under(paper.printed(lay_out(house))[1], "Sobre los vanos Over openings") {
    [names, name, course, distance, length] = cells else panic("a lintel has five cells")
    wall = house.walls.first_where(wall => house.wall_name(wall) == name) else panic("no such wall")
    start = house.wall_area(wall).along(wall.axis).start + centimeters(distance)
    end = start + centimeters(length)
    for at in start..end { places.get_or_insert((name, course), []).push(at) }

    var below = List<Text>()
    for number, opening in house.openings {
      if house.wall_holds(wall, opening)
          and "{opening.head + 1}" == course
          and start <= opening.start < end {
        below.push(house.opening_name(number))
      }
    }

    expect names == below.join(", ")
  }

  for wall in house.walls {
    for course in 0..house.courses {
      expect (places.get((house.wall_name(wall), "{course + 1}")) else [])
        == model.lintel_places(house, wall, course)
    }
  }
}

test "the concrete's tables have their headings in both languages" {
  house = House {
    ..room(400, 300),
    openings: [north(:door, 20, 100)],
    ring_beams: [4, 0],
    bearing: 30,
  }

  sheet = paper.printed(lay_out(house))[1]
  expect sheet.tables[2..].map(table => table[0].join(" | ")) == [
    "Vano por revisar Opening to check | Aviso Warning | Lado Side | Apoyo, en metros Bearing, in meters",
    "Sobre los vanos Over openings | Muro Wall | Hilada Course | Desde el extremo oeste o norte From its west or north end | Largo Length",
    "Concreto Concrete | Metros cúbicos Cubic meters",
  ]
  expect rows_under(sheet, "Concreto Concrete").map(row => row[0])
    == ["Cerramientos Lintels", "Cadenas Ring beams", "Castillos Columns", "Suma Sum"]
  expect sheet.lines.join(" ").contains("Cadenas Ring beams Hiladas 1, 5. Courses 1, 5.")
}

// Each row has the keys, the lintels, the liters of lintels, beams and columns, and the warnings.
const concrete_cases = [
  ("11]R", "", [0, 560, 0], ""),
  ("bc11]R", "", [0, 416, 54], ""),
  ("100→dL", "D1 A 12 0.80 1.40", [56, 0, 0], ""),
  ("100→dL.3L", "D1 A 12 0.70 1.60", [64, 0, 0], ""),
  ("100→dL11]R", "", [0, 560, 0], ""),
  ("45→dL", "D1 A 12 0.25 1.40", [56, 0, 0], ""),
  ("40→dL", "D1 A 12 0.00 1.60", [64, 0, 0], ""),
  ("40→dL40←40↓v", "D1 A 12 0.00 1.60; W2 D 12 0.00 1.80", [128, 0, 0], ""),
  ("100→d130→vL", "D1, W2 A 12 0.80 2.90", [116, 0, 0], ""),
  ("100→d130→vL130→c", "D1, W2 A 12 0.80 2.80", [112, 0, 96], ""),
  ("20→dL", "D1 A 12 0.00 1.40", [56, 0, 0], ""),
  ("20→dL30L", "D1 A 12 0.00 1.50", [60, 0, 0], "D1 apoyo corto short bearing oeste west 0.20"),
  ("20→dL30Lh", "", [0, 0, 0], "D1 sin cerramiento no lintel"),
  ("20→dL30Lhu", "D1 A 12 0.00 1.50", [60, 0, 0], "D1 apoyo corto short bearing oeste west 0.20"),
  (
    "100→f110→vtL",
    "W2 A 11 2.00 1.50; F1 A 12 0.80 1.40",
    [116, 0, 0],
    "W2 apoyo corto short bearing oeste west 0.10",
  ),
  ("100→d100←100↓f4]R", "", [0, 480, 0], ""),
]

test "the sheets give the lintels, the volumes and the warnings of what was typed" {
  (typed, listed, liters, warned) = each(concrete_cases)
  [of_lintels, of_beams, of_columns, sum] = [liters[0], liters[1], liters[2], liters.sum()].map(
    volume => "0.{volume.zero_pad(3)}"
  ) else panic("there are four")
  expect concrete_after(typed) == [
    listed,
    "Cerramientos Lintels {of_lintels}; Cadenas Ring beams {of_beams}; Castillos Columns {of_columns}; Suma Sum {sum}",
    warned,
  ]
}
