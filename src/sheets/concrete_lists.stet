// The lintels, the ring beams' courses and the cubic meters to pour.
import markup
import ../geometry { meters }
import ../house { House }
import ../layout { Layout }
import ../lintels
import ../volumes { Volumes, cubic_meters }
import ./elements { Table, both, heading, paragraph, row }

pub fn concrete_tables(laid: Layout) -> Html {
  house = laid.house
  if not house.uses_concrete() { return "" }
  "{lintel_table(house)}{ring_beam_line(house)}{volume_table(laid)}"
}

fn lintel_table(house: House) -> Html {
  rows = lintels.lintels_of(house).map(lintel => {
    names = lintel.openings.map(index => house.opening_name(index)).join(", ")
    row("{names}", [
      "{house.wall_name(lintel.wall)}",
      "{lintel.course + 1}",
      "{meters(lintel.span.start - lintel.wall.from)}",
      "{meters(lintel.span.length())}",
    ])
  })

  Table {
    title: both("Cerramientos, en metros", "Lintels, in meters"),
    columns: [
      ("Sobre los vanos", "Over openings"),
      ("Muro", "Wall"),
      ("Hilada", "Course"),
      ("Desde el extremo oeste o norte", "From its west or north end"),
      ("Largo", "Length"),
    ],
    rows,
  }.html()
}

fn ring_beam_line(house: House) -> Html {
  courses = house.ring_beam_courses().map(course => "{course + 1}")
  if courses.is_empty() { return "" }

  (list, plural) = (courses.join(", "), if courses.size == 1 { "" } else { "s" })
  line = both("Hilada{plural} {list}.", "Course{plural} {list}.")
  "{heading(both("Cadenas", "Ring beams"))}{paragraph(line)}"
}

fn volume_table(laid: Layout) -> Html {
  poured = Volumes.of(laid)
  rows = [
    row(both("Cerramientos", "Lintels"), ["{cubic_meters(poured.lintels)}"]),
    row(both("Cadenas", "Ring beams"), ["{cubic_meters(poured.ring_beams)}"]),
    row(both("Castillos", "Columns"), ["{cubic_meters(poured.columns)}"]),
    row(both("Suma", "Sum"), ["{cubic_meters(poured.total())}"]),
  ]
  Table {
    title: both("Concreto, en m³", "Concrete, in m³"),
    columns: [("Concreto", "Concrete"), ("Metros cúbicos", "Cubic meters")],
    rows,
  }.html()
}
