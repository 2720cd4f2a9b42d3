// The sheets that go to the site, as one web page that prints a course to a page. They're in
// Spanish for the families, with English beside it.
import markup
import ./figures
import ./geometry { meters }
import ./house { House, OpeningKind, Wall, course_height }
import ./layout { Layout }
import ./sheets/concrete_lists { concrete_tables }
import ./sheets/course_sheets { course_sheet }
import ./sheets/delivery_sheet { delivery_tables }
import ./sheets/elements { Table, both, heading, row }
import ./sheets/engineer_lists { untied_table, warning_table }
import ./ties

const style: Html = embed "sheets.html"
const hatching: Html = embed "hatching.html"

pub fn page(laid: Layout, name: Str) -> Html {
  untied = ties.untied_places(laid.house)
  to_check: List<Html> = [untied_table(laid.house, untied), warning_table(laid.house)]
  courses = List.filled_by(laid.courses.size, index => course_sheet(laid, index, name, untied))
  sides = laid.house.walls.map(wall => side_figure(laid, wall))
  styles: Html = if laid.house.uses_concrete() { "{style}{hatching}" } else { style }
  """
    <!doctype html>
    <html lang='es'><meta charset='utf-8'><title>{name}</title>
    {styles}
    <section><h1>{name}</h1>{delivery_tables(laid)}</section>
    <section>{opening_table(laid)}{to_check}{concrete_tables(laid)}{instructions(laid)}</section>
    {courses}
    <section>{heading(both("Muros", "Walls"))}{sides}</section>
    </html>

    """
}

table spanish_title(kind: OpeningKind) -> Str {
  :door           => "puerta"
  :window         => "ventana"
  :future_doorway => "puerta futura"
}

fn opening_table(laid: Layout) -> Html {
  house = laid.house
  var rows = List<Html>()
  for index, opening in house.openings {
    wall = house.wall_of(opening)
    title = both("{house.opening_name(index)} {spanish_title(opening.kind)}", opening.kind.title)
    rows.push(row(title, [
      "{house.wall_name(wall)}",
      "{meters(opening.start - wall.from)}",
      "{meters(opening.width)}",
      "{meters(opening.sill * course_height)}",
      "{meters(opening.head * course_height)}",
    ]))
  }

  Table {
    title: both("Vanos, en metros", "Openings, in meters"),
    columns: [
      ("Vano", "Opening"),
      ("Muro", "Wall"),
      ("Desde el extremo oeste o norte", "From its west or north end"),
      ("Ancho", "Width"),
      ("Desde la altura", "From height"),
      ("Hasta la altura", "To height"),
    ],
    rows,
  }.html()
}

fn instruction(spanish: Str, english: Str) -> Html { "<li>{both(spanish, english)}</li>" }

fn left_to_engineer(house: House) -> Html {
  if house.uses_concrete() {
    instruction(
      "El acero, el mortero y el concreto que no esté dibujado van según el plano del ingeniero. No se cuentan aquí.",
      "Steel, mortar and any concrete that isn't drawn follow the engineer's design. They aren't counted here.",
    )
  } else {
    instruction(
      "Cerramientos, cadenas, acero y concreto van según el plano del ingeniero. No se cuentan aquí.",
      "Lintels, ring beams, steel and concrete follow the engineer's design. They aren't counted here.",
    )
  }
}

fn instructions(laid: Layout) -> Html {
  var items: List<Html> = [
    instruction(
      "Cada medida incluye la junta de 1 cm: un block de 40 mide 39 cm.",
      "Each size includes its 1 cm joint, so a 40 block is 39 cm long.",
    ),
    instruction(
      "Las cotas del plano van de eje a eje de muro.",
      "The plan's dimensions run between the walls' axes.",
    ),
    left_to_engineer(laid.house),
  ]
  if laid.house.openings.any(opening => opening.kind.is_filled) {
    items.push(
      instruction(
        "No amarre los blocks marcados F al resto del muro: se quitan al abrir la puerta futura, que necesita su cerramiento desde ahora.",
        "Don't tie the blocks marked F into the wall. They come out when the future doorway is opened, so it needs its lintel now.",
      )
    )
  }

  "{heading(both("Antes de empezar", "Before you start"))}<ul>{items}</ul>"
}

fn side_figure(laid: Layout, wall: Wall) -> Html {
  (name, length) = (laid.house.wall_name(wall), meters(laid.house.wall_span(wall).length()))
  seen = if wall.axis is :east_west {
    both("visto desde el sur", "seen from the south")
  } else {
    both("visto desde el oeste", "seen from the west")
  }

  "<figure><h3>{name}: {length} m, {seen}</h3>{figures.side(laid, wall)}</figure>\n"
}
