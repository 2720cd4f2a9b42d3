// The sheets that go to the site, as one web page that prints a course to a page. They're in
// Spanish for the families, with English beside it.
import markup
import ./delivery { Tally }
import ./figures
import ./geometry { meters }
import ./house { House, OpeningKind, Wall, course_height }
import ./layout { Layout }
import ./sheets/concrete_lists { concrete_tables }
import ./sheets/delivery_sheet { delivery_tables }
import ./sheets/elements { Table, both, heading, row }
import ./sheets/engineer_lists { untied_line, untied_table, warning_table }
import ./ties { UntiedPlace }

const style: Html = embed "sheets.html"
const hatching: Html = embed "hatching.html"

pub fn page(laid: Layout, name: Str) -> Html {
  untied = ties.untied_places(laid.house)
  to_check: List<Html> = [untied_table(laid.house, untied), warning_table(laid.house)]
  courses = List.filled_by(laid.courses.size, index => course_sheet(laid, index, name, untied))
  sides = laid.house.walls.map(wall => side_figure(laid, wall))
  styles: Html = if laid.house.uses_concrete() { "{style}{hatching}" } else { style }
  """
    <!doctype html>
    <html lang='es'><meta charset='utf-8'><title>{name}</title>
    {styles}
    <section><h1>{name}</h1>{delivery_tables(laid)}</section>
    <section>{opening_table(laid)}{to_check}{concrete_tables(laid)}{instructions(laid)}</section>
    {courses}
    <section>{heading(both("Muros", "Walls"))}{sides}</section>
    </html>

    """
}

table spanish_title(kind: OpeningKind) -> Str {
  :door           => "puerta"
  :window         => "ventana"
  :future_doorway => "puerta futura"
}

fn start_of(wall: Wall) -> Html {
  if wall.axis is :east_west {
    both("desde el oeste", "from the west")
  } else {
    both("desde el norte", "from the north")
  }
}

fn opening_table(laid: Layout) -> Html {
  house = laid.house
  var rows = List<Html>()
  for index, opening in house.openings {
    wall = house.wall_of(opening)
    title = both("{house.opening_name(index)} {spanish_title(opening.kind)}", opening.kind.title)
    rows.push(row(title, [
      "{house.wall_name(wall)}",
      "{meters(opening.start - wall.from)}",
      "{meters(opening.width)}",
      "{meters(opening.sill * course_height)}",
      "{meters(opening.head * course_height)}",
    ]))
  }

  Table {
    title: both("Vanos, en metros", "Openings, in meters"),
    columns: [
      ("Vano", "Opening"),
      ("Muro", "Wall"),
      ("Desde el extremo oeste o norte", "From its west or north end"),
      ("Ancho", "Width"),
      ("Desde la altura", "From height"),
      ("Hasta la altura", "To height"),
    ],
    rows,
  }.html()
}

fn instruction(spanish: Str, english: Str) -> Html { "<li>{both(spanish, english)}</li>" }

fn left_to_engineer(house: House) -> Html {
  if house.uses_concrete() {
    instruction(
      "El acero, el mortero y el concreto que no esté dibujado van según el plano del ingeniero. No se cuentan aquí.",
      "Steel, mortar and any concrete that isn't drawn follow the engineer's design. They aren't counted here.",
    )
  } else {
    instruction(
      "Cerramientos, cadenas, acero y concreto van según el plano del ingeniero. No se cuentan aquí.",
      "Lintels, ring beams, steel and concrete follow the engineer's design. They aren't counted here.",
    )
  }
}

fn instructions(laid: Layout) -> Html {
  var items: List<Html> = [
    instruction(
      "Cada medida incluye la junta de 1 cm: un block de 40 mide 39 cm.",
      "Each size includes its 1 cm joint, so a 40 block is 39 cm long.",
    ),
    instruction(
      "Las cotas del plano van de eje a eje de muro.",
      "The plan's dimensions run between the walls' axes.",
    ),
    left_to_engineer(laid.house),
  ]
  if laid.house.openings.any(opening => opening.kind.is_filled) {
    items.push(
      instruction(
        "No amarre los blocks marcados F al resto del muro: se quitan al abrir la puerta futura, que necesita su cerramiento desde ahora.",
        "Don't tie the blocks marked F into the wall. They come out when the future doorway is opened, so it needs its lintel now.",
      )
    )
  }

  "{heading(both("Antes de empezar", "Before you start"))}<ul>{items}</ul>"
}

fn key(class: Str, width: Int, title: Html) -> Html {
  "<svg class='key' viewBox='-1 -1 42 22'><rect class='{class}' width='{width}' height='20'/></svg>{title}"
}

// A ring beam's course has no lintels, so all of a course's concrete is of one kind.
fn concrete_title(is_ring_beam: Bool) -> Html {
  if is_ring_beam { both("cadena", "ring beam") } else { both("cerramiento", "lintel") }
}

fn course_sheet(laid: Layout, index: Size, name: Str, untied: [UntiedPlace]) -> Html {
  tally = Tally.of(laid.courses[index])
  var keys: List<Html> = [
    key("whole", 40, both("{tally.wholes} enteros", "whole")),
    key("half", 20, both("{tally.halves} medios", "half")),
    key("cut", 30, both("{tally.cuts()} cortes", "cut")),
    key("column", 20, both("castillo", "column")),
  ]
  if not laid.concrete[index].is_empty() {
    keys.push(key("concrete", 40, concrete_title(laid.house.is_ring_beam(index))))
  }

  title = both("Hilada {index + 1} de {laid.courses.size}", "Course {index + 1}")
  rows = laid.house.walls.map(wall => wall_row(laid, wall, index))
  warnings =
    untied.filter(place => place.is_in_course(index)).map(place => untied_line(laid.house, place))
  """
    <section>{heading(title)}
    <p>{name} · {meters(index * course_height)} – {meters((index + 1) * course_height)} m</p>
    <p>{keys}</p>{warnings}
    {figures.course(laid, index)}
    <table class='words'>{rows}</table></section>

    """
}

// What comes next along a wall, in the order that it's laid.
type Step =
  | block(length: Int, is_infill: Bool)
  | other_wall
  | column
  | concrete(length: Int, is_ring_beam: Bool)
  | opening(name: Text, width: Int)

fn steps(laid: Layout, wall: Wall, index: Size) -> List<Step> {
  house = laid.house
  var found = List<(Int, Step)>()
  for block in laid.blocks_in(wall, index) {
    step: Step = if block.axis == wall.axis {
      :block(block.length(), house.is_infill(block.area, index))
    } else {
      :other_wall
    }

    found.push((block.area.along(wall.axis).start, step))
  }

  for span in laid.concrete_in(wall, index) {
    found.push((span.start, :concrete(span.length(), house.is_ring_beam(index))))
  }

  for span in house.column_spans(wall) { found.push((span.start, :column)) }

  for number, opening in house.openings {
    if house.wall_holds(wall, opening)
        and opening.is_in_course(index)
        and not opening.kind.is_filled {
      found.push((opening.start, :opening(house.opening_name(number), opening.width)))
    }
  }

  // At a T, two of the other wall's blocks may share one place in this one.
  found.sort_by(((start, _)) => start)
  found.dedup()
  found.map(((_, step)) => step)
}

fn step_html(step: Step) -> Html {
  match step {
    :block(length, is_infill) => {
      text = if is_infill { "{length} F" } else { "{length}" }
      if layout.BlockKind.of_length(length) is :cut {
        "<b class='saw'>{text}</b>"
      } else {
        "{text}"
      }
    }
    :other_wall => both("otro muro", "other wall")
    :column => both("castillo", "column")
    :concrete(length, is_ring_beam) => "{concrete_title(is_ring_beam)} ({meters(length)} m)"
    :opening(name, width) => "{name} ({meters(width)} m)"
  }
}

fn wall_row(laid: Layout, wall: Wall, index: Size) -> Html {
  var parts = List<Html>()
  for run in steps(laid, wall, index).chunks_by(step => step) {
    if not parts.is_empty() { parts.push(", ") }
    parts.push(if run.size == 1 { step_html(run[0]) } else { "{run.size} de {step_html(run[0])}" })
  }

  row("{laid.house.wall_name(wall)}", [start_of(wall), "{parts}"])
}

fn side_figure(laid: Layout, wall: Wall) -> Html {
  (name, length) = (laid.house.wall_name(wall), meters(laid.house.wall_span(wall).length()))
  seen = if wall.axis is :east_west {
    both("visto desde el sur", "seen from the south")
  } else {
    both("visto desde el oeste", "seen from the west")
  }

  "<figure><h3>{name}: {length} m, {seen}</h3>{figures.side(laid, wall)}</figure>\n"
}
