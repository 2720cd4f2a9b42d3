// A course's own sheet, with its plan and each wall's pieces in the order that they're laid.
import markup
import ../delivery { Tally }
import ../figures
import ../geometry { meters }
import ../house { Wall, course_height }
import ../layout { Layout }
import ../ties { UntiedPlace }
import ./elements { both, heading, row }
import ./engineer_lists { untied_line }

pub fn course_sheet(laid: Layout, index: Size, name: Str, untied: [UntiedPlace]) -> Html {
  tally = Tally.of(laid.courses[index])
  var keys: List<Html> = [
    key("whole", 40, both("{tally.wholes} enteros", "whole")),
    key("half", 20, both("{tally.halves} medios", "half")),
    key("cut", 30, both("{tally.cuts()} cortes", "cut")),
    key("column", 20, both("castillo", "column")),
  ]
  if not laid.concrete[index].is_empty() {
    keys.push(key("concrete", 40, concrete_title(laid.house.is_ring_beam(index))))
  }

  title = both("Hilada {index + 1} de {laid.courses.size}", "Course {index + 1}")
  rows = laid.house.walls.map(wall => wall_row(laid, wall, index))
  warnings =
    untied.filter(place => place.is_in_course(index)).map(place => untied_line(laid.house, place))
  """
    <section>{heading(title)}
    <p>{name} · {meters(index * course_height)} – {meters((index + 1) * course_height)} m</p>
    <p>{keys}</p>{warnings}
    {figures.course(laid, index)}
    <table class='words'>{rows}</table></section>

    """
}

fn key(class: Str, width: Int, title: Html) -> Html {
  "<svg class='key' viewBox='-1 -1 42 22'><rect class='{class}' width='{width}' height='20'/></svg>{title}"
}

// A ring beam's course has no lintels, so all of a course's concrete is of one kind.
fn concrete_title(is_ring_beam: Bool) -> Html {
  if is_ring_beam { both("cadena", "ring beam") } else { both("cerramiento", "lintel") }
}

// What comes next along a wall, in the order that it's laid.
type Step =
  | block(length: Int, is_infill: Bool)
  | other_wall
  | column
  | concrete(length: Int, is_ring_beam: Bool)
  | opening(name: Text, width: Int)

fn steps(laid: Layout, wall: Wall, index: Size) -> List<Step> {
  house = laid.house
  var found = List<(Int, Step)>()
  for block in laid.blocks_in(wall, index) {
    step: Step = if block.axis == wall.axis {
      :block(block.length(), house.is_infill(block.area, index))
    } else {
      :other_wall
    }

    found.push((block.area.along(wall.axis).start, step))
  }

  for span in laid.concrete_in(wall, index) {
    found.push((span.start, :concrete(span.length(), house.is_ring_beam(index))))
  }

  for span in house.column_spans(wall) { found.push((span.start, :column)) }

  for number, opening in house.openings {
    if house.wall_holds(wall, opening)
        and opening.is_in_course(index)
        and not opening.kind.is_filled {
      found.push((opening.start, :opening(house.opening_name(number), opening.width)))
    }
  }

  // At a T, two of the other wall's blocks may share one place in this one.
  found.sort_by(((start, _)) => start)
  found.dedup()
  found.map(((_, step)) => step)
}

fn step_html(step: Step) -> Html {
  match step {
    :block(length, is_infill) => {
      text = if is_infill { "{length} F" } else { "{length}" }
      if layout.BlockKind.of_length(length) is :cut {
        "<b class='saw'>{text}</b>"
      } else {
        "{text}"
      }
    }
    :other_wall => both("otro muro", "other wall")
    :column => both("castillo", "column")
    :concrete(length, is_ring_beam) => "{concrete_title(is_ring_beam)} ({meters(length)} m)"
    :opening(name, width) => "{name} ({meters(width)} m)"
  }
}

fn start_of(wall: Wall) -> Html {
  if wall.axis is :east_west {
    both("desde el oeste", "from the west")
  } else {
    both("desde el norte", "from the north")
  }
}

fn wall_row(laid: Layout, wall: Wall, index: Size) -> Html {
  var parts = List<Html>()
  for run in steps(laid, wall, index).chunks_by(step => step) {
    if not parts.is_empty() { parts.push(", ") }
    parts.push(if run.size == 1 { step_html(run[0]) } else { "{run.size} de {step_html(run[0])}" })
  }

  row("{laid.house.wall_name(wall)}", [start_of(wall), "{parts}"])
}
