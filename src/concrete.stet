// Works out where concrete is poured in place of blocks.
import ./geometry { Axis, Rect, Span }
import ./house { House, Wall }

// Returns the concrete of each course of a checked house, apart from its columns. It hasn't been
// inspected. A square that two walls share goes to the east-west one, so that it's counted once.
pub fn propose(house: House) -> List<List<Rect>> {
  var courses = List.filled(house.courses, List<Rect>())
  for wall in house.walls.sorted_by(wall => wall.axis is :north_south) {
    for course in 0..house.courses {
      if not house.ring_beams.has(course) { continue }
      for span in beam_spans(house, wall, course) {
        pour(edit courses[course], house.strip(wall.axis, wall.line, span), wall.axis)
      }
    }
  }

  courses
}

fn beam_spans(house: House, wall: Wall, course: Int) -> List<Span> {
  openings = house.openings
    .filter(opening => opening.is_in_course(course) and house.wall_holds(wall, opening))
    .map(opening => opening.span())
  house.wall_area(wall).along(wall.axis).without(house.column_spans(wall) + openings)
}

// Adds the parts of an area that aren't poured yet. It lies along `axis`.
fn pour(edit poured: List<Rect>, area: Rect, axis: Axis) {
  taken = poured.filter(other => other.overlaps(area)).map(other => other.along(axis))
  for span in area.along(axis).without(taken) {
    poured.push(Rect.on(axis, span, area.across(axis)))
  }
}
