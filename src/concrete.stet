// Works out where concrete is poured in place of blocks, for ring beams and lintels.
import ./geometry { Rect, Span }
import ./house { House, Wall }
import ./lintels

// Returns the concrete of each course of a checked house, apart from its columns. It hasn't been
// inspected. A square that two walls share goes to the east-west one, so that it's counted once.
pub fn propose(house: House) -> List<List<Rect>> {
  var courses = List.filled(house.courses, List<Rect>())
  for wall in house.walls.sorted_by(wall => wall.axis is :north_south) {
    for course in house.ring_beam_courses() {
      for span in beam_spans(house, wall, course) { pour(edit courses[course], house, wall, span) }
    }
  }

  for lintel in lintels.lintels_of(house).sorted_by(lintel => lintel.wall.axis is :north_south) {
    pour(edit courses[lintel.course], house, lintel.wall, lintel.span)
  }

  courses
}

fn beam_spans(house: House, wall: Wall, course: Int) -> List<Span> {
  openings = house.openings_in(wall)
    .filter(opening => opening.is_in_course(course))
    .map(opening => opening.span())
  house.wall_span(wall).without(house.column_spans(wall) + openings)
}

// Adds the parts of a stretch of wall that aren't poured yet.
fn pour(edit poured: List<Rect>, house: House, wall: Wall, span: Span) {
  taken =
    poured.filter(area => area.overlaps(house.wall_area(wall))).map(area => area.along(wall.axis))
  for part in span.without(taken) { poured.push(house.strip(wall.axis, wall.line, part)) }
}
