// Draws one wall from the side, with a row for each course. West or north is on the left.
import extra/tui { Frame, Style }
import ./cells { Cells, Ruler, Zoom }
import ./geometry { Span }
import ./house { Spot, Wall }
import ./layout { Layout }

// Leaves room for the course numbers.
const margin = 4

pub fn draw(
  edit frame: Frame,
  laid: Layout,
  wall: Wall,
  shown_course: Int,
  cursor: Spot,
  zoom: Zoom,
) {
  house = laid.house
  (whole, here) = (house.wall_span(wall), house.span_at(wall, cursor))
  scale = zoom.scale(scale => cells.fits(whole, scale, frame.columns, margin))
  ruler = Ruler.around(whole, here.start, scale, frame.columns, margin)

  // The last row is for the cursor. A wall that's too tall scrolls with the course that's shown.
  row_count = min(house.courses, frame.rows - 1)
  lowest = max(min(shown_course - row_count / 2, house.courses - row_count), 0)
  for row in 0..row_count {
    course = lowest + row_count - 1 - row
    draw_course(edit frame, laid, wall, course, ruler, row)
    is_shown = course == shown_course
    frame.put(0, row, "{"{course + 1}".pad_start(2)}{if is_shown { "▸" } else { " " }}", Style {
      bold: is_shown,
    })
  }

  row_cells(here, ruler, row_count).draw_cursor(edit frame)
}

fn row_cells(span: Span, ruler: Ruler, row: Int) -> Cells {
  (column, width) = ruler.cover(span)
  Cells { column, row, width, height: 1 }
}

fn draw_course(edit frame: Frame, laid: Layout, wall: Wall, course: Size, ruler: Ruler, row: Int) {
  house = laid.house
  for span in laid.concrete_in(wall, course) {
    row_cells(span, ruler, row).draw_concrete(edit frame)
  }

  for block in laid.blocks_in(wall, course).sorted_by(block => Int(block.kind())) {
    place = row_cells(block.area.along(wall.axis), ruler, row)
    if block.axis == wall.axis {
      place.draw_block(edit frame, block.kind(), house.is_infill(block.area, course))
    } else {
      // This is the end of a block of another wall, which runs through here.
      place.fill(edit frame, "▒", cells.block_style(:whole))
    }
  }

  for span in house.column_spans(wall) { row_cells(span, ruler, row).draw_column(edit frame) }
}
