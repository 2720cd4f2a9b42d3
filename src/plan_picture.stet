// Draws one course from above, in a terminal's cells.
import extra/tui { Frame, Style }
import ./cells { Cells, Ruler, Zoom }
import ./geometry { Axis, Rect }
import ./house { House, Spot, Wall }
import ./layout { Block }

pub data Scene {
  house: House,
  course: Int,
  blocks: List<Block>,
  concrete: List<Rect> = [],
  cursor: Spot,
  // The wall that's being drawn, and hasn't been added yet.
  sketch: Wall? = none,
  zoom: Zoom = :fit,
}

// A cell is about twice as tall as it's wide, so a row covers twice as much ground as a column.
data Viewport { columns: Ruler, rows: Ruler, thickness: Int }

fn Viewport.of(scene: Scene, frame: Frame) -> Viewport {
  cursor = scene.house.square(scene.cursor)
  var content = cursor
  for wall in scene.house.walls { content = content.joined(scene.house.wall_area(wall)) }
  if scene.sketch is some(wall) { content = content.joined(scene.house.wall_area(wall)) }

  scale = scene.zoom.scale(
    scale => cells.fits(content.x, scale, frame.columns, 4)
      and cells.fits(content.y, 2 * scale, frame.rows, 1)
  )
  Viewport {
    columns: Ruler.around(content.x, cursor.x.start, scale, frame.columns, 4),
    rows: Ruler.around(content.y, cursor.y.start, 2 * scale, frame.rows, 1),
    thickness: scene.house.thickness,
  }
}

fn Viewport.cells(self, area: Rect, ends_wall: Bool = false) -> Cells {
  ((column, width), (row, height)) = if ends_wall {
    (@columns.cover_to_corner(area.x, @thickness), @rows.cover_to_corner(area.y, @thickness))
  } else {
    (@columns.cover(area.x), @rows.cover(area.y))
  }

  Cells { column, row, width, height }
}

fn Viewport.wall_cells(self, house: House, wall: Wall) -> Cells {
  @cells(house.wall_area(wall), ends_wall: true)
}

fn ends_wall(house: House, block: Block) -> Bool {
  house.walls.any(
    wall => wall.axis == block.axis
      and wall.line == block.area.across(wall.axis).start
      and house.wall_span(wall).end == block.span().end
  )
}

// Returns where a label starts, so that it's beside the middle of the area. `is_before` puts it to
// the north or the west.
fn label_place(area: Cells, axis: Axis, size: Int, is_before: Bool) -> (Int, Int) {
  if axis is :east_west {
    (
      area.column + (area.width - size) / 2,
      if is_before { area.row - 1 } else { area.row + area.height },
    )
  } else {
    (
      if is_before { area.column - size - 1 } else { area.column + area.width + 1 },
      area.row + area.height / 2,
    )
  }
}

fn draw_labels(edit frame: Frame, viewport: Viewport, house: House) {
  for wall in house.walls {
    name = house.wall_name(wall)
    bay = viewport.wall_cells(house, house.longest_bay(wall))
    (column, row) = label_place(bay, wall.axis, name.size, true)
    frame.put(column, row, name, Style { bold: true })
  }

  for index, opening in house.openings {
    name = house.opening_name(index)
    (column, row) =
      label_place(viewport.cells(house.opening_area(opening)), opening.axis, name.size, false)
    frame.put(column, row, name, cells.opening_style(opening.kind))
  }
}

pub fn draw(edit frame: Frame, scene: Scene) {
  (house, viewport) = (scene.house, Viewport.of(scene, frame))
  draw_labels(edit frame, viewport, house)

  // A house that couldn't be laid is still shown, so that it can be mended.
  if scene.blocks.is_empty() and scene.concrete.is_empty() {
    for wall in house.walls {
      viewport.wall_cells(house, wall).fill(edit frame, "░", Style {})
    }
  }

  for area in scene.concrete {
    viewport.cells(area, ends_wall: true).draw_concrete(edit frame)
  }

  for opening in house.openings {
    if opening.is_in_course(scene.course) {
      viewport.cells(house.opening_area(opening))
        .fill(edit frame, "·", cells.opening_style(opening.kind))
    }
  }

  // A short piece may share a cell with its neighbor, and then it's the one worth seeing.
  for block in scene.blocks.sorted_by(block => (Int(block.kind()), block.axis is :east_west)) {
    viewport.cells(block.area, ends_wall(house, block))
      .draw_block(edit frame, block.kind(), house.is_infill(block.area, scene.course))
  }

  for column in house.columns { viewport.cells(house.square(column)).draw_column(edit frame) }
  if scene.sketch is some(wall) {
    viewport.wall_cells(house, wall).fill(edit frame, "▒", Style { color: :yellow })
  }

  viewport.cells(house.square(scene.cursor)).draw_cursor(edit frame)
}
