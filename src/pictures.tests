// Reads the pictures on the screen back, and compares them with the layout. Most of these tests use
// the nearest zoom, where a column is 5 cm, on a screen that's large enough for any Example.
import extra/term_ui as ui
import extra/tui { Style }
import ./app { App }
import ./cells
import ./examples { Example, room, spot, with_window }
import ./geometry { Axis }
import ./house { House, Spot }
import ./layout { Block, Layout }
import ./typing { screen_after, type_into }
import ./view

data Cell { char: Char, style: Style }

// `origin` is the cursor's first column and row, which gives the picture its place.
data Screen { rows: List<List<Cell>>, origin: (Int, Int) }

fn Screen.of(app: App) -> Screen {
  var session = ui.Session.new((170, 66))
  frame = session.render((edit provider) => with ui.View = edit provider { view.show(app) })
  rows = frame.runs().map(runs => runs.flat_map(run => run.text.char_list()
    .map(char => Cell { char, style: run.style })))
  for row, line in rows {
    if line.find_where(cell => cell.char == '+' and cell.style.reverse) is some(column) {
      return Screen { rows, origin: (column, row) }
    }
  }

  panic("there's no cursor")
}

fn Screen.at(self, right: Int, down: Int) -> Cell { @rows[@origin.1 + down][@origin.0 + right] }

fn app_at(laid: Layout, course: Int, cursor: Spot, heading: Axis) -> App {
  var app = App.new(laid.house)
  for axis in [heading.other(), heading] {
    distance = cursor.point().along(axis)
    app.move(axis, i8(distance.sign()), :exactly(distance.abs()))
  }

  app.climb(i32(course))
  app.zoom = :nearest
  app
}

// Each kind of block has its own color, and a cut's is the same in a future doorway.
fn color_of(house: House, block: Block, course: Int) -> tui.Color {
  if block.kind() is :cut { return :numbered(203) }
  if house.is_infill(block.area, course) { return :numbered(114) }
  :numbered(if block.kind() is :whole { 180 } else { 110 })
}

// Whether the row that begins at `y` has concrete at `x`, and no opening to share that cell.
fn shows_concrete(laid: Layout, course: Size, x: Int, y: Int) -> Bool {
  open = laid.house.openings.filter(opening => opening.is_in_course(course))
  laid.concrete[course].any(area => is_in_cell(area, x, y))
    and not open.any(opening => is_in_cell(laid.house.opening_area(opening), x, y))
}

fn is_in_cell(area: geometry.Rect, x: Int, y: Int) -> Bool {
  area.x.has(x) and (area.y.has(y + 5) or area.y.start == y)
}

test "the plan on the screen shows the blocks of the chosen course" (example: Example, pick: u8) {
  laid = example.laid()
  (house, course) = (laid.house, pick % laid.house.courses)
  screen = Screen.of(app_at(laid, course, spot(-180, -100), :east_west))
  for y in -70..460 by 10 {
    // A row is 10 cm, and shows its southern half, unless there's a sliver in the other.
    blocks = laid.courses[course].filter(block => block.area.y.has(y + 5))
    slivers =
      laid.courses[course].filter(block => block.area.y.start == y and block.area.y.end == y + 5)
    for x in -140..370 by 5 {
      cell = screen.at((x + 180) / 5, (y + 100) / 10)
      is_column = house.columns.any(column => house.square(column).has(x, y + 5))
      expect (cell.char == '█') == is_column
      if is_column { continue }

      shown = (slivers + blocks)
        .first_where(block => block.area.x.has(x))
        .map(block => color_of(house, block, course))
      is_poured = shown is none and shows_concrete(laid, course, x, y)
      expect (cell.char == '#') == is_poured
      expect cell.style.background == (shown else if is_poured { :numbered(248) } else { :usual })
    }
  }
}

test "the side view on the screen shows the blocks of every course" (example: Example, pick: u8) {
  laid = example.laid()
  (house, wall) = (laid.house, laid.house.walls[pick % laid.house.walls.size])
  var app = app_at(laid, 0, Spot.on(wall.axis, wall.from, wall.line), wall.axis)
  app.switch_view()
  screen = Screen.of(app)
  for course, blocks in laid.courses {
    // The cursor is in the row under the floor.
    expect screen.rows[screen.origin.1 - 1 - course][2].char == Char(u8('1' + course))
    for at in wall.from..wall.to + house.thickness by 5 {
      (cell, point) =
        (screen.at((at - wall.from) / 5, -1 - course), geometry.Point.on(wall.axis, at, wall.line))
      expect (cell.char == '█')
        == house.columns.any(column => house.square(column).has(point.x, point.y))
      is_poured = laid.concrete[course].any(area => area.has(point.x, point.y))
      expect (cell.char == '#') == is_poured
      match blocks.first_where(block => block.area.has(point.x, point.y)) {
        none => expect cell.style.background == if is_poured { :numbered(248) } else { :usual }
        some(block) if block.axis != wall.axis => expect cell.char == '▒'
        some(block) => expect cell.style.background == color_of(house, block, course)
      }
    }
  }
}

test "a wall is seen from the side, with its window and the ends of the other walls' blocks" {
  screen = screen_after(with_window, "e↑")
  expect screen.contains("Wall A, seen from the south")
  expect screen.contains(" 7  [__][__][]            [][__][__][__][__]▒▒")
  expect screen.contains(" 2▸ ▒▒[__][__][__][__][__][__][__][__][__][__]")
  expect screen_after(with_window, "e↑e").contains("Course 2 of 12")
}

test "a lintel and a ring beam are seen from the side" {
  screen = screen_after(with_window, "LRe")
  expect screen.contains("12  [__][__]################[__][__][__][__]▒▒")
  expect screen.contains(" 1▸ {"#".repeat(42)} ")
}

test "a tall wall scrolls to the course that's shown" {
  expect screen_after(House { ..with_window, courses: 40 }, "e39↑").contains("40▸")
}

test "a 6 m room of whole blocks isn't drawn with the key's sign for a half" {
  screen = screen_after(room(600, 300), "")
  expect screen.contains("[]   half        0") and not screen.contains("[][]")
}

test "z zooms in twice, and then back out" {
  var app = App.new(room(600, 300))
  first = type_into(edit app, "")
  expect first.contains("[_[_[_")
  expect type_into(edit app, "z").contains("[__][__][__]")

  nearest = type_into(edit app, "z")
  expect nearest.contains("┌──────┐┌──────┐") and nearest.contains("└──────┘└──────┘")
  expect type_into(edit app, "z") == first
}

test "at any scale, the key's signs mean what it says" (
  example: Example,
  zoom: cells.Zoom,
  pick: u8,
) {
  // The picture shrinks to take in a cursor that's far from the house.
  var app = app_at(example.laid(), pick % 2, spot(-200 - 500 * Int(pick % 7), 0), :east_west)
  app.zoom = zoom
  for row in Screen.of(app).rows {
    for run in row.chunks_by(cell => cell.style.background) {
      text = run.map(cell => "{cell.char}").join("")
      if run[0].style == cells.block_style(:whole) {
        expect not text.contains("[]") and not text.contains("/")
      }

      if run[0].style == cells.block_style(:half) {
        expect not text.contains("_") and not text.contains("/")
      }
    }
  }
}
