// The drawings on the printed sheets, as SVG whose unit is the centimeter. They use only black,
// white and gray, so that they survive a photocopier. sheets.html has their styles.
import markup
import ./geometry { Axis, Point, Rect, Span, meters }
import ./house { House, Wall, course_height }
import ./layout { Block, Layout }

fn middle(span: Span) -> Int { (span.start + span.end) / 2 }

fn rect(area: Rect, class: Str) -> Html {
  (x, y) = (area.x, area.y)
  "<rect class='{class}' x='{x.start}' y='{y.start}' width='{x.length()}' height='{y.length()}'/>"
}

// `place` is its middle. A label that's turned reads upward.
data Label { place: Point, size: Int, text: Text, is_turned: Bool = false }

fn Label.html(self) -> Html {
  text: Html = "<text x='{@place.x}' y='{@place.y}' font-size='{@size}'>{@text}</text>"
  if @is_turned {
    "<g transform='rotate(-90 {@place.x} {@place.y})'>{text}</g>"
  } else {
    text
  }
}

// In tenths of the font's size. The browser chooses the font, so these allow for a wide one.
table letter_width(letter: u8) -> Int {
  '.'              => 4
  '0'..='9' or 'F' => 7
  else             => 10
}

fn text_width(text: Str) -> Int { text.bytes.sum(letter => letter_width(letter)) }

// Returns a label that stays inside the area. It's turned if that lets it be clearly larger.
fn Label.inside(area: Rect, max_size: Int, text: Str) -> Label {
  (width, height) = (area.x.length(), area.y.length())
  level = min(max_size, min(height, 10 * width / text_width(text)))
  turned = min(max_size, min(width, 10 * height / text_width(text)))
  is_turned = turned > level + 1
  place = Point { x: middle(area.x), y: middle(area.y) }
  Label { place, size: if is_turned { turned } else { level }, text, is_turned }
}

// Text grows with the drawing, so that it's about the same size on paper.
fn text_size(area: Rect) -> Int { max(max(area.x.length(), area.y.length()) / 45, 10) }

data Figure { shapes: List<Html> = [], labels: List<Label> = [] }

// The labels come last, so that no block hides one.
fn Figure.svg(self, class: Str, area: Rect, margin: Int) -> Html {
  (left, top) = (area.x.start - margin, area.y.start - margin)
  (width, height) = (area.x.length() + 2 * margin, area.y.length() + 2 * margin)
  labels = @labels.map(label => label.html())
  "<svg class='{class}' viewBox='{left} {top} {width} {height}'>{@shapes}{labels}</svg>"
}

fn Figure.add_block(edit self, block: Block, area: Rect, is_infill: Bool) {
  @shapes.push(rect(area, block.kind().name))
  length = if block.kind() is :cut { "{block.length()}" } else { "" }
  mark = if is_infill { "{length}F" } else { length }
  if not mark.is_empty() { @labels.push(Label.inside(area, 11, mark)) }
}

// Adds the distances between the walls' axes, along the north or the west side.
fn Figure.add_dimensions(edit self, house: House, axis: Axis, offset: Int, size: Int) {
  var stops = house.walls.flat_map(wall => if wall.axis == axis {
    [wall.from, wall.to]
  } else {
    [wall.line, wall.line]
  })

  stops.sort()
  stops.dedup()

  for at, stop in stops {
    along = stop + house.thickness / 2
    @shapes.push(
      line(Point.on(axis, along, offset - size / 2), Point.on(axis, along, offset + size / 2))
    )
    if at == 0 { continue }

    length = stop - stops[at - 1]
    @shapes.push(line(Point.on(axis, along - length, offset), Point.on(axis, along, offset)))
    place = Point.on(axis, along - length / 2, offset - size)
    @labels.push(Label { place, size, text: meters(length), is_turned: axis is :north_south })
  }
}

fn line(from: Point, to: Point) -> Html {
  "<line x1='{from.x}' y1='{from.y}' x2='{to.x}' y2='{to.y}'/>"
}

// One course from above, with north at the top.
pub fn course(laid: Layout, index: Size) -> Html {
  house = laid.house
  var whole = house.wall_area(house.walls.first() else return "")
  for wall in house.walls { whole = whole.joined(house.wall_area(wall)) }

  var figure = Figure {}
  size = text_size(whole)
  for number, opening in house.openings {
    if not opening.is_in_course(index) { continue }
    area = house.opening_area(opening)
    if not opening.kind.is_filled { figure.shapes.push(rect(area, "opening")) }
    place = Point.on(opening.axis, middle(opening.span()), area.across(opening.axis).end + size + 2)
    figure.labels.push(Label { place, size, text: house.opening_name(number) })
  }

  for block in laid.courses[index] {
    figure.add_block(block, block.area, house.is_infill(block.area, index))
  }

  for column in house.columns { figure.shapes.push(rect(house.square(column), "column")) }
  for wall in house.walls {
    // A quarter of the way along, since another wall often meets this one in its middle.
    span = house.wall_area(wall).along(wall.axis)
    place = Point.on(wall.axis, span.start + span.length() / 4, wall.line - size)
    figure.labels.push(Label { place, size: size * 5 / 4, text: house.wall_name(wall) })
  }

  figure.add_dimensions(house, :east_west, whole.y.start - 5 * size / 2, size)
  figure.add_dimensions(house, :north_south, whole.x.start - 5 * size / 2, size)
  corner = Point { x: whole.x.end + 2 * size, y: whole.y.start - 3 * size }
  figure.labels.push(Label { place: corner, size, text: "N ↑" })
  figure.svg("plan", whole, 9 * size / 2)
}

// Returns the rectangle that something takes up in a side view. The floor is at 0, and up is
// negative.
fn standing(span: Span, from_course: Int, to_course: Int) -> Rect {
  Rect { x: span, y: Span { start: -to_course * course_height, end: -from_course * course_height } }
}

const side_margin = 30

// One wall from the side, with west or north on the left.
pub fn side(laid: Layout, wall: Wall) -> Html {
  house = laid.house
  whole = standing(house.wall_area(wall).along(wall.axis), 0, house.courses)
  var figure = Figure {}
  for index in 0..house.courses {
    for block in laid.blocks_in(wall, index) {
      area = standing(block.area.along(wall.axis), index, index + 1)
      if block.axis == wall.axis {
        figure.add_block(block, area, house.is_infill(block.area, index))
      } else {
        figure.shapes.push(rect(area, "crossing"))
      }
    }

    place = Point { x: whole.x.start - 14, y: -index * course_height - 10 }
    figure.labels.push(Label { place, size: 12, text: "{index + 1}" })
  }

  for column in house.columns {
    if not wall.passes(column) { continue }
    figure.shapes.push(
      rect(standing(house.square(column).along(wall.axis), 0, house.courses), "column")
    )
  }

  for number, opening in house.openings {
    if not house.wall_holds(wall, opening) { continue }
    area = standing(opening.span(), opening.sill, opening.head)
    if opening.kind.is_filled { figure.shapes.push(rect(area, "doorway")) }

    // A future doorway is full of blocks, so its name goes above the wall.
    above = Rect { ..area, y: Span { start: whole.y.start - side_margin, end: whole.y.start } }
    room = if opening.kind.is_filled { above } else { area }
    figure.labels.push(Label.inside(room, text_size(whole), house.opening_name(number)))
  }

  figure.svg("side", whole, side_margin)
}
