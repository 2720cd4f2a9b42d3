// The drawings on the printed sheets, as SVG whose unit is the centimeter. They use only black,
// white and gray, so that they survive a photocopier. sheets.html and hatching.html have their
// styles.
import markup
import ./geometry { Axis, Point, Rect, Span, meters }
import ./house { House, Wall, course_height }
import ./layout { Block, Layout }

fn middle(span: Span) -> Int { (span.start + span.end) / 2 }

fn centered(at: Int, length: Int) -> Span {
  Span { start: at - length.ceil_div(2), end: at + length.ceil_div(2) }
}

fn widened(span: Span, by: Int) -> Span { Span { start: span.start - by, end: span.end + by } }

fn rect(area: Rect, class: Str) -> Html {
  (x, y) = (area.x, area.y)
  "<rect class='{class}' x='{x.start}' y='{y.start}' width='{x.length()}' height='{y.length()}'/>"
}

// `place` is its middle. A label that's turned reads upward.
data Label { place: Point, size: Int, text: Text, is_turned: Bool = false }

fn Label.html(self) -> Html {
  text: Html = "<text x='{@place.x}' y='{@place.y}' font-size='{@size}'>{@text}</text>"
  if @is_turned {
    "<g transform='rotate(-90 {@place.x} {@place.y})'>{text}</g>"
  } else {
    text
  }
}

// In tenths of the font's size. The browser chooses the font, so these allow for a wide one.
table letter_width(letter: Char) -> Int {
  '.'              => 4
  '0'..='9' or 'F' => 7
  else             => 10
}

fn text_width(text: Str) -> Int { text.char_list().sum(letter => letter_width(letter)) }

fn Label.area(self) -> Rect {
  axis: Axis = if @is_turned { :north_south } else { :east_west }
  length = (text_width(@text) * @size).ceil_div(10)
  Rect.on(axis, centered(@place.along(axis), length), centered(@place.across(axis), @size))
}

// Returns a label that stays inside the area. It's turned if that lets it be clearly larger.
fn Label.inside(area: Rect, max_size: Int, text: Str) -> Label {
  (width, height) = (area.x.length(), area.y.length())
  level = min(max_size, min(height, 10 * width / text_width(text)))
  turned = min(max_size, min(width, 10 * height / text_width(text)))
  is_turned = turned > level + 1
  place = Point { x: middle(area.x), y: middle(area.y) }
  Label { place, size: if is_turned { turned } else { level }, text, is_turned }
}

// Text grows with the drawing, so that it's about the same size on paper.
fn text_size(area: Rect) -> Int { max(max(area.x.length(), area.y.length()) / 45, 10) }

data Figure { shapes: List<Html> = [], labels: List<Label> = [] }

// The labels come last, so that no block hides one.
fn Figure.svg(self, class: Str, area: Rect, margin: Int) -> Html {
  var view = Rect { x: widened(area.x, margin), y: widened(area.y, margin) }
  for label in @labels { view = view.joined(label.area()) }

  (left, top, width, height) = (view.x.start, view.y.start, view.x.length(), view.y.length())
  labels = @labels.map(label => label.html())
  "<svg class='{class}' viewBox='{left} {top} {width} {height}'>{@shapes}{labels}</svg>"
}

fn Figure.add_block(edit self, block: Block, area: Rect, is_infill: Bool) {
  @shapes.push(rect(area, block.kind().name))
  length = if block.kind() is :cut { "{block.length()}" } else { "" }
  mark = if is_infill { "{length}F" } else { length }
  if not mark.is_empty() { @labels.push(Label.inside(area, 11, mark)) }
}

fn Figure.has_label_in(self, area: Rect) -> Bool {
  @labels.any(label => label.area().overlaps(area))
}

// Returns a name for an area that lies along `axis`, as large as it can be while it's clear of
// `taken`. `side` is the one to try first: -1 for north or west, and 1 for south or east.
fn Label.beside(
  area: Rect,
  axis: Axis,
  side: Int,
  max_size: Int,
  text: Str,
  taken: [Rect],
) -> Label {
  (along, across) = (area.along(axis), area.across(axis))
  var choices = List<Label>()
  for size in [max_size, max_size * 3 / 4, max_size / 2] {
    on_top = Label { place: Point.on(axis, middle(along), middle(across)), size, text }
    distance = (across.length() + on_top.area().across(axis).length()) / 2 + size / 4
    for shift in [0, -along.length() / 5, along.length() / 5] {
      for sign in [side, -side] {
        place = Point.on(axis, middle(along) + shift, middle(across) + sign * distance)
        choices.push(Label { ..on_top, place })
      }
    }
  }

  // Walls can be too close together to leave a clear place.
  choices.min_by(label => taken.count(other => other.overlaps(label.area())))
    else panic("there are choices")
}

// Each name has the same place in every course, so an opening takes one even where it isn't shown.
fn Figure.add_names(edit self, house: House, index: Size, size: Int) {
  var taken = house.walls.map(wall => house.wall_area(wall)) + @labels.map(label => label.area())
  for number, opening in house.openings {
    area = house.opening_area(opening)
    label = Label.beside(area, opening.axis, 1, size, house.opening_name(number), taken)
    taken.push(label.area())
    if opening.is_in_course(index) { @labels.push(label) }
  }

  for wall in house.walls {
    bay = house.wall_area(house.longest_bay(wall))
    label = Label.beside(bay, wall.axis, -1, size * 5 / 4, house.wall_name(wall), taken)
    taken.push(label.area())
    @labels.push(label)
  }
}

// Adds the distances between the walls' axes, along the north or the west side.
fn Figure.add_dimensions(edit self, house: House, axis: Axis, offset: Int, size: Int) {
  var stops = house.walls.flat_map(wall => if wall.axis == axis {
    [wall.from, wall.to]
  } else {
    [wall.line, wall.line]
  })

  stops.sort()
  stops.dedup()

  for at, stop in stops {
    along = stop + house.thickness / 2
    @shapes.push(
      line(Point.on(axis, along, offset - size / 2), Point.on(axis, along, offset + size / 2))
    )
    if at == 0 { continue }

    length = stop - stops[at - 1]
    @shapes.push(line(Point.on(axis, along - length, offset), Point.on(axis, along, offset)))
    place = Point.on(axis, along - length / 2, offset - size)
    var label = Label { place, size, text: meters(length), is_turned: axis is :north_south }

    // A short distance's label is wider than the distance, and may have to move out a row.
    while @has_label_in(label.area()) {
      label.place = Point.on(axis, place.along(axis), label.place.across(axis) - size - 1)
    }

    @labels.push(label)
  }
}

fn line(from: Point, to: Point) -> Html {
  "<line x1='{from.x}' y1='{from.y}' x2='{to.x}' y2='{to.y}'/>"
}

// One course from above, with north at the top.
pub fn course(laid: Layout, index: Size) -> Html {
  house = laid.house
  var whole = house.wall_area(house.walls.first() else return "")
  for wall in house.walls { whole = whole.joined(house.wall_area(wall)) }

  var figure = Figure {}
  size = text_size(whole)
  for opening in house.openings {
    if opening.is_in_course(index) and not opening.kind.is_filled {
      figure.shapes.push(rect(house.opening_area(opening), "opening"))
    }
  }

  for block in laid.courses[index] {
    figure.add_block(block, block.area, house.is_infill(block.area, index))
  }

  for area in laid.concrete[index] { figure.shapes.push(rect(area, "concrete")) }
  for column in house.columns { figure.shapes.push(rect(house.square(column), "column")) }

  corner = Point { x: whole.x.end + 2 * size, y: whole.y.start - 3 * size }
  figure.labels.push(Label { place: corner, size, text: "N ↑" })
  figure.add_dimensions(house, :east_west, whole.y.start - 5 * size / 2, size)
  figure.add_dimensions(house, :north_south, whole.x.start - 5 * size / 2, size)
  figure.add_names(house, index, size)
  figure.svg("plan", whole, 9 * size / 2)
}

// Returns the rectangle that something takes up in a side view. The floor is at 0, and up is
// negative.
fn standing(span: Span, from_course: Int, to_course: Int) -> Rect {
  Rect { x: span, y: Span { start: -to_course * course_height, end: -from_course * course_height } }
}

const side_margin = 30

// One wall from the side, with west or north on the left.
pub fn side(laid: Layout, wall: Wall) -> Html {
  house = laid.house
  whole = standing(house.wall_span(wall), 0, house.courses)
  var figure = Figure {}
  for index in 0..house.courses {
    for block in laid.blocks_in(wall, index) {
      area = standing(block.area.along(wall.axis), index, index + 1)
      if block.axis == wall.axis {
        figure.add_block(block, area, house.is_infill(block.area, index))
      } else {
        figure.shapes.push(rect(area, "crossing"))
      }
    }

    for span in laid.concrete_in(wall, index) {
      figure.shapes.push(rect(standing(span, index, index + 1), "concrete"))
    }

    place = Point { x: whole.x.start - 14, y: -index * course_height - 10 }
    figure.labels.push(Label { place, size: 12, text: "{index + 1}" })
  }

  for span in house.column_spans(wall) {
    figure.shapes.push(rect(standing(span, 0, house.courses), "column"))
  }

  for number, opening in house.openings {
    if not house.wall_holds(wall, opening) { continue }
    area = standing(opening.span(), opening.sill, opening.head)
    if opening.kind.is_filled { figure.shapes.push(rect(area, "doorway")) }

    // A future doorway is full of blocks, so its name goes above the wall.
    above = Rect { ..area, y: Span { start: whole.y.start - side_margin, end: whole.y.start } }
    room = if opening.kind.is_filled { above } else { area }
    figure.labels.push(Label.inside(room, text_size(whole), house.opening_name(number)))
  }

  figure.svg("side", whole, side_margin)
}
