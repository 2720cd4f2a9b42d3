// Lengths and rectangles on the ground, in centimeters. x grows to the east, and y to the south.
//
// The layout's rules and its inspection both use these, so a slip here would fool both alike.
// That's why even the shortest have claims.

// Far more than any plot. The range only keeps arithmetic from overflowing.
pub type Cm = Int where -1_000_000 <= it <= 1_000_000

pub type Axis = east_west | north_south

pub fn Axis.other(self) -> Axis {
  if self is :east_west { :north_south } else { :east_west }
}

pub table Side | axis: Axis {
  west         | :east_west
  east         | :east_west
  north        | :north_south
  south        | :north_south
}

// Includes `start`, and stops just before `end`.
pub data Span { start: Cm, end: Cm }

pub fn Span.length(self) -> Int {
  claim @start + result == @end

  @end - @start
}

pub fn Span.has(self, at: Int) -> Bool { @start <= at < @end }
pub fn Span.has_edge(self, at: Int) -> Bool { at == @start or at == @end }
pub fn Span.contains(self, inner: Span) -> Bool { @start <= inner.start and inner.end <= @end }
pub fn Span.overlaps(self, other: Span) -> Bool { @start < other.end and other.start < @end }

// Also true of spans that only meet end to end.
pub fn Span.touches(self, other: Span) -> Bool { @start <= other.end and other.start <= @end }

pub fn Span.joined(self, other: Span) -> Span {
  Span { start: min(@start, other.start), end: max(@end, other.end) }
}

// Returns the stretches that the holes leave, in order.
pub fn Span.without(self, holes: [Span]) -> List<Span> {
  var left = List<Span>(), start = @start
  for hole in holes.filter(hole => @overlaps(hole)).sorted_by(hole => hole.start) {
    if start < hole.start { left.push(Span { start, end: hole.start }) }
    start = max(start, hole.end)
  }

  if start < @end { left.push(Span { start, end: @end }) }
  left
}

// Joins the spans that touch or overlap, and returns them all in order.
pub fn merged(spans: [Span]) -> List<Span> {
  var runs = List<Span>()
  for span in spans.sorted_by(span => span.start) {
    if runs.last() is some(last) and last.touches(span) {
      runs[runs.size - 1] = last.joined(span)
    } else {
      runs.push(span)
    }
  }

  runs
}

pub data Point { x: Cm, y: Cm }

pub fn Point.on(axis: Axis, along: Cm, across: Cm) -> Point {
  if axis is :east_west { Point { x: along, y: across } } else { Point { x: across, y: along } }
}

pub fn Point.along(self, axis: Axis) -> Cm {
  if axis is :east_west { @x } else { @y }
}

pub fn Point.across(self, axis: Axis) -> Cm { @along(axis.other()) }

pub data Rect { x: Span, y: Span }

pub fn Rect.on(axis: Axis, along: Span, across: Span) -> Rect {
  if axis is :east_west { Rect { x: along, y: across } } else { Rect { x: across, y: along } }
}

pub fn Rect.square(corner: Point, side: Cm) -> Rect {
  Rect {
    x: Span { start: corner.x, end: corner.x + side },
    y: Span { start: corner.y, end: corner.y + side },
  }
}

pub fn Rect.along(self, axis: Axis) -> Span {
  claim result == match axis {
    :east_west => @x
    :north_south => @y
  }

  if axis is :east_west { @x } else { @y }
}

pub fn Rect.across(self, axis: Axis) -> Span {
  claim result == match axis {
    :east_west => @y
    :north_south => @x
  }

  @along(axis.other())
}

pub fn Rect.has(self, x: Int, y: Int) -> Bool {
  claim result == (@x.start <= x < @x.end and @y.start <= y < @y.end)

  @x.has(x) and @y.has(y)
}

// Every block, wall and opening has some area.
pub spec fn has_area(rect: Rect) -> Bool { rect.x.start < rect.x.end and rect.y.start < rect.y.end }

pub fn Rect.contains(self, inner: Rect) -> Bool {
  claim if has_area(inner) {
    result == every x: Int, y: Int {
      if inner.has(x, y) { @has(x, y) }
    }
  }

  // Two opposite corners settle it.
  prove if has_area(inner) {
    inner.has(inner.x.start, inner.y.start) and inner.has(inner.x.end - 1, inner.y.end - 1)
  }

  @x.contains(inner.x) and @y.contains(inner.y)
}

pub fn Rect.overlaps(self, other: Rect) -> Bool {
  claim if has_area(self) and has_area(other) {
    result == any x: Int, y: Int { @has(x, y) and other.has(x, y) }
  }

  // If they share any point, they share this one.
  spec left = max(@x.start, other.x.start)
  spec top = max(@y.start, other.y.start)
  prove if has_area(self) and has_area(other) and @x.overlaps(other.x) and @y.overlaps(other.y) {
    @has(left, top) and other.has(left, top)
  }

  @x.overlaps(other.x) and @y.overlaps(other.y)
}

pub fn Rect.touches(self, other: Rect) -> Bool { @x.touches(other.x) and @y.touches(other.y) }

pub fn Rect.joined(self, other: Rect) -> Rect {
  Rect { x: @x.joined(other.x), y: @y.joined(other.y) }
}

// Writes a length in meters, as builders' plans do.
pub fn meters(length: Int) -> Text {
  sign = if length < 0 { "-" } else { "" }
  "{sign}{length.abs() / 100}.{(length.abs() % 100).zero_pad(2)}"
}

expect meters(305) == "3.05" and meters(0) == "0.00" and meters(-20) == "-0.20"

test "spans that meet end to end touch, but don't overlap" {
  (left, right) = (Span { start: 0, end: 40 }, Span { start: 40, end: 60 })
  expect left.touches(right) and not left.overlaps(right)
  expect left.has(0) and not left.has(40)
  expect left.joined(right).length() == 60
}
