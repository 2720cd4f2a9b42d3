import ./examples { Example, across, down, north, random_house, room, spot, three_rooms }
import ./geometry { Cm }
import ./mason { lay_out }
import ./paper { Drawing, Shape }

const hut = House {
  ..room(400, 300),
  columns: [spot(400, 300)],
  openings: [north(:door, 110, 100), north(:future_doorway, 260, 80)],
}

test "a course has one rectangle for each of its blocks, and labels each cut with its length" {
  (laid, index) = (lay_out(hut), each(0..12))
  drawn = course(laid, index)
  for kind in layout.BlockKind.all {
    expect drawn.text().count("class='{kind.name}'")
      == laid.courses[index].count(block => block.kind() == kind)
  }

  for block in laid.courses[index] {
    expect drawn.text().contains(rect(block.area, block.kind().name).text())
    if block.kind() is :cut { expect drawn.text().contains(">{block.length()}</text>") }
  }
}

test "a course shows its openings, its column and the distances between axes" {
  drawn = course(lay_out(hut), 0)
  expect drawn.text().contains("<rect class='opening' x='110' y='0' width='100' height='20'/>")
  expect drawn.text().contains("<rect class='column' x='400' y='300' width='20' height='20'/>")
  expect ["4.00", "3.00", "D1", "F2"].all(text => drawn.text().contains(">{text}<"))
  expect not course(lay_out(hut), 11).text().contains("D1")
}

test "a side view outlines the future doorway, and shows where the other walls run through" {
  drawn = side(lay_out(hut), hut.walls[0])
  expect drawn.text().contains("<rect class='doorway' x='260' y='-220' width='80' height='220'/>")
  expect drawn.text().count("class='crossing'") == 12
}

// The tests below read the drawings off the whole printed page.

fn in_order(shapes: [Shape]) -> List<Shape> {
  shapes.sorted_by(shape => (shape.area.x.start, shape.area.y.start, shape.class[..]))
}

fn class_of(block: Block) -> Str {
  match block.length() {
    40 => "whole"
    20 => "half"
    else => "cut"
  }
}

// A cut piece is marked with its length, and whatever comes out of a future doorway with an F.
fn mark_of(house: House, block: Block, index: Int) -> Text? {
  length = if class_of(block) == "cut" { "{block.length()}" } else { "" }
  mark = if house.is_infill(block.area, index) { "{length}F" } else { length }
  if mark.is_empty() { none } else { mark }
}

fn plans(laid: Layout) -> List<Drawing> {
  paper.course_sheets(laid).map(sheet => {
    [plan] = sheet.drawings.filter(drawing => drawing.class == "plan") else {
      panic("a course has one plan")
    }

    plan
  })
}

test "each course's page draws that course, and nothing else" (example: Example) {
  laid = example.laid()
  house = laid.house
  for index, plan in plans(laid) {
    open = house.openings.filter(
      opening => opening.kind is :door | :window and opening.sill <= index < opening.head
    )
    expected = laid.courses[index].map(block => Shape { class: class_of(block), area: block.area })
      + house.columns.map(column => Shape { class: "column", area: house.square(column) })
      + laid.concrete[index].map(area => Shape { class: "concrete", area })
      + open.map(opening => Shape { class: "opening", area: house.opening_area(opening) })
    expect in_order(plan.shapes) == in_order(expected) and plan.is_in_view()
  }
}

// Returns the ground beside an area that lies along `axis`, as far out as its name can be.
fn beside(area: Rect, axis: Axis) -> Rect {
  side = area.across(axis)
  Rect.on(axis, area.along(axis), Span { start: side.start - 15, end: side.end + 15 })
}

// Returns where the walls' axes and ends are, along `axis`.
fn stops(house: House, axis: Axis) -> List<Cm> {
  ends = house.walls.flat_map(wall => [
    Point.on(wall.axis, wall.from, wall.line),
    Point.on(wall.axis, wall.to, wall.line),
  ])
  Set.of(ends.map(end => Cm(end.along(axis) + house.thickness / 2))).keys().sorted()
}

// Each text has to be somewhere in its area, and there may be no others.
fn expect_labels(drawing: Drawing, expected: [(Text, Rect)]) {
  expect drawing.labels.map(label => label.text).sorted() == expected.map(label => label.0).sorted()
  for (text, area) in expected { expect drawing.has_label(text, area) }
}

test "each label in a plan is on the thing that it tells of" (example: Example) {
  laid = example.laid()
  house = laid.house
  for index, plan in plans(laid) {
    var expected: List<(Text, Rect)> = [("N ↑", plan.view)]
    for block in laid.courses[index] {
      if mark_of(house, block, index) is some(mark) { expected.push((mark, block.area)) }
    }

    for wall in house.walls {
      expected.push((house.wall_name(wall), beside(house.wall_area(wall), wall.axis)))
    }

    for number, opening in house.openings {
      if not (opening.sill <= index < opening.head) { continue }
      expected.push((house.opening_name(number), beside(house.opening_area(opening), opening.axis)))
    }

    for axis in Axis.all {
      (ticks, first_wall) = (stops(house, axis), stops(house, axis.other())[0])
      margin = Span { start: plan.view.across(axis).start, end: first_wall }
      for at in 1..ticks.size {
        between = Span { start: ticks[at - 1], end: ticks[at] }
        expected.push((meters(between.length()), Rect.on(axis, between, margin)))
      }
    }

    expect_labels(plan, expected)
  }
}

fn side_views(laid: Layout) -> List<Drawing> {
  last = paper.printed(laid).last() else panic("there are no sheets")
  expect last.drawings.size == laid.house.walls.size
  last.drawings
}

// In a side view, the floor is at 0 and up is negative.
fn upright(span: Span, from_course: Int, to_course: Int) -> Rect {
  paper.rect(span.start, -20 * to_course, span.length(), 20 * (to_course - from_course))
}

// Walks along a wall, and returns each unbroken stretch of concrete.
fn poured_runs(laid: Layout, wall: Wall, index: Size) -> List<Span> {
  var runs = List<Span>(), start = Int(wall.from)
  for at in wall.from..=wall.to + laid.house.thickness by 5 {
    point = Point.on(wall.axis, at, wall.line)
    if laid.concrete[index].any(area => area.has(point.x, point.y)) { continue }
    if start < at { runs.push(Span { start, end: at }) }
    start = at + 5
  }

  runs
}

test "each side view draws every course of its wall, with its marks and names" (example: Example) {
  laid = example.laid()
  house = laid.house
  for number, view in side_views(laid) {
    wall = house.walls[number]
    var shapes = List<Shape>(), labels = List<(Text, Rect)>()
    for index, blocks in laid.courses {
      for block in blocks.filter(block => block.area.overlaps(house.wall_area(wall))) {
        area = upright(block.area.along(wall.axis), index, index + 1)
        is_ours = block.axis == wall.axis
        shapes.push(Shape { class: if is_ours { class_of(block) } else { "crossing" }, area })
        if is_ours and mark_of(house, block, index) is some(mark) { labels.push((mark, area)) }
      }

      for span in poured_runs(laid, wall, index) {
        shapes.push(Shape { class: "concrete", area: upright(span, index, index + 1) })
      }

      margin = Span { start: view.view.x.start, end: wall.from }
      labels.push(("{index + 1}", upright(margin, index, index + 1)))
    }

    for column in house.columns.filter(column => wall.passes(column)) {
      area = upright(house.square(column).along(wall.axis), 0, house.courses)
      shapes.push(Shape { class: "column", area })
    }

    for at, opening in house.openings {
      if not house.wall_holds(wall, opening) { continue }
      var area = upright(opening.span(), opening.sill, opening.head)
      if opening.kind is :future_doorway {
        shapes.push(Shape { class: "doorway", area })
        area = upright(opening.span(), house.courses, house.courses + 1)
      }

      labels.push((house.opening_name(at), area))
    }

    expect in_order(view.shapes) == in_order(shapes) and view.is_in_view()
    expect_labels(view, labels)
  }
}

// This one goes by what the technician drew, and doesn't look at the layout.
test "a side view has a hole at each door and window, and no other" (example: Example) {
  laid = example.laid()
  house = laid.house
  for number, view in side_views(laid) {
    wall = house.walls[number]
    holes = house.openings
      .filter(opening => opening.kind is :door | :window and house.wall_holds(wall, opening))
      .map(opening => upright(opening.span(), opening.sill, opening.head))
    solids = view.shapes.filter(shape => shape.class != "doorway")
    for x in wall.from..wall.to + house.thickness by 5 {
      for y in -20 * house.courses..0 by 20 {
        expect solids.any(shape => shape.area.has(x, y)) != holes.any(hole => hole.has(x, y))
      }
    }
  }
}

test "each side view is headed by its wall's name and length, and where it's seen from" {
  last = paper.printed(Example.busy(20).laid()).last() else panic("there are no sheets")
  expect last.lines == [
    "Muros Walls",
    "A: 4.60 m, visto desde el sur seen from the south",
    "B: 2.80 m, visto desde el oeste seen from the west",
    "C: 4.60 m, visto desde el sur seen from the south",
    "D: 2.80 m, visto desde el oeste seen from the west",
    "E: 3.40 m, visto desde el oeste seen from the west",
  ]
}

test "the blocks marked F fill the future doorway, and stop at its top" {
  // F3 is 90 cm wide and five courses tall.
  widths = plans(Example.busy(20).laid()).map(
    plan => plan.shapes
      .filter(
        shape => plan.labels.any(
          label => label.text.ends_with("F") and shape.area.has(label.place.x, label.place.y)
        )
      )
      .sum(shape => shape.area.x.length())
  )
  expect widths == [90, 90, 90, 90, 90, 0, 0, 0, 0]
}

test "nothing is marked F in a house of six walls with no future doorway" {
  for plan in plans(lay_out(three_rooms)) { expect not plan.has_label("F", plan.view) }
}

test "whatever reads as an F mark is in a future doorway" (example: Example) {
  laid = example.laid()
  doorways = laid.house.openings.filter(opening => opening.kind is :future_doorway)
  for plan in plans(laid) {
    for mark in plan.labels.filter(label => label.text.ends_with("F")) {
      expect doorways.any(
        doorway => laid.house.opening_area(doorway).has(mark.place.x, mark.place.y)
      )
    }
  }
}

test "the mark 10F doesn't blot out its piece" {
  plan = plans(lay_out(House { ..room(400, 300), openings: [north(:future_doorway, 120, 90)] }))[0]
  mark = plan.labels.first_where(label => label.text == "10F") else panic("there's no such piece")
  expect plan.shapes.any(shape => shape.class == "cut" and shape.area.contains(mark.ink))
}

// Each label is whole, and covers no other label and no joint.
fn expect_legible(drawing: Drawing, labels: [paper.Label]) {
  for at, label in labels {
    expect drawing.view.contains(label.ink)
    expect min(label.ink.x.length(), label.ink.y.length()) >= 4
    expect not labels[..at].any(other => other.ink.overlaps(label.ink))
    for shape in drawing.shapes {
      expect shape.area.contains(label.ink) or not shape.area.overlaps(label.ink)
    }
  }
}

fn is_mark(label: paper.Label) -> Bool {
  label.text.trim_suffix("F").bytes.all(byte => byte.is_digit())
}

test "each mark stays on its own piece, and a side view can all be read" (example: Example) {
  laid = example.laid()
  for plan in plans(laid) {
    expect_legible(plan, plan.labels.filter(label => is_mark(label)))
  }

  for view in side_views(laid) { expect_legible(view, view.labels) }
}

test "every distance can be read, however close together the walls are" (example: Example) {
  plan = plans(example.laid())[0]
  expect_legible(plan, plan.labels.filter(label => label.text.contains(".")))
}

test "a whole plan can be read, if its walls are far enough apart for their names" (seed: u32) {
  for plan in plans(lay_out(random_house(seed, 80, 12))) { expect_legible(plan, plan.labels) }
}

test "a name is made smaller where other names leave it no room" {
  for plan in plans(lay_out(random_house(2936187840, 80, 12))) { expect_legible(plan, plan.labels) }
}

test "a long wall's side view can be read, though its text is larger" {
  house = House {
    walls: [across(0, 0, each(800, 2000, 5000))],
    openings: [north(:future_doorway, 100, 100), north(:window, 300, 40), north(:window, 360, 40)],
  }

  for view in side_views(lay_out(house)) { expect_legible(view, view.labels) }
}

test "a wall's name isn't printed on another wall, or one distance on another" {
  house = each(three_rooms, House {
    ..room(800, 600),
    walls: room(800, 600).walls + [down(300, 0, 100), down(315, 200, 300), down(330, 400, 600)],
  })

  plan = plans(lay_out(house))[0]
  expect_legible(plan, plan.labels)
}
