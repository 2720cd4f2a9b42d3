// What the technician draws: walls, columns, openings, ring beams and lintels.
//
// Every size is nominal, so it includes half of a 1 cm joint at each end. A point stands for the
// square, one wall thick, that has it as its north-west corner. The distance between two points is
// therefore also the distance between the axes of the walls that pass through them.
import json { Json }
import ./geometry { Axis, Point, Rect, Side, Span }

pub const grid = 5
pub const whole_length = 40
pub const half_length = 20
pub const course_height = 20

// How far the plot reaches from the starting point, in each direction.
pub const plot_reach = 5000
pub const max_courses = 40

pub type GridLine = Int where -plot_reach <= it <= plot_reach and it % grid == 0
pub type Width = Int where grid <= it <= 2 * plot_reach and it % grid == 0
pub type Thickness = Int where 15 <= it <= 20 and it % grid == 0
pub type CourseCount = Int where 1 <= it <= max_courses

// A height, as a number of courses above the floor.
pub type Level = Int where 0 <= it <= max_courses

// A course's place in the wall, counted from 0 at the floor.
pub type Course = Int where 0 <= it < max_courses

// How far a lintel reaches past each side of its opening.
pub type Bearing = Int where 10 <= it <= 60 and it % grid == 0

// A distance from an opening's side, within any bearing.
pub type Distance = Int where 0 <= it <= 60

pub data Spot { x: GridLine, y: GridLine }

pub fn Spot.point(self) -> Point { Point { x: @x, y: @y } }

// `line` is the y of an east-west wall, and the x of a north-south one.
pub data Wall { axis: Axis, line: GridLine, from: GridLine, to: GridLine } where from < to

pub fn Wall.passes(self, spot: Spot) -> Bool {
  claim result == match @axis {
    :east_west => spot.y == @line and @from <= spot.x <= @to
    :north_south => spot.x == @line and @from <= spot.y <= @to
  }

  spot.point().across(@axis) == @line and @from <= spot.point().along(@axis) <= @to
}

// Returns where the axes of two walls meet at a right angle.
pub fn Wall.meeting(self, other: Wall) -> Spot? {
  spot = Spot.on(@axis, other.line, @line)
  if @axis != other.axis and @passes(spot) and other.passes(spot) { spot } else { none }
}

pub fn Spot.on(axis: Axis, along: GridLine, across: GridLine) -> Spot {
  if axis is :east_west { Spot { x: along, y: across } } else { Spot { x: across, y: along } }
}

pub table OpeningKind | title: Str       | letter: Str | is_filled: Bool {
  door                | "door"           | "D"         | false
  window              | "window"         | "W"         | false
  future_doorway      | "future doorway" | "F"         | true
}

pub data Opening {
  kind: OpeningKind,
  axis: Axis,
  line: GridLine,
  start: GridLine,
  width: Width,
  sill: Level,
  head: Level,
} where sill < head

pub fn Opening.span(self) -> Span { Span { start: @start, end: @start + @width } }

pub fn Opening.sides(self) -> [Side; 2] {
  claim every side: Side { result.has(side) == (side.axis == @axis) }

  if @axis is :east_west { [:west, :east] } else { [:north, :south] }
}

// Returns the point that's this far beyond one of its sides. At 0, that's just outside it.
pub fn Opening.beside(self, side: Side, distance: Distance) -> Point {
  // The claims on lintels go by this point too, so a slip here would fool them.
  claim result.across(@axis) == @line
  claim match side {
    :west | :north => result.along(@axis) + distance + 1 == @span().start
    :east | :south => result.along(@axis) - distance == @span().end
  }

  along = match side {
    :west | :north => @start - 1 - distance
    :east | :south => @start + @width + distance
  }

  Point.on(@axis, along, @line)
}

// Courses are counted from 0 everywhere but on the screen and on paper.
pub fn Opening.is_in_course(self, course: Int) -> Bool { @sill <= course < @head }

pub data House {
  thickness: Thickness = 20,
  courses: CourseCount = 12,
  walls: List<Wall> = [],
  columns: List<Spot> = [],
  openings: List<Opening> = [],
  ring_beams: List<Course> = [],
  // It's none while lintels are off.
  bearing: Bearing? = none,
}

pub House is Json { is_saved = true }

pub fn House.is_ring_beam(self, course: Int) -> Bool { @ring_beams.any(beam => beam == course) }

// Returns each once, from the floor up, however a file listed them.
pub fn House.ring_beam_courses(self) -> List<Course> { Set.of(@ring_beams).keys().sorted() }

// Columns don't count, since a house that has only those shows no concrete and counts none.
pub fn House.uses_concrete(self) -> Bool { @bearing is not none or not @ring_beams.is_empty() }

pub fn House.strip(self, axis: Axis, line: GridLine, span: Span) -> Rect {
  Rect.on(axis, span, Span { start: line, end: line + @thickness })
}

pub fn House.wall_area(self, wall: Wall) -> Rect {
  claim every x: Int, y: Int {
    result.has(x, y)
      == if wall.axis is :east_west {
        wall.from <= x < wall.to + @thickness and wall.line <= y < wall.line + @thickness
      } else {
        wall.line <= x < wall.line + @thickness and wall.from <= y < wall.to + @thickness
      }
  }

  @strip(wall.axis, wall.line, Span { start: wall.from, end: wall.to + @thickness })
}

pub fn House.opening_area(self, opening: Opening) -> Rect {
  claim every x: Int, y: Int {
    result.has(x, y)
      == if opening.axis is :east_west {
        0 <= x - opening.start < opening.width and 0 <= y - opening.line < @thickness
      } else {
        0 <= x - opening.line < @thickness and 0 <= y - opening.start < opening.width
      }
  }

  @strip(opening.axis, opening.line, opening.span())
}

pub fn House.square(self, spot: Spot) -> Rect {
  claim every x: Int, y: Int {
    result.has(x, y) == (0 <= x - spot.x < @thickness and 0 <= y - spot.y < @thickness)
  }

  Rect.square(spot.point(), @thickness)
}

pub fn House.wall_holds(self, wall: Wall, opening: Opening) -> Bool {
  // The opening is on the wall's own line, and between its two ends.
  claim result
    == (opening.axis == wall.axis
      and opening.line == wall.line
      and wall.from <= opening.start
      and opening.start + opening.width <= wall.to + @thickness)

  wall.axis == opening.axis and @wall_area(wall).contains(@opening_area(opening))
}

// The house has to have been checked, so that each of its openings has a wall.
pub fn House.wall_of(self, opening: Opening) -> Wall {
  @walls.first_where(wall => @wall_holds(wall, opening)) else panic("the house was checked")
}

pub fn House.openings_in(self, wall: Wall) -> List<Opening> {
  @openings.filter(opening => @wall_holds(wall, opening))
}

// Returns the whole stretch of a wall, from one outer end to the other.
pub fn House.wall_span(self, wall: Wall) -> Span { @wall_area(wall).along(wall.axis) }

// Returns the stretch of a wall that the square at this spot takes up.
pub fn House.span_at(self, wall: Wall, spot: Spot) -> Span { @square(spot).along(wall.axis) }

// Returns the stretches of a wall that its columns take up.
pub fn House.column_spans(self, wall: Wall) -> List<Span> {
  @columns.filter(column => wall.passes(column)).map(column => @span_at(wall, column))
}

// Returns every corner, T and crossing, once each.
pub fn House.junctions(self) -> List<Spot> {
  claim every row in @walls {
    every upright in @walls {
      if crosses(row, upright) { result.has(Spot { x: upright.line, y: row.line }) }
    }
  }

  var spots = List<Spot>()
  for row in @walls {
    if row.axis is :east_west { spots.append(row.meetings(@walls)) }
  }

  spots
}

fn Wall.meetings(self, walls: [Wall]) -> List<Spot> {
  claim every upright in walls {
    if crosses(self, upright) { result.has(Spot { x: upright.line, y: @line }) }
  }

  var spots = List<Spot>()
  for other in walls {
    if @meeting(other) is some(spot) { spots.push(spot) }
  }

  spots
}

// Returns the longest stretch of a wall that no other wall interrupts. Its name goes beside that.
pub fn House.longest_bay(self, wall: Wall) -> Wall {
  meetings = wall.meetings(@walls).map(spot => GridLine(spot.point().along(wall.axis)))
  var stops = meetings + [wall.from, wall.to]
  stops.sort()
  stops.dedup()
  bays = List.filled_by(stops.size - 1, at => Wall { ..wall, from: stops[at], to: stops[at + 1] })
  bays.max_by(bay => bay.to - bay.from) else panic("a wall has two ends")
}

spec fn crosses(row: Wall, upright: Wall) -> Bool {
  row.axis is :east_west
    and upright.axis is :north_south
    and row.from <= upright.line <= row.to
    and upright.from <= row.line <= upright.to
}

// Returns the junctions that have no column, and so have to be built of blocks.
pub fn House.bonded_junctions(self) -> List<Spot> {
  // The rule that walls interlock is only as good as this list.
  claim every row in @walls {
    every upright in @walls {
      if crosses(row, upright) {
        @columns.has(Spot { x: upright.line, y: row.line })
          or result.has(Spot { x: upright.line, y: row.line })
      }
    }
  }

  @junctions().filter(spot => not @columns.has(spot))
}

// Returns a wall's junctions that have no column, from its west or north end.
pub fn House.bonded_junctions_in(self, wall: Wall) -> List<Spot> {
  var spots = wall.meetings(@walls)
  spots.retain(spot => not @columns.has(spot))
  spots.sort_by(spot => spot.point().along(wall.axis))
  spots
}

// Returns the stretches of a wall that those junctions take up.
pub fn House.bonded_junction_spans(self, wall: Wall) -> List<Span> {
  @bonded_junctions_in(wall).map(spot => @span_at(wall, spot))
}

pub table Flaw        | message: Str {
  walls_side_by_side  | "Two walls would touch side by side."
  walls_miss          | "Walls that touch have to meet on their center lines."
  column_off_wall     | "A column has to stand on a wall's center line."
  columns_overlap     | "Two columns would overlap."
  column_off_junction | "A column has to be exactly where walls meet, or clear of it."
  opening_off_wall    | "An opening has to fit inside a wall."
  opening_too_tall    | "An opening can't be taller than the walls."
  opening_on_junction | "An opening can't reach into a place where walls meet."
  opening_on_column   | "An opening and a column would overlap."
  openings_overlap    | "Two openings would overlap."
  beam_above_walls    | "A ring beam can't be above the walls."
}

// Fails with a Flaw unless this is a house that blocks could be planned for.
pub fn House.check(self) {
  junctions = @junctions().map(spot => @square(spot))
  @check_walls()
  @check_columns(junctions)
  @check_openings(junctions)
  if @ring_beams.any(course => course >= @courses) { fail Flaw.beam_above_walls }
}

fn House.check_walls(self) {
  for at, wall in @walls {
    for other in @walls[..at] {
      if not @wall_area(wall).touches(@wall_area(other)) { continue }
      if wall.axis == other.axis { fail Flaw.walls_side_by_side }
      if wall.meeting(other) is none { fail Flaw.walls_miss }
    }
  }
}

fn House.check_columns(self, junctions: [Rect]) {
  for at, column in @columns {
    area = @square(column)
    if not @walls.any(wall => wall.passes(column)) { fail Flaw.column_off_wall }
    if @columns[..at].any(other => @square(other).overlaps(area)) { fail Flaw.columns_overlap }
    if junctions.any(junction => junction != area and junction.overlaps(area)) {
      fail Flaw.column_off_junction
    }
  }
}

fn House.check_openings(self, junctions: [Rect]) {
  for at, opening in @openings {
    area = @opening_area(opening)
    if not @walls.any(wall => @wall_holds(wall, opening)) { fail Flaw.opening_off_wall }
    if opening.head > @courses { fail Flaw.opening_too_tall }
    if junctions.any(junction => junction.overlaps(area)) { fail Flaw.opening_on_junction }
    if @columns.any(column => @square(column).overlaps(area)) { fail Flaw.opening_on_column }
    if @openings[..at].any(other => @opening_area(other).overlaps(area)) {
      fail Flaw.openings_overlap
    }
  }
}

// There's no F, since on the sheets that marks the blocks that mustn't be tied in.
const wall_letters = "ABCDEGHIJKLMNOPQRSTUVWXYZ"

// Walls are called A to Z, then AA, and so on, in the order they were drawn.
pub fn House.wall_name(self, wall: Wall) -> Text {
  var number = (@walls.find(wall) else panic("the wall is one of this house's")) + 1, name = ""
  while number > 0 {
    name = "{Char(wall_letters[(number - 1) % wall_letters.size])}{name}"
    number = (number - 1) / wall_letters.size
  }

  name
}

pub fn House.opening_name(self, index: Size) -> Text { "{@openings[index].kind.letter}{index + 1}" }

// Whether a block with this area is one that comes out when a future doorway is opened.
pub fn House.is_infill(self, area: Rect, course: Int) -> Bool {
  claim result == any opening in @openings {
    opening.kind is :future_doorway
      and opening.sill <= course < opening.head
      and @opening_area(opening).contains(area)
  }

  @openings.any(
    opening => opening.kind.is_filled
      and opening.is_in_course(course)
      and @opening_area(opening).contains(area)
  )
}
