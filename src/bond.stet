// Finds the best bond for one panel, which is a stretch of wall with no column in it.
//
// A panel has two patterns of joints, which its courses use in turn, and openings and concrete just
// interrupt them. That's how masons work, and it gives a family only two patterns to learn for each
// wall.
import ./geometry { Cm, Span }
import ./house { CourseCount, Opening, grid, half_length, whole_length }
import ./layout { BlockKind, min_lap }

// Which of the two patterns a course uses. The course on the floor uses the first.
pub type Turn = first | second

pub fn Turn.of_course(course: Int) -> Turn {
  if course % 2 == 0 { :first } else { :second }
}

pub fn Turn.other(self) -> Turn {
  if self is :first { :second } else { :first }
}

// Where another wall meets this one. Our blocks run through it in `our_turn`, and theirs otherwise.
pub data Crossing { span: Span, our_turn: Turn }

// Concrete in one course, which may have come from another wall. No two of a panel's overlap.
pub data Pour { span: Span, course: Int }

pub data Panel {
  span: Span,
  courses: CourseCount,
  openings: List<Opening> = [],
  crossings: List<Crossing> = [],
  pours: List<Pour> = [],
}

// Each pattern runs from one end of the panel to the other, through openings and crossings too.
pub data Bond { patterns: [List<Span>; 2], effort: Int }

// A piece this short is likely to shatter as it's cut.
pub const sliver_length = grid

// How much trouble each piece is. The steps are far apart, so that fewer cuts come first, then
// fewer pieces, and then longer ones.
fn effort_of_piece(length: Int) -> Int {
  match BlockKind.of_length(length) {
    :whole => 100
    :half => 101
    :cut if length == sliver_length => 300_000
    :cut => 100_100 + 2 * max(half_length - length, 0)
  }
}

// A lap of under half a block is sound, but an extra piece is worth it to avoid one. A cut is not.
const effort_of_short_lap = 200

// Returns the pieces that a part of a pattern becomes in this course. A future doorway splits it,
// and concrete or any other opening takes a bite out of it.
fn Panel.pieces_of(self, part: Span, course: Int) -> List<Span> {
  var pieces = List<Span>(), start = part.start
  while start < part.end {
    var end = part.end, is_left_out = false
    for opening in @openings {
      span = opening.span()
      if not opening.is_in_course(course) or span.end <= start { continue }
      end = min(end, if span.has(start) { span.end } else { span.start })
      if span.has(start) and not opening.kind.is_filled { is_left_out = true }
    }

    for pour in @pours {
      if pour.course != course or pour.span.end <= start { continue }
      end = min(end, if pour.span.has(start) { pour.span.end } else { pour.span.start })
      if pour.span.has(start) { is_left_out = true }
    }

    if not is_left_out { pieces.push(Span { start, end }) }
    start = end
  }

  pieces
}

fn Panel.is_theirs(self, part: Span, turn: Turn) -> Bool {
  @crossings.any(crossing => crossing.our_turn != turn and crossing.span == part)
}

// Returns the panel's own pieces in one course, in order.
pub fn Panel.pieces(self, bond: Bond, course: Int) -> List<Span> {
  turn = Turn.of_course(course)
  bond.patterns[Int(turn)]
    .filter(part => not @is_theirs(part, turn))
    .flat_map(part => @pieces_of(part, course))
}

fn Panel.allows(self, part: Span, turn: Turn) -> Bool {
  @crossings.all(crossing => {
    is_corner = crossing.span.start == @span.start or crossing.span.end == @span.end
    if not crossing.span.overlaps(part) {
      true
    } else if crossing.our_turn != turn {
      part == crossing.span
    } else {
      // A corner takes one block. At a T, two may meet in the middle of the other wall.
      part.contains(crossing.span) or not is_corner
    }
  })
}

fn Panel.course_count(self, turn: Turn) -> Int { (@courses + 1 - Int(turn)) / 2 }

// Returns the effort of a part in all the courses that use it, or none if it can't go there.
fn Panel.effort_of_part(self, part: Span, turn: Turn) -> Int? {
  if not @allows(part, turn) { return none }
  if @is_theirs(part, turn) { return 0 }
  if not @openings.any(opening => opening.span().overlaps(part))
      and @pours.all(pour => pour.span.contains(part) or not pour.span.overlaps(part)) {
    poured = @pours.count(pour => Turn.of_course(pour.course) == turn and pour.span.contains(part))
    return effort_of_piece(part.length()) * (@course_count(turn) - poured)
  }

  var effort = 0
  for course in Int(turn)..@courses by 2 {
    effort += @pieces_of(part, course).sum(piece => effort_of_piece(piece.length()))
  }

  effort
}

// The search lays both patterns at once, always adding to the one that's behind. A new joint can
// then only clash with the other pattern's last joint, so all that matters about the work so far is
// where each pattern has reached. Those are counted in steps of the grid from the panel's start.
type Reach = [Int; 2]

// The cheapest way found to some Reach, and the Reach that it came from.
data Route { effort: Int, previous: Reach }

const block_steps = whole_length / grid

// One pattern is never more than a block ahead of the other, which keeps the table narrow.
const leads = 2 * block_steps + 1

fn slot(reach: Reach) -> Int {
  min(reach[0], reach[1]) * leads + reach[0] - reach[1] + block_steps
}

fn behind(reach: Reach) -> Turn {
  if reach[0] <= reach[1] { :first } else { :second }
}

fn Panel.between(self, from: Int, to: Int) -> Span {
  Span { start: Cm(@span.start + from * grid), end: Cm(@span.start + to * grid) }
}

// Leaves out what can't affect a part within `stretch`. With ring beams, a long panel has hundreds
// of pours, which are too many to look through for each part.
fn Panel.narrowed_to(self, stretch: Span) -> Panel {
  Panel {
    span: @span,
    courses: @courses,
    openings: @openings.filter(opening => opening.span().overlaps(stretch)),
    crossings: @crossings.filter(crossing => crossing.span.overlaps(stretch)),
    pours: @pours.filter(pour => pour.span.overlaps(stretch)),
  }
}

// Returns the bond that takes the least effort, or none if the joints can't be staggered.
pub fn Panel.best_bond(self) -> Bond? {
  steps = @span.length() / grid
  var routes = List<Route?>.filled((steps + 1) * leads, none)
  routes[slot([0, 0])] = Route { effort: 0, previous: [0, 0] }
  for from in 0..steps {
    near = @narrowed_to(@between(from, from + block_steps))
    for turn in Turn.all { near.extend_routes(edit routes, from, turn) }
  }

  var reach: Reach = [steps, steps]
  var bond = Bond { patterns: [[], []], effort: try routes[slot(reach)]?.effort }
  while reach != [0, 0] {
    previous = routes[slot(reach)]?.previous else panic("a route comes from another route")
    turn = Int(behind(previous))
    bond.patterns[turn].push(@between(previous[turn], reach[turn]))
    reach = previous
  }

  for edit pattern in bond.patterns { pattern.reverse() }
  bond
}

// Adds one part, of each length, to every route whose `turn` pattern is behind and has reached
// `from`.
fn Panel.extend_routes(self, edit routes: [Route?], from: Int, turn: Turn) {
  steps = @span.length() / grid
  furthest = min(from + block_steps, steps)
  for to in from + 1..=furthest {
    part_effort = @effort_of_part(@between(from, to), turn) else continue
    for other in from..=furthest {
      (reach, next) = if turn is :first {
        ([from, other], [to, other])
      } else {
        ([other, from], [other, to])
      }

      if behind(reach) != turn { continue }
      var effort = part_effort + (routes[slot(reach)]?.effort else continue)

      // The panel's ends aren't joints.
      if to < steps and 0 < other < steps {
        lap = (to - other).abs() * grid
        if lap < min_lap { continue }
        if lap < half_length { effort += effort_of_short_lap * @courses }
      }

      if routes[slot(next)] is some(known) and known.effort <= effort { continue }
      routes[slot(next)] = Route { effort, previous: reach }
    }
  }
}
