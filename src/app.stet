// The editor's state, and what each command does to it. This module knows nothing of keys, the
// screen or files.
import ./cells { Zoom }
import ./delivery { Tally }
import ./drawing { Adjustment }
import ./geometry { Axis, Rect }
import ./house {
  Bearing, Course, CourseCount, GridLine, House, Opening, OpeningKind, Spot, Wall, Width,
  half_length,
}
import ./layout { Block, Layout }
import ./mason { Stuck }
import ./nudges { Nudge }
import ./numbers { Number, TypedNumber }
import ./offers { Offer }
import ./refusals { Refusal }

pub type Outcome = laid(Frozen<Layout>) | stuck(Stuck)

pub type Dialog = help | offer(Offer)

pub type Notice = news(Text) | warning(Text)

pub type App {
  pub readonly house: House,
  pub readonly outcome: Outcome,
  pub readonly cursor: Spot = Spot { x: 0, y: 0 },
  // The direction of the last move, which chooses between the two walls of a corner.
  pub readonly heading: Axis = :east_west,
  // Where the wall that's being drawn starts.
  pub readonly anchor: Spot? = none,
  pub readonly course: Size = 0,
  is_side_view: Bool = false,
  past: List<Frozen<House>> = [],
  future: List<Frozen<House>> = [],
  // The number for the next command.
  pub number: TypedNumber = TypedNumber.new(),
  pub zoom: Zoom = :fit,
  pub dialog: Dialog? = none,
  // Shown until the next key.
  pub notice: Notice? = none,
}
  // The blocks on the screen always belong to the drawing on the screen.
  claim if @outcome is :laid(laid) { laid.house == @house }
  claim @course < @house.courses

fn outcome_of(house: House) -> Outcome {
  claim if succeeds and result is :laid(laid) { laid.house == house }

  laid = mason.lay_out(house) catch Stuck(stuck) { return :stuck(stuck) }
  :laid(Frozen.of(laid))
}

// Fails with a Flaw if the house is drawn wrong.
pub fn App.new(house: House) -> App { App { house, outcome: outcome_of(house) } }

pub fn App.blocks(self) -> [Block] {
  claim if @outcome is :laid(laid) { result == laid.courses[@course] } else { result.is_empty() }

  if @outcome is :laid(laid) { laid.courses[@course][..] } else { [] }
}

pub fn App.concrete(self) -> [Rect] {
  if @outcome is :laid(laid) { laid.concrete[@course][..] } else { [] }
}

pub fn App.wall(self) -> Wall? { drawing.wall_at(@house, @cursor, @heading) }
pub fn App.sketch(self) -> Wall? { drawing.wall_between(try @anchor, @cursor) }

// Returns the wall that's seen from the side, or none if the plan is shown.
pub fn App.side_wall(self) -> Wall? {
  if @is_side_view and @outcome is :laid(_) { @wall() } else { none }
}

pub fn App.switch_view(edit self) {
  if @side_wall() is not none {
    @is_side_view = false
    return
  }

  if @outcome is :stuck(_) { fail Refusal.not_laid }
  if @wall() is none { fail Refusal.no_wall }
  (@is_side_view, @anchor) = (true, none)
}

// Lays the house out and makes it the current one. Returns the house that it replaced.
fn App.replace_house(edit self, house: House) -> Frozen<House> {
  claim if fails { identical(self, old self) }

  outcome = outcome_of(house)
  before = Frozen.of(@house)
  (@house, @outcome, @course) = (house, outcome, min(@course, house.courses - 1))
  before
}

// Every edit goes through here, so a refused one changes nothing, and any other can be undone.
fn App.change(edit self, house: House) {
  claim if fails { identical(self, old self) }

  if house == @house { return }
  before = @replace_house(house)
  @past.push(before)
  @future.clear()
}

pub fn App.undo(edit self) {
  earlier = @past.pop() else fail Refusal.nothing_to_undo
  later = @replace_house(earlier)
  @future.push(later)
}

pub fn App.redo(edit self) {
  later = @future.pop() else fail Refusal.nothing_to_redo
  earlier = @replace_house(later)
  @past.push(earlier)
}

// Returns the positions of things along an axis, which the cursor doesn't step over.
fn App.landmarks(self, axis: Axis) -> List<Int> {
  line = @cursor.point().across(axis)
  var marks = List<Int>()
  for wall in @house.walls {
    if wall.axis != axis { marks.push(wall.line) }
    if wall.axis == axis and wall.line == line { marks.extend([wall.from, wall.to]) }
  }

  for column in @house.columns {
    if column.point().across(axis) == line { marks.push(column.point().along(axis)) }
  }

  for opening in @house.openings {
    if opening.axis == axis and opening.line == line { marks.push(opening.start) }
  }

  if @anchor is some(anchor) { marks.push(anchor.point().along(axis)) }
  marks
}

pub type Stride = step | jump | exactly(Number)

// A step goes to the next line of the 20 cm module, unless there's a landmark on the way. A jump
// goes to the next landmark. `sign` is 1 for east or south, and -1 for west or north.
pub fn App.move(edit self, axis: Axis, sign: i8, stride: Stride) {
  here = @cursor.point().along(axis)
  step = half_length - (here * sign).floor_mod(half_length)
  to_landmark = @landmarks(axis).map(mark => (mark - here) * sign).filter(ahead => ahead > 0).min()
  distance = match stride {
    :step => min(step, to_landmark else step)
    :jump => to_landmark else step
    :exactly(length) => Int(length)
  }

  there = here + sign * distance
  if there.abs() > house.plot_reach { fail Refusal.off_plot }
  if there % house.grid != 0 { fail Refusal.off_grid }

  spot = Spot.on(axis, GridLine(there), GridLine(@cursor.point().across(axis)))
  seen = @side_wall()
  if seen is some(wall) and not wall.passes(spot) { fail Refusal.wall_ends }
  (@cursor, @heading, @is_side_view) = (spot, axis, seen is not none)
}

// Starts a wall, or ends one and starts the next. Ending a wall where it began stops drawing.
pub fn App.draw_wall(edit self) {
  if @anchor == @cursor { return @stop_drawing() }
  if @anchor is not none {
    @change(drawing.with_wall(@house, @sketch() else fail Refusal.crooked))
  }

  (@anchor, @is_side_view) = (@cursor, false)
}

pub fn App.stop_drawing(edit self) { @anchor = none }

pub fn App.add_column(edit self) {
  @change(House { ..@house, columns: @house.columns + [@cursor] })
}

pub fn App.add_opening(edit self, kind: OpeningKind, typed_width: Number?) {
  wall = @wall() else fail Refusal.no_wall
  var width: Width? = none
  if typed_width is some(typed) {
    if typed % house.grid != 0 { fail Refusal.off_grid }
    width = Width.of(typed) else fail Refusal.no_such_opening
  }

  opening = drawing.new_opening(@house, kind, wall, @cursor, width)
  @change(House { ..@house, openings: @house.openings + [opening] })
  @stop_drawing()
}

// The cursor follows the opening, so that the next key still applies to it.
pub fn App.adjust_opening(edit self, by: Adjustment) {
  index = drawing.opening_at(@house, @cursor) else fail Refusal.no_opening
  if by.slide % house.grid != 0 or by.widen % house.grid != 0 { fail Refusal.off_grid }
  if by.sill != 0 and @house.openings[index].kind is not :window { fail Refusal.no_sill }

  opening = drawing.adjusted(@house.openings[index], by) else fail Refusal.no_such_opening
  @change(drawing.with_opening(@house, index, opening))
  @point_at(opening)
}

// Erases the wall under the one that's being drawn, or else the smallest thing at the cursor.
pub fn App.erase(edit self) {
  var changed = copy @house
  if @anchor is not none and @anchor != @cursor {
    changed = drawing.without_wall(changed, @sketch() else fail Refusal.crooked)
  } else if drawing.opening_at(changed, @cursor) is some(index) {
    _ = changed.openings.remove(index)
  } else if drawing.column_at(changed, @cursor) is some(index) {
    _ = changed.columns.remove(index)
  } else {
    changed = drawing.without_wall(changed, @wall() else fail Refusal.no_wall)
  }

  @change(changed)
  @stop_drawing()
}

pub fn App.add_courses(edit self, count: i32) {
  courses = CourseCount.of(@house.courses + count) else fail Refusal.no_such_height
  @change(House { ..@house, courses })
}

pub fn App.switch_thickness(edit self) {
  @change(House { ..@house, thickness: if @house.thickness == 20 { 15 } else { 20 } })
}

// Makes the course that's shown a ring beam, or blocks again.
pub fn App.switch_ring_beam(edit self) {
  var ring_beams = @house.ring_beams.filter(course => course != @course)
  if not @house.is_ring_beam(@course) { ring_beams.push(Course(@course)) }
  @change(House { ..@house, ring_beams: ring_beams.sorted() })
}

const usual_bearing = 20

pub fn App.switch_lintels(edit self) {
  @change(House { ..@house, bearing: if @house.bearing is none { usual_bearing } else { none } })
}

// This turns lintels on, if they're off.
pub fn App.set_bearing(edit self, length: Number) {
  if length % house.grid != 0 { fail Refusal.off_grid }
  bearing = Bearing.of(length) else fail Refusal.no_such_bearing
  @change(House { ..@house, bearing })
}

// Returns the layout, for a command that has nothing to do without blocks.
pub fn App.laid_walls(self) -> Frozen<Layout> {
  :laid(laid) = @outcome else fail Refusal.not_laid
  if @house.walls.is_empty() { fail Refusal.no_walls }
  laid
}

pub fn App.offer_nudges(edit self) {
  laid = @laid_walls()
  if Tally.of_house(laid).cuts() == 0 { fail Refusal.no_cuts }

  @open_offer(Offer.for_layout(laid) else fail Refusal.no_nudges)
}

// Lists the nudges, with the cursor on the chosen one's opening.
pub fn App.open_offer(edit self, offer: Offer) {
  @point_at(offer.nudges[offer.chosen].before)
  (@dialog, @anchor) = (:offer(offer), none)
}

pub fn App.take_nudge(edit self, nudge: Nudge) {
  // Nothing changes but that one opening.
  claim if succeeds {
    @house == House { ..old @house, openings: @house.openings }
      and @house.openings == (old @house.openings).with_item_at(nudge.index, nudge.after)
  }

  @change(drawing.with_opening(@house, nudge.index, nudge.after))
  @point_at(nudge.after)
}

pub fn App.take_all_nudges(edit self, offer: Offer) {
  claim if succeeds { nudges.is_nudged(old @house, @house, offer.nudges) }
  claim if fails { identical(self, old self) }

  @change(nudges.with_nudges(@house, offer.batch.nudges))
  @point_at(@house.openings[offer.nudges[0].index])
  @notice = :news(offers.batch_report(offer.batch))
}

fn App.point_at(edit self, opening: Opening) {
  (@cursor, @heading) = (Spot.on(opening.axis, opening.start, opening.line), opening.axis)
}

// Stops at the floor and at the top.
pub fn App.climb(edit self, count: i32) { @course = (@course + count).clamp(0, @house.courses - 1) }

// Nothing calls this. It's only here for its claim to be proved, and is written as a function since
// the rule is about three commands in a row.
//
// If taking them all changed the house, one undo puts it back, and one redo does it all again.
pub fn taking_all_is_one_edit(take app: App, offer: Offer) -> Bool {
  claim if succeeds { result }

  before = copy app.house
  app.take_all_nudges(offer)
  after = copy app.house
  if after == before { return true }

  app.undo() catch Refusal(_) { return false }
  if app.house != before { return false }
  app.redo() catch Refusal(_) { return false }
  app.house == after
}
