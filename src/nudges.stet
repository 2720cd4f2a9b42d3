// Finds small changes to openings that would save cutting.
import ./bond { sliver_length }
import ./drawing { Adjustment }
import ./geometry { Span }
import ./house { House, Opening, Wall, grid, half_length }
import ./layout { Block, Layout }
import ./lintels { Warning }
import ./mason { Mason }

// Far enough to reach the 20 cm module in either direction.
const max_shift = 15
const max_widening = 10

// Changing the opening at `index` from `before` to `after` saves this many cuts in the whole house.
pub type Nudge {
  pub readonly index: Size,
  pub readonly before: Opening,
  pub readonly after: Opening,
  pub readonly saves: Int,
}
  claim @saves > 0
  // It's the same opening, in the same wall and at the same height.
  claim @after.kind == @before.kind and @after.axis == @before.axis and @after.line == @before.line
  claim @after.sill == @before.sill and @after.head == @before.head
  // It's never narrower, and neither side moves far.
  claim @before.width <= @after.width <= @before.width + 10
  claim -15 <= @after.start - @before.start <= 15
  claim -15 <= @after.start + @after.width - (@before.start + @before.width) <= 15

pub fn Nudge.slide(self) -> Int { @after.start - @before.start }
pub fn Nudge.widening(self) -> Int { @after.width - @before.width }

// Returns the nudges that save the most first. An opening has its best move, and also its best
// widening if that saves more. Each is worked out as if it were the only one taken.
pub fn suggest(laid: Layout) -> List<Nudge> {
  claim every nudge in result { laid.house.openings.get(nudge.index) == nudge.before }

  var mason = Mason.new(), nudges = List<Nudge>()
  waste = Waste.of(laid.courses)
  if waste.cuts == 0 { return nudges }

  for index in 0..laid.house.openings.size {
    found = helpful_nudges(edit mason, laid.house, index, waste)
    var saved = 0
    for may_widen in [false, true] {
      best = found
        .filter(nudge => may_widen or nudge.widening() == 0)
        .min_by(nudge => (-nudge.saves, nudge.widening(), nudge.slide().abs()))
      if best is some(nudge) and nudge.saves > saved {
        saved = nudge.saves
        nudges.push(nudge)
      }
    }
  }

  nudges.sorted_by(nudge => -nudge.saves)
}

// Nudges to take in one edit, and the cuts that they save together. `skipped` counts the openings
// whose best nudge isn't among them.
pub data Batch { nudges: List<Nudge>, saves: Int, skipped: Size }

// Returns each opening's best nudge, from a list that `suggest` made, apart from any that clash.
// Nudges that are harmless alone can do harm together, or undo each other's savings.
pub fn batch_of(laid: Layout, listed: [Nudge]) -> Batch {
  claim every nudge in result.nudges { listed.has(nudge) }

  var mason = Mason.new(), best = List<Nudge>(), taken = List<Nudge>(), saves = 0
  waste = Waste.of(laid.courses)
  for nudge in listed {
    if not has_opening(best, nudge.index) { best.push(nudge) }
    if has_opening(taken, nudge.index) { continue }

    saved = saved_together(edit mason, laid.house, copy taken + [nudge], waste) else continue
    if saved >= saves {
      taken.push(nudge)
      saves = saved
    }
  }

  // A later nudge can mend what an earlier one spoiled, and then none has to be skipped.
  if saved_together(edit mason, laid.house, best, waste) is some(saved) and saved >= saves {
    return Batch { nudges: best, saves: saved, skipped: 0 }
  }

  Batch { nudges: taken, saves, skipped: best.count(nudge => not taken.has(nudge)) }
}

fn has_opening(nudges: [Nudge], index: Size) -> Bool { nudges.any(nudge => nudge.index == index) }

// Returns none if these nudges would do what no single one may.
fn saved_together(edit mason: Mason, house: House, nudges: [Nudge], waste: Waste) -> Int? {
  var changed = house
  for nudge in nudges {
    if not respects_design(changed, nudge.before, nudge.after) { return none }
    changed.openings[nudge.index] = nudge.after
  }

  cuts_saved(edit mason, changed, lintels.warnings(house), waste)
}

// Nothing differs but openings, and each of those only by one of these nudges.
pub spec fn is_nudged(before: House, after: House, nudges: [Nudge]) -> Bool {
  after == House { ..before, openings: after.openings }
    and after.openings.size == before.openings.size
    and every index, opening in after.openings {
      opening == before.openings[index]
        or any nudge in nudges { nudge.index == index and nudge.after == opening }
    }
}

pub fn with_nudges(house: House, nudges: [Nudge]) -> House {
  claim is_nudged(house, result, nudges)

  var changed = house
  for nudge in nudges { changed.openings[nudge.index] = nudge.after }
  changed
}

data Waste { cuts: Int, slivers: Int }

fn Waste.of(courses: [List<Block>]) -> Waste {
  Waste {
    cuts: courses.sum(blocks => blocks.count(block => block.kind() is :cut)),
    slivers: courses.sum(blocks => blocks.count(block => block.length() == sliver_length)),
  }
}

fn helpful_nudges(edit mason: Mason, house: House, index: Size, waste: Waste) -> List<Nudge> {
  claim every nudge in result { house.openings.get(nudge.index) == nudge.before }

  (before, warnings) = (house.openings[index], lintels.warnings(house))
  var nudges = List<Nudge>()
  for widen in 0..=max_widening by grid {
    for slide in -max_shift..=max_shift - widen by grid {
      after =
        drawing.adjusted(before, Adjustment { slide: i32(slide), widen: i32(widen) }) else continue
      if not respects_design(house, before, after) { continue }

      changed = drawing.with_opening(house, index, after)
      saves = cuts_saved(edit mason, changed, warnings, waste) else continue
      if saves > 0 { nudges.push(Nudge { index, before, after, saves }) }
    }
  }

  nudges
}

// `warnings` and `waste` are the house's before it was changed. Returns none if it now can't be
// built or bonded, or has a shorter bearing or more slivers.
fn cuts_saved(edit mason: Mason, changed: House, warnings: [Warning], waste: Waste) -> Int? {
  changed.check() catch _ { return none }
  if not keeps_bearings(warnings, lintels.warnings(changed)) { return none }

  left = Waste.of(mason.propose(changed) catch _ { return none })
  if left.slivers <= waste.slivers { waste.cuts - left.cuts } else { none }
}

// Whether each bearing that's short afterward was at least as short before. Moving one opening can
// stop another's lintel, so these are the whole house's warnings.
fn keeps_bearings(before: [Warning], after: [Warning]) -> Bool {
  after.all(now => {
    :short_bearing(side, length) = now.shortfall else return true
    before.any(
      was => was.opening == now.opening
        and was.shortfall is :short_bearing(old_side, old_length)
        and old_side == side
        and old_length <= length
    )
  })
}

fn gap(a: Span, b: Span) -> Int { max(a.start - b.end, b.start - a.end) }

// The engineer counted on the wall beside an opening, and on any column that frames it. So a nudge
// doesn't pare a pier down to under half a block, or pull an opening away from its column.
fn respects_design(house: House, before: Opening, after: Opening) -> Bool {
  wall = house.wall_of(before)
  columns = house.column_spans(wall)
  columns.all(column => gap(column, before.span()) > 0 or gap(column, after.span()) == 0)
    and pier_ends(house, wall, before, columns)
      .all(end => gap(end, after.span()) >= min(gap(end, before.span()), half_length))
}

// Returns what a pier beside this opening could end at, apart from a column or what lies beyond
// one.
fn pier_ends(house: House, wall: Wall, opening: Opening, columns: [Span]) -> List<Span> {
  whole = house.wall_span(wall)
  others = house.openings_in(wall).filter(other => other != opening)
  ends = [whole.start, whole.end].map(at => Span { start: at, end: at })
    + house.bonded_junction_spans(wall)
    + others.map(other => other.span())
  ends.filter(end => not columns.any(column => end.joined(opening.span()).contains(column)))
}
