// A house with all of its blocks and concrete in place, and the rules that they have to obey.
//
// The screen, the counts and the printed sheets all start from a Layout, and the only way to get
// one is to pass the inspection here. It looks only at rectangles on the ground, so it shares
// nothing with the search that proposes them.
import ./geometry { Axis, Rect, Side, Span, has_area }
import ./house { Bearing, Distance, House, Opening, Spot, Wall, grid, half_length, whole_length }

// Joints in neighboring courses are at least a quarter of a block apart.
pub const min_lap = 10

pub type BlockKind = whole | half | cut

pub fn BlockKind.of_length(length: Int) -> BlockKind {
  if length == whole_length { :whole } else if length == half_length { :half } else { :cut }
}

// `area` includes half a joint at each end. `axis` is the direction that the block lies in.
pub data Block { axis: Axis, area: Rect }

pub fn Block.span(self) -> Span { @area.along(@axis) }

pub fn Block.length(self) -> Int {
  claim result == match @axis {
    :east_west => @area.x.end - @area.x.start
    :north_south => @area.y.end - @area.y.start
  }

  @span().length()
}

pub fn Block.kind(self) -> BlockKind {
  claim (result is :whole) == (@length() == 40) and (result is :half) == (@length() == 20)

  BlockKind.of_length(@length())
}

pub type Layout {
  pub readonly house: House,
  pub readonly courses: List<List<Block>>,
  // What's poured in each course, apart from the columns.
  pub readonly concrete: List<List<Rect>>,
}
  claim @courses.size == @house.courses
  claim @concrete.size == @house.courses
  claim every course, blocks in @courses {
    leaves_no_gap(@house, course, blocks, @concrete[course])
  }
  claim every course, blocks in @courses { stops_at_concrete(blocks, @concrete[course]) }
  claim every course, poured in @concrete { is_poured_in_place(@house, course, poured) }
  claim every poured in @concrete { is_poured_once(poured) }
  claim every course, poured in @concrete { bridges_openings(@house, course, poured) }
  claim every course, blocks in @courses { stays_in_place(@house, course, blocks) }
  claim every blocks in @courses { lies_along_walls(@house, blocks) }
  claim every blocks in @courses { shares_no_place(blocks) }
  claim every course, blocks in @courses { frees_doorways(@house, course, blocks) }
  claim every upper in 1..@courses.size {
    is_staggered(@house, upper, @courses[upper - 1], @courses[upper])
  }
  claim every upper in 1..@courses.size { interlocks(@house, @courses[upper - 1], @courses[upper]) }
  claim every upper in 1..@courses.size {
    takes_turns(
      @house,
      upper,
      @courses[upper - 1],
      @courses[upper],
      @concrete[upper - 1],
      @concrete[upper],
    )
  }

// Returns the blocks that stand in a wall, including those of other walls that run through it.
pub fn Layout.blocks_in(self, wall: Wall, course: Size) -> List<Block> {
  claim every block: Block {
    result.has(block)
      == (@courses[course].has(block) and block.area.overlaps(@house.wall_area(wall)))
  }

  @courses[course].filter(block => block.area.overlaps(@house.wall_area(wall)))
}

// Returns each unbroken stretch of concrete in a wall, including the squares that it shares.
pub fn Layout.concrete_in(self, wall: Wall, course: Size) -> List<Span> {
  inside = @concrete[course].filter(area => area.overlaps(@house.wall_area(wall)))
  geometry.merged(inside.map(area => area.along(wall.axis)))
}

// Taking out the infill opens all of each future doorway, and makes no hole anywhere else.
pub proof fn infill_is_the_doorway(laid: Layout, course: Size, block: Block, x: Int, y: Int) {
  require course < laid.courses.size, laid.courses[course].has(block), block.area.has(x, y)

  claim laid.house.is_infill(block.area, course) == any opening in laid.house.openings {
    opening.kind is :future_doorway
      and opening.sill <= course < opening.head
      and laid.house.opening_area(opening).has(x, y)
  }
}

pub spec fn is_in_wall(house: House, x: Int, y: Int) -> Bool {
  any wall in house.walls { house.wall_area(wall).has(x, y) }
}

spec fn is_kept_clear(house: House, course: Int, x: Int, y: Int) -> Bool {
  (any column in house.columns { house.square(column).has(x, y) })
    or any opening in house.openings {
      opening.kind is :door | :window
        and opening.sill <= course < opening.head
        and house.opening_area(opening).has(x, y)
    }
}

pub spec fn is_poured(poured: [Rect], x: Int, y: Int) -> Bool {
  any area in poured { area.has(x, y) }
}

spec fn leaves_no_gap(house: House, course: Int, blocks: [Block], poured: [Rect]) -> Bool {
  every x: Int, y: Int {
    if is_in_wall(house, x, y) and not is_kept_clear(house, course, x, y) {
      is_poured(poured, x, y) or any block in blocks { block.area.has(x, y) }
    }
  }
}

spec fn stops_at_concrete(blocks: [Block], poured: [Rect]) -> Bool {
  every block in blocks {
    every x: Int, y: Int { not (block.area.has(x, y) and is_poured(poured, x, y)) }
  }
}

// No concrete is outside the walls, in a column or in any kind of opening.
spec fn is_poured_in_place(house: House, course: Int, poured: [Rect]) -> Bool {
  every area in poured {
    has_area(area) and every x: Int, y: Int {
      if area.has(x, y) { is_solid(house, course, x, y) }
    }
  }
}

// This is why concrete is counted only once where walls meet.
spec fn is_poured_once(poured: [Rect]) -> Bool {
  every i in 0..poured.size {
    every j in 0..i {
      every x: Int, y: Int { not (poured[i].has(x, y) and poured[j].has(x, y)) }
    }
  }
}

// While lintels are on, there's concrete all over each opening that ends just below this course.
spec fn bridges_openings(house: House, course: Int, poured: [Rect]) -> Bool {
  every opening in house.openings {
    if opening.head == course and house.bearing is some(bearing) {
      is_all_poured(poured, house.opening_area(opening))
        and every side in opening.sides() { reaches_out(house, poured, opening, side, bearing) }
    }
  }
}

pub spec fn is_all_poured(poured: [Rect], area: Rect) -> Bool {
  every x: Int, y: Int {
    if area.has(x, y) { is_poured(poured, x, y) }
  }
}

// The concrete goes on for the whole bearing, or until the solid wall stops.
pub spec fn reaches_out(
  house: House,
  poured: [Rect],
  opening: Opening,
  side: Side,
  bearing: Bearing,
) -> Bool {
  every distance in 0..bearing {
    (any area in poured { area.contains(slice(house, opening, side, distance)) })
      or any nearer in 0..=distance {
        point = opening.beside(side, nearer)
        not is_solid(house, opening.head, point.x, point.y)
      }
  }
}

// Returns one centimeter of the wall beside an opening, through its whole thickness.
pub fn slice(house: House, opening: Opening, side: Side, distance: Distance) -> Rect {
  start = opening.beside(side, distance).along(opening.axis)
  house.strip(opening.axis, opening.line, Span { start, end: start + 1 })
}

spec fn stays_in_place(house: House, course: Int, blocks: [Block]) -> Bool {
  every block in blocks {
    5 <= block.length() <= 40
      and block.area.across(block.axis).length() == house.thickness
      and every x: Int, y: Int {
        if block.area.has(x, y) {
          is_in_wall(house, x, y) and not is_kept_clear(house, course, x, y)
        }
      }
  }
}

// The sheets tell a wall's own blocks from another wall's by their `axis`.
spec fn lies_along_walls(house: House, blocks: [Block]) -> Bool {
  every block in blocks {
    any wall in house.walls {
      wall.axis == block.axis and house.wall_area(wall).contains(block.area)
    }
  }
}

// This is why a corner is counted only once, though it belongs to two walls.
spec fn shares_no_place(blocks: [Block]) -> Bool {
  every i in 0..blocks.size {
    every j in 0..i {
      every x: Int, y: Int { not (blocks[i].area.has(x, y) and blocks[j].area.has(x, y)) }
    }
  }
}

// No block is partly inside a future doorway and partly outside it.
spec fn frees_doorways(house: House, course: Int, blocks: [Block]) -> Bool {
  every opening in house.openings {
    if opening.kind is :future_doorway and opening.sill <= course < opening.head {
      every block in blocks {
        house.opening_area(opening).contains(block.area)
          or not house.opening_area(opening).overlaps(block.area)
      }
    }
  }
}

// Two blocks meet at `at`, and it isn't the side of a future doorway. One may belong to another
// wall. Beside a column or an opening there's only one block, so those are left out too.
spec fn is_joint(house: House, wall: Wall, course: Int, blocks: [Block], at: Int) -> Bool {
  (any block in blocks {
    block.area.overlaps(house.wall_area(wall)) and block.area.along(wall.axis).end == at
  })
    and (any block in blocks {
      block.area.overlaps(house.wall_area(wall)) and block.area.along(wall.axis).start == at
    })
    and not any opening in house.openings {
      opening.kind is :future_doorway
        and opening.sill <= course < opening.head
        and house.wall_holds(wall, opening)
        and (at == opening.start or at == opening.start + opening.width)
    }
}

spec fn is_staggered(house: House, upper: Int, below: [Block], above: [Block]) -> Bool {
  every wall in house.walls {
    every low: Int, high: Int {
      if is_joint(house, wall, upper - 1, below, low)
          and is_joint(house, wall, upper, above, high) {
        low - high >= 10 or high - low >= 10
      }
    }
  }
}

// Where two walls meet without a column, the blocks there belong to each in turn.
spec fn interlocks(house: House, below: [Block], above: [Block]) -> Bool {
  every spot in house.bonded_junctions() {
    every low in below {
      every high in above {
        if low.area.overlaps(house.square(spot)) and high.area.overlaps(house.square(spot)) {
          low.axis != high.axis
        }
      }
    }
  }
}

// There's wall here that may be tied to its neighbors, and not a column or any kind of opening.
pub spec fn is_solid(house: House, course: Int, x: Int, y: Int) -> Bool {
  is_in_wall(house, x, y)
    and not is_kept_clear(house, course, x, y)
    and not any opening in house.openings {
      opening.sill <= course < opening.head and house.opening_area(opening).has(x, y)
    }
}

// Wherever there's solid wall just outside a side of the junction, one of the blocks `inside` it
// reaches out there if that's the wall along `axis`, and none does if it's the other wall.
spec fn runs_through(house: House, course: Int, inside: [Block], spot: Spot, axis: Axis) -> Bool {
  (every x in [spot.x - 1, spot.x + house.thickness] {
    if is_solid(house, course, x, spot.y) { is_laid(inside, x, spot.y) == (axis is :east_west) }
  })
    and every y in [spot.y - 1, spot.y + house.thickness] {
      if is_solid(house, course, spot.x, y) { is_laid(inside, spot.x, y) == (axis is :north_south) }
    }
}

spec fn is_laid(blocks: [Block], x: Int, y: Int) -> Bool {
  any block in blocks { block.area.has(x, y) }
}

// Where two walls meet without a column, they take turns to run through. Unlike `interlocks`, this
// goes by the blocks' shapes alone, since a half block is square whichever way it's said to lie.
spec fn takes_turns(
  house: House,
  upper: Int,
  below: [Block],
  above: [Block],
  poured_below: [Rect],
  poured_above: [Rect],
) -> Bool {
  every spot in house.bonded_junctions() {
    (has_turn(house, upper - 1, below, poured_below, spot, :east_west)
        and has_turn(house, upper, above, poured_above, spot, :north_south))
      or (has_turn(house, upper - 1, below, poured_below, spot, :north_south)
        and has_turn(house, upper, above, poured_above, spot, :east_west))
  }
}

// Concrete that fills a junction stands in for the block of either wall.
pub spec fn has_turn(
  house: House,
  course: Int,
  blocks: [Block],
  poured: [Rect],
  spot: Spot,
  axis: Axis,
) -> Bool {
  inside = blocks.filter(block => block.area.overlaps(house.square(spot)))
  runs_through(house, course, inside, spot, axis)
    or any area in poured { area.contains(house.square(spot)) }
}

pub type Defect =
  | wrong_height
  | gap
  | misplaced
  | overlap
  | misplaced_concrete
  | poured_twice
  | not_bridged
  | doorway_tied
  | joints_line_up
  | not_interlocked

// Fails with a Defect unless these courses, from the floor up, obey every rule.
pub fn Layout.inspected(
  take house: House,
  take courses: List<List<Block>>,
  take concrete: List<List<Rect>>,
) -> Layout {
  claim if succeeds { result.house == old house and result.courses == old courses }
  claim if succeeds { result.concrete == old concrete }

  if courses.size != house.courses or concrete.size != house.courses { fail Defect.wrong_height }
  for course, poured in concrete {
    if not has_concrete_in_place(house, course, poured) { fail Defect.misplaced_concrete }
    if not has_none_poured_twice(poured) { fail Defect.poured_twice }
    if not has_bridges(house, course, poured) { fail Defect.not_bridged }
  }

  for course, blocks in courses {
    if not has_no_gap(house, course, blocks, concrete[course]) { fail Defect.gap }
    if not has_none_in_concrete(blocks, concrete[course]) { fail Defect.overlap }
    if not has_none_misplaced(house, course, blocks) { fail Defect.misplaced }
    if not has_no_overlap(blocks) { fail Defect.overlap }
    if not has_free_doorways(house, course, blocks) { fail Defect.doorway_tied }
  }

  for upper in 1..courses.size {
    (below, above) = (courses[upper - 1][..], courses[upper][..])
    if not has_laps(house, upper, below, above) { fail Defect.joints_line_up }
    if not has_interlocks(house, upper, below, above, concrete[upper - 1], concrete[upper]) {
      fail Defect.not_interlocked
    }
  }

  Layout { house, courses, concrete }
}

fn clear_areas(house: House, course: Int) -> List<Rect> {
  open =
    house.openings.filter(opening => not opening.kind.is_filled and opening.is_in_course(course))
  house.columns.map(column => house.square(column))
    + open.map(opening => house.opening_area(opening))
}

fn has_concrete_in_place(house: House, course: Int, poured: [Rect]) -> Bool {
  claim if result { is_poured_in_place(house, course, poured) }

  poured.all(
    area => area.x.length() > 0
      and area.y.length() > 0
      and house.walls.any(wall => house.wall_area(wall).contains(area))
      and not house.columns.any(column => house.square(column).overlaps(area))
      and not house.openings.any(
        opening => opening.is_in_course(course) and house.opening_area(opening).overlaps(area)
      )
  )
}

fn has_none_poured_twice(poured: [Rect]) -> Bool {
  claim if result { is_poured_once(poured) }

  for at, area in poured {
    if poured[..at].any(other => other.overlaps(area)) { return false }
  }

  true
}

fn has_bridges(house: House, course: Int, poured: [Rect]) -> Bool {
  claim if result { bridges_openings(house, course, poured) }

  bearing = house.bearing else return true
  house.openings.all(
    opening => opening.head != course
      or (is_covered(house.opening_area(opening), poured)
        and opening.sides().all(side => has_reach(house, poured, opening, side, bearing)))
  )
}

fn has_reach(house: House, poured: [Rect], opening: Opening, side: Side, bearing: Bearing) -> Bool {
  claim if result { reaches_out(house, poured, opening, side, bearing) }

  for distance in 0..bearing {
    if not poured.any(area => area.contains(slice(house, opening, side, distance))) {
      point = opening.beside(side, distance)
      return not has_solid_wall(house, opening.head, point.x, point.y)
    }
  }

  true
}

fn has_none_in_concrete(blocks: [Block], poured: [Rect]) -> Bool {
  claim if result { stops_at_concrete(blocks, poured) }

  blocks.all(block => not poured.any(area => area.overlaps(block.area)))
}

fn has_no_gap(house: House, course: Int, blocks: [Block], poured: [Rect]) -> Bool {
  claim if result { leaves_no_gap(house, course, blocks, poured) }

  parts = clear_areas(house, course) + poured + blocks.map(block => block.area)
  house.walls.all(wall => is_covered(house.wall_area(wall), parts))
}

// Looks at the area one square of the grid at a time.
fn is_covered(area: Rect, parts: [Rect]) -> Bool {
  claim if result {
    every x: Int, y: Int {
      if area.has(x, y) {
        any part in parts { part.has(x, y) }
      }
    }
  }

  nearby = parts.filter(part => part.overlaps(area))
  var left = Int(area.x.start)
  while left < area.x.end {
    // Everything to the west of `left` is covered.
    invariant every x: Int, y: Int {
      if area.has(x, y) and x < left {
        any part in parts { part.has(x, y) }
      }
    }

    var top = Int(area.y.start)
    while top < area.y.end {
      invariant every x: Int, y: Int {
        if area.has(x, y) and left <= x < left + grid and y < top {
          any part in parts { part.has(x, y) }
        }
      }

      (right, bottom) = (left + grid, top + grid)
      if not nearby.any(part => part.has(left, top) and part.has(right - 1, bottom - 1)) {
        return false
      }

      top = bottom
    }

    left += grid
  }

  true
}

fn has_none_misplaced(house: House, course: Int, blocks: [Block]) -> Bool {
  claim if result { stays_in_place(house, course, blocks) }
  claim if result { lies_along_walls(house, blocks) }

  clear = clear_areas(house, course)
  blocks.all(
    block => grid <= block.length() <= whole_length
      and block.area.across(block.axis).length() == house.thickness
      and house.walls.any(
        wall => wall.axis == block.axis and house.wall_area(wall).contains(block.area)
      )
      and not clear.any(area => area.overlaps(block.area))
  )
}

fn has_no_overlap(blocks: [Block]) -> Bool {
  claim if result { shares_no_place(blocks) }

  for at, block in blocks {
    if blocks[..at].any(other => other.area.overlaps(block.area)) { return false }
  }

  true
}

fn has_free_doorways(house: House, course: Int, blocks: [Block]) -> Bool {
  claim if result { frees_doorways(house, course, blocks) }

  house.openings.all(opening => {
    area = house.opening_area(opening)
    not (opening.kind.is_filled and opening.is_in_course(course))
      or blocks.all(block => area.contains(block.area) or not area.overlaps(block.area))
  })
}

fn joints(house: House, wall: Wall, course: Int, blocks: [Block]) -> List<Int> {
  claim every at: Int {
    if is_joint(house, wall, course, blocks, at) { result.has(at) }
  }

  spans = blocks
    .filter(block => block.area.overlaps(house.wall_area(wall)))
    .map(block => block.area.along(wall.axis))
  doorways = house.openings.filter(
    opening => opening.kind.is_filled
      and opening.is_in_course(course)
      and house.wall_holds(wall, opening)
  )
  spans
    .map(span => Int(span.end))
    .filter(
      at => spans.any(span => span.start == at)
        and not doorways.any(doorway => doorway.span().has_edge(at))
    )
}

fn has_laps(house: House, upper: Int, below: [Block], above: [Block]) -> Bool {
  claim if result { is_staggered(house, upper, below, above) }

  house.walls.all(wall => {
    (lows, highs) = (joints(house, wall, upper - 1, below), joints(house, wall, upper, above))
    lows.all(low => highs.all(high => (low - high).abs() >= min_lap))
  })
}

fn has_interlocks(
  house: House,
  upper: Int,
  below: [Block],
  above: [Block],
  poured_below: [Rect],
  poured_above: [Rect],
) -> Bool {
  claim if result { interlocks(house, below, above) }
  claim if result {
    takes_turns(house, upper, below, above, poured_below, poured_above)
  }

  house.bonded_junctions().all(spot => {
    lows = below.filter(low => low.area.overlaps(house.square(spot)))
    highs = above.filter(high => high.area.overlaps(house.square(spot)))
    is_low_poured = poured_below.any(area => area.contains(house.square(spot)))
    is_high_poured = poured_above.any(area => area.contains(house.square(spot)))
    lows.all(low => highs.all(high => low.axis != high.axis))
      and Axis.all.any(
        axis => (is_low_poured or is_run_through(house, upper - 1, lows, spot, axis))
          and (is_high_poured or is_run_through(house, upper, highs, spot, axis.other()))
      )
  })
}

// `inside` has the blocks that reach into the junction.
fn is_run_through(house: House, course: Int, inside: [Block], spot: Spot, axis: Axis) -> Bool {
  claim result == runs_through(house, course, inside, spot, axis)

  sides: [(Axis, Int, Int); 4] = [
    (:east_west, spot.x - 1, spot.y),
    (:east_west, spot.x + house.thickness, spot.y),
    (:north_south, spot.x, spot.y - 1),
    (:north_south, spot.x, spot.y + house.thickness),
  ]
  sides.all(
    ((side, x, y)) => inside.any(block => block.area.has(x, y)) == (side == axis)
      or not has_solid_wall(house, course, x, y)
  )
}

// Whether this point is in a wall, and not in a column or any kind of opening.
pub fn has_solid_wall(house: House, course: Int, x: Int, y: Int) -> Bool {
  claim result == is_solid(house, course, x, y)

  house.walls.any(wall => house.wall_area(wall).has(x, y))
    and not house.columns.any(column => house.square(column).has(x, y))
    and not house.openings.any(
      opening => opening.is_in_course(course) and house.opening_area(opening).has(x, y)
    )
}
