// Lays out a whole house: splits its walls into panels, decides which wall runs through each
// junction first, and has the result inspected.
import ./bond { Bond, Crossing, Panel, Pour, Turn }
import ./concrete
import ./geometry { Rect, Span }
import ./house { House, Spot, Wall }
import ./layout { Block, Layout, min_lap }

// No bond was found for `wall`, since `junction` is too close to another.
pub data Stuck { wall: Wall, junction: Spot }

// A panel's place in the house. `junctions` has an index into the house's bonded junctions for each
// of the panel's crossings.
data Site { wall: Wall, panel: Panel, junctions: List<Int> }

// Remembers each panel's bond, since the same panels come up again and again.
pub type Mason { bonds: Map<Panel, Bond?> = Map() }

pub fn Mason.new() -> Mason { Mason {} }

// Fails with a Flaw if the house is drawn wrong, and with Stuck if it has no bond.
pub fn lay_out(house: House) -> Layout {
  claim if succeeds { result.house == house }

  house.check()
  var mason = Mason.new()
  courses = mason.propose(house)
  Layout.inspected(house, courses, concrete.propose(house)) catch defect {
    panic("the blocks were laid wrong: {defect}")
  }
}

// Returns the blocks of each course of a checked house. They haven't been inspected.
pub fn Mason.propose(edit self, house: House) -> List<List<Block>> {
  (junctions, poured) = (house.bonded_junctions(), concrete.propose(house))
  sites = house.walls.flat_map(wall => sites_of(house, wall, junctions, poured))
  easy = @easy_turns(sites, junctions.size)
  turns = @bonded_turns(sites, junctions, easy)
  @place_blocks(house, sites, turns)
}

fn Mason.place_blocks(edit self, house: House, sites: [Site], turns: [Turn]) -> List<List<Block>> {
  var courses = List.filled(house.courses, List<Block>())
  for site in sites {
    (wall, panel) = (site.wall, site.panel_with(turns))
    bond = @bond_of(panel) else panic("the turns give every panel a bond")
    for course in 0..house.courses {
      for piece in panel.pieces(bond, course) {
        courses[course].push(Block {
          axis: wall.axis,
          area: house.strip(wall.axis, wall.line, piece),
        })
      }
    }
  }

  courses
}

fn Mason.bond_of(edit self, panel: Panel) -> Bond? {
  @bonds.get_or_insert_by(panel, () => panel.best_bond())
}

// More than any house takes, so that a panel with no bond loses to every panel that has one.
const effort_of_no_bond = 1_000_000_000_000

fn Mason.effort(edit self, panel: Panel) -> Int { @bond_of(panel)?.effort else effort_of_no_bond }

fn pours_in(house: House, wall: Wall, poured: [List<Rect>]) -> List<Pour> {
  var pours = List<Pour>()
  for course, areas in poured {
    for area in areas {
      if area.overlaps(house.wall_area(wall)) {
        pours.push(Pour { span: area.along(wall.axis), course })
      }
    }
  }

  pours
}

fn sites_of(house: House, wall: Wall, junctions: [Spot], poured: [List<Rect>]) -> List<Site> {
  (spots, openings) = (house.bonded_junctions_in(wall), house.openings_in(wall))
  pours = pours_in(house, wall, poured)
  house.wall_span(wall).without(house.column_spans(wall)).map(span => {
    inside = spots.filter(spot => span.contains(house.span_at(wall, spot)))
    panel = Panel {
      span,
      courses: house.courses,
      openings: openings.filter(opening => span.contains(opening.span())),
      crossings: inside.map(spot => Crossing { span: house.span_at(wall, spot), our_turn: :first }),
      pours: pours.filter(pour => span.overlaps(pour.span)),
    }

    indexes = inside.map(spot => Int(junctions.find(spot) else panic("it's one of the house's")))
    Site { wall, panel, junctions: indexes }
  })
}

// `turns` says, for each junction, in which turn its east-west wall runs through it.
fn Site.panel_with(self, turns: [Turn]) -> Panel {
  var panel = @panel
  for at, junction in @junctions {
    turn = turns[junction]
    panel.crossings[at].our_turn = if @wall.axis is :east_west { turn } else { turn.other() }
  }

  panel
}

// Returns turns that take little effort, though they may leave some panels with no bond.
fn Mason.easy_turns(edit self, sites: [Site], junction_count: Size) -> List<Turn> {
  var turns = @rough_turns(sites, junction_count)
  @polish_turns(sites, edit turns)

  // Don't extend the swap to houses with no concrete, even to save a cut. Only the drawing is
  // saved, so a different search would give different blocks to a house that may be half built.
  has_concrete = sites.any(site => not site.panel.pours.is_empty())
  if has_concrete { @try_swapped_turns(sites, edit turns) }
  turns
}

// Estimates the effort of the part of a panel from one crossing to the next, as if they were its
// two corners.
fn Mason.effort_of_bay(edit self, panel: Panel, at: Int, second_turn: Turn) -> Int {
  crossings = [
    Crossing { ..panel.crossings[at], our_turn: :first },
    Crossing { ..panel.crossings[at + 1], our_turn: second_turn },
  ]

  // Where the wall goes on past two close crossings, the laps beyond them can rule a turn out.
  span = crossings[0].span.joined(crossings[1].span)
  wider = Span {
    start: max(span.start - min_lap, panel.span.start),
    end: min(span.end + min_lap, panel.span.end),
  }

  if @bond_of(Panel { span: wider, courses: 2, crossings }) is none { return effort_of_no_bond }

  openings = panel.openings.filter(opening => span.contains(opening.span()))
  pours = panel.pours.filter(pour => span.overlaps(pour.span))
  @effort(Panel { span, courses: panel.courses, openings, crossings, pours })
}

// Two neighboring junctions, and the effort that's saved if they have the same turn. It's negative
// if they should differ.
data Link { first: Int, second: Int, saving: Int }

// Grants the links in order of what they save. Around a room, the last link is already decided by
// the others, so if one has to lose, it's the one that matters least.
fn Mason.rough_turns(edit self, sites: [Site], junction_count: Size) -> List<Turn> {
  var links = List<Link>()
  for site in sites {
    for at in 0..site.junctions.size - 1 {
      saving = @effort_of_bay(site.panel, at, :second) - @effort_of_bay(site.panel, at, :first)
      links.push(Link { first: site.junctions[at], second: site.junctions[at + 1], saving })
    }
  }

  var turns = List.filled(junction_count, Turn.first)
  var groups = List.filled_by(junction_count, junction => Int(junction))
  for link in links.sorted_by(link => -link.saving.abs()) {
    (kept, merged) = (groups[link.first], groups[link.second])
    if kept == merged { continue }

    must_flip = (turns[link.first] == turns[link.second]) != (link.saving >= 0)
    for junction in 0..junction_count {
      if groups[junction] != merged { continue }
      groups[junction] = kept
      if must_flip { turns[junction] = turns[junction].other() }
    }
  }

  turns
}

// Flips single junctions for as long as that helps, since a bay is only an estimate of its panel.
fn Mason.polish_turns(edit self, sites: [Site], edit turns: [Turn]) {
  var has_improved = true
  while has_improved {
    has_improved = false
    for junction in 0..turns.size {
      before = @effort_around(junction, sites, turns)
      turns[junction] = turns[junction].other()
      if @effort_around(junction, sites, turns) < before {
        has_improved = true
      } else {
        turns[junction] = turns[junction].other()
      }
    }
  }
}

// Concrete makes it matter which pattern falls in its course, and swapping a wall's two patterns
// takes a flip of every junction at once.
fn Mason.try_swapped_turns(edit self, sites: [Site], edit turns: List<Turn>) {
  var swapped = turns.map(turn => turn.other())
  @polish_turns(sites, edit swapped)
  if @total_effort(sites, swapped) < @total_effort(sites, turns) { turns = swapped }
}

fn Mason.total_effort(edit self, sites: [Site], turns: [Turn]) -> Int {
  var effort = 0
  for site in sites { effort += @effort(site.panel_with(turns)) }
  effort
}

fn Mason.effort_around(edit self, junction: Int, sites: [Site], turns: [Turn]) -> Int {
  var effort = 0
  for site in sites {
    if site.junctions.has(junction) { effort += @effort(site.panel_with(turns)) }
  }

  effort
}

// Changes the turns until every panel has a bond, or fails with Stuck. Each panel with no bond gets
// a search of its own, so that separate troubles don't multiply.
fn Mason.bonded_turns(
  edit self,
  sites: [Site],
  junctions: [Spot],
  take turns: List<Turn>,
) -> List<Turn> {
  for at, site in sites {
    if @bond_of(site.panel_with(turns)) is not none { continue }
    turns = @workable_turns(sites[..at + 1], turns)
      else match @find_junction_at_fault(sites[..at], site, turns) {
        :at_fault(junction) => fail Stuck { wall: site.wall, junction: junctions[junction] }
        :bonded_after_all(found) => found
      }
  }

  turns
}

// The search below could take forever on a house that has no bond at all.
const max_attempts = 300

// Returns the nearest turns that give every panel a bond. Three junctions within a block of each
// other can need several flips at once.
fn Mason.workable_turns(edit self, sites: [Site], turns: [Turn]) -> List<Turn>? {
  var queue: List<List<Turn>> = [turns], seen = Set.of(queue)
  for attempt in 0..max_attempts {
    candidate = copy try queue.get(attempt)
    stuck =
      sites.first_where(site => @bond_of(site.panel_with(candidate)) is none) else return candidate
    for junction in stuck.junctions {
      var next = candidate
      next[junction] = next[junction].other()
      if seen.add(next) { queue.push(next) }
    }
  }

  none
}

type Finding = at_fault(junction: Int) | bonded_after_all(turns: List<Turn>)

// Gives a site its junctions one at a time, and blames the one that leaves no bond. That needn't be
// one of the closest two, since some close junctions can be bonded. These smaller searches may also
// reach a bond that one large search gave up on.
fn Mason.find_junction_at_fault(
  edit self,
  earlier: [Site],
  site: Site,
  take turns: List<Turn>,
) -> Finding {
  // From the far end, each new junction is the first that the search tries to flip.
  for at, junction in reverse site.junctions {
    panel = Panel { ..site.panel, crossings: site.panel.crossings[at..] }
    so_far = Site { wall: site.wall, panel, junctions: site.junctions[at..] }
    turns = @workable_turns(earlier + [so_far], turns) else return :at_fault(junction)
  }

  :bonded_after_all(turns)
}
