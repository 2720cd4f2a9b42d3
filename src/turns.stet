// Decides which wall runs through each junction first. A list of turns has one for each of the
// house's bonded junctions, and says in which turn its east-west wall runs through it.
//
// There are two stages. `easy_turns` looks for the least effort, and `bonded_turns` then mends any
// panel that's left with no bond, or finds the junction at fault.
part of mason

// Returns turns that take little effort, though they may leave some panels with no bond.
fn Mason.easy_turns(edit self, sites: [Site], junction_count: Size) -> List<Turn> {
  var turns = @rough_turns(sites, junction_count)
  @polish_turns(sites, edit turns)

  // Don't extend the swap to houses with no concrete, even to save a cut. Only the drawing is
  // saved, so a different search would give different blocks to a house that may be half built.
  has_concrete = sites.any(site => not site.panel.pours.is_empty())
  if has_concrete { @try_swapped_turns(sites, edit turns) }
  turns
}

// Estimates the effort of the part of a panel from one crossing to the next, as if they were its
// two corners.
fn Mason.effort_of_bay(edit self, panel: Panel, at: Int, second_turn: Turn) -> Int {
  crossings = [
    Crossing { ..panel.crossings[at], our_turn: :first },
    Crossing { ..panel.crossings[at + 1], our_turn: second_turn },
  ]

  // Where the wall goes on past two close crossings, the laps beyond them can rule a turn out.
  span = crossings[0].span.joined(crossings[1].span)
  wider = Span {
    start: max(span.start - min_lap, panel.span.start),
    end: min(span.end + min_lap, panel.span.end),
  }

  if @bond_of(Panel { span: wider, courses: 2, crossings }) is none { return effort_of_no_bond }

  openings = panel.openings.filter(opening => span.contains(opening.span()))
  pours = panel.pours.filter(pour => span.overlaps(pour.span))
  @effort(Panel { span, courses: panel.courses, openings, crossings, pours })
}

// Two neighboring junctions, and the effort that's saved if they have the same turn. It's negative
// if they should differ.
data Link { first: Int, second: Int, saving: Int }

// Grants the links in order of what they save. Around a room, the last link is already decided by
// the others, so if one has to lose, it's the one that matters least.
fn Mason.rough_turns(edit self, sites: [Site], junction_count: Size) -> List<Turn> {
  var links = List<Link>()
  for site in sites {
    for at in 0..site.junctions.size - 1 {
      saving = @effort_of_bay(site.panel, at, :second) - @effort_of_bay(site.panel, at, :first)
      links.push(Link { first: site.junctions[at], second: site.junctions[at + 1], saving })
    }
  }

  var turns = List.filled(junction_count, Turn.first)
  var groups = List.filled_by(junction_count, junction => Int(junction))
  for link in links.sorted_by(link => -link.saving.abs()) {
    (kept, merged) = (groups[link.first], groups[link.second])
    if kept == merged { continue }

    must_flip = (turns[link.first] == turns[link.second]) != (link.saving >= 0)
    for junction in 0..junction_count {
      if groups[junction] != merged { continue }
      groups[junction] = kept
      if must_flip { turns[junction] = turns[junction].other() }
    }
  }

  turns
}

// Flips single junctions for as long as that helps, since a bay is only an estimate of its panel.
fn Mason.polish_turns(edit self, sites: [Site], edit turns: [Turn]) {
  var has_improved = true
  while has_improved {
    has_improved = false
    for junction in 0..turns.size {
      before = @effort_around(junction, sites, turns)
      turns[junction] = turns[junction].other()
      if @effort_around(junction, sites, turns) < before {
        has_improved = true
      } else {
        turns[junction] = turns[junction].other()
      }
    }
  }
}

// Concrete makes it matter which pattern falls in its course, and swapping a wall's two patterns
// takes a flip of every junction at once.
fn Mason.try_swapped_turns(edit self, sites: [Site], edit turns: List<Turn>) {
  var swapped = turns.map(turn => turn.other())
  @polish_turns(sites, edit swapped)
  if @total_effort(sites, swapped) < @total_effort(sites, turns) { turns = swapped }
}

fn Mason.total_effort(edit self, sites: [Site], turns: [Turn]) -> Int {
  var effort = 0
  for site in sites { effort += @effort(site.panel_with(turns)) }
  effort
}

fn Mason.effort_around(edit self, junction: Int, sites: [Site], turns: [Turn]) -> Int {
  var effort = 0
  for site in sites {
    if site.junctions.has(junction) { effort += @effort(site.panel_with(turns)) }
  }

  effort
}

// Changes the turns until every panel has a bond, or fails with Stuck. Each panel with no bond gets
// a search of its own, so that separate troubles don't multiply.
fn Mason.bonded_turns(
  edit self,
  sites: [Site],
  junctions: [Spot],
  take turns: List<Turn>,
) -> List<Turn> {
  for at, site in sites {
    if @bond_of(site.panel_with(turns)) is not none { continue }
    turns = @workable_turns(sites[..at + 1], turns)
      else match @find_junction_at_fault(sites[..at], site, turns) {
        :at_fault(junction) => fail Stuck { wall: site.wall, junction: junctions[junction] }
        :bonded_after_all(found) => found
      }
  }

  turns
}

// The search below could take forever on a house that has no bond at all.
const max_attempts = 300

// Returns the nearest turns that give every panel a bond. Three junctions within a block of each
// other can need several flips at once.
fn Mason.workable_turns(edit self, sites: [Site], turns: [Turn]) -> List<Turn>? {
  var queue: List<List<Turn>> = [turns], seen = Set.of(queue)
  for attempt in 0..max_attempts {
    candidate = copy try queue.get(attempt)
    stuck =
      sites.first_where(site => @bond_of(site.panel_with(candidate)) is none) else return candidate
    for junction in stuck.junctions {
      var next = candidate
      next[junction] = next[junction].other()
      if seen.add(next) { queue.push(next) }
    }
  }

  none
}

type Finding = at_fault(junction: Int) | bonded_after_all(turns: List<Turn>)

// Gives a site its junctions one at a time, and blames the one that leaves no bond. That needn't be
// one of the closest two, since some close junctions can be bonded. These smaller searches may also
// reach a bond that one large search gave up on.
fn Mason.find_junction_at_fault(
  edit self,
  earlier: [Site],
  site: Site,
  take turns: List<Turn>,
) -> Finding {
  // From the far end, each new junction is the first that the search tries to flip.
  for at, junction in reverse site.junctions {
    panel = Panel { ..site.panel, crossings: site.panel.crossings[at..] }
    so_far = Site { wall: site.wall, panel, junctions: site.junctions[at..] }
    turns = @workable_turns(earlier + [so_far], turns) else return :at_fault(junction)
  }

  :bonded_after_all(turns)
}
