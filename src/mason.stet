// Lays out a whole house: splits its walls into panels, has turns.stet decide how they interlock,
// places the blocks and has the result inspected.
part turns

import ./bond { Bond, Crossing, Panel, Pour, Turn }
import ./concrete
import ./geometry { Rect, Span }
import ./house { House, Spot, Wall }
import ./layout { Block, Layout, min_lap }

// No bond was found for `wall`, since `junction` is too close to another.
pub data Stuck { wall: Wall, junction: Spot }

// A panel's place in the house. `junctions` has an index into the house's bonded junctions for each
// of the panel's crossings.
data Site { wall: Wall, panel: Panel, junctions: List<Int> }

// Remembers each panel's bond, since the same panels come up again and again.
pub type Mason { bonds: Map<Panel, Bond?> = Map() }

pub fn Mason.new() -> Mason { Mason {} }

// Fails with a Flaw if the house is drawn wrong, and with Stuck if it has no bond.
pub fn lay_out(house: House) -> Layout {
  claim if succeeds { result.house == house }

  house.check()
  var mason = Mason.new()
  courses = mason.propose(house)
  Layout.inspected(house, courses, concrete.propose(house)) catch defect {
    panic("the blocks were laid wrong: {defect}")
  }
}

// Returns the blocks of each course of a checked house. They haven't been inspected.
pub fn Mason.propose(edit self, house: House) -> List<List<Block>> {
  junctions = house.bonded_junctions()
  sites = sites_of(house, junctions)
  easy = @easy_turns(sites, junctions.size)
  turns = @bonded_turns(sites, junctions, easy)
  @place_blocks(house, sites, turns)
}

fn Mason.place_blocks(edit self, house: House, sites: [Site], turns: [Turn]) -> List<List<Block>> {
  var courses = List.filled(house.courses, List<Block>())
  for site in sites {
    (wall, panel) = (site.wall, site.panel_with(turns))
    bond = @bond_of(panel) else panic("the turns give every panel a bond")
    for course in 0..house.courses {
      for piece in panel.pieces(bond, course) {
        courses[course].push(Block {
          axis: wall.axis,
          area: house.strip(wall.axis, wall.line, piece),
        })
      }
    }
  }

  courses
}

fn Mason.bond_of(edit self, panel: Panel) -> Bond? {
  @bonds.get_or_insert_by(panel, () => panel.best_bond())
}

// More than any house takes, so that a panel with no bond loses to every panel that has one.
const effort_of_no_bond = 1_000_000_000_000

fn Mason.effort(edit self, panel: Panel) -> Int { @bond_of(panel)?.effort else effort_of_no_bond }

fn pours_in(house: House, wall: Wall, poured: [List<Rect>]) -> List<Pour> {
  var pours = List<Pour>()
  for course, areas in poured {
    for area in areas {
      if area.overlaps(house.wall_area(wall)) {
        pours.push(Pour { span: area.along(wall.axis), course })
      }
    }
  }

  pours
}

fn sites_of(house: House, junctions: [Spot]) -> List<Site> {
  var indexes = Map<Spot, Int>()
  for index, spot in junctions { indexes[spot] = index }

  poured = concrete.propose(house)
  house.walls.flat_map(wall => sites_in(house, wall, indexes, poured))
}

fn sites_in(house: House, wall: Wall, indexes: Map<Spot, Int>, poured: [List<Rect>]) -> List<Site> {
  (spots, openings) = (house.bonded_junctions_in(wall), house.openings_in(wall))
  pours = pours_in(house, wall, poured)
  house.wall_span(wall).without(house.column_spans(wall)).map(span => {
    inside = spots.filter(spot => span.contains(house.span_at(wall, spot)))
    panel = Panel {
      span,
      courses: house.courses,
      openings: openings.filter(opening => span.contains(opening.span())),
      crossings: inside.map(spot => Crossing { span: house.span_at(wall, spot), our_turn: :first }),
      pours: pours.filter(pour => span.overlaps(pour.span)),
    }

    junctions = inside.map(spot => indexes.get(spot) else panic("each junction has an index"))
    Site { wall, panel, junctions }
  })
}

// `turns` says, for each junction, in which turn its east-west wall runs through it.
fn Site.panel_with(self, turns: [Turn]) -> Panel {
  var panel = @panel
  for at, junction in @junctions {
    turn = turns[junction]
    panel.crossings[at].our_turn = if @wall.axis is :east_west { turn } else { turn.other() }
  }

  panel
}
