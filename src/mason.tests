// `lay_out` panics if the inspection finds anything, so each call of it here tests every rule.
import ./examples { across, down, north, packed, random_house, room, shifted, spot, with_concrete }
import ./house { Bearing, Flaw, GridLine, Opening }
import ./layout { BlockKind }

fn count(house: House, kind: BlockKind) -> Int {
  lay_out(house).courses.sum(blocks => blocks.count(block => block.kind() == kind))
}

test "a room on the module takes only whole blocks, and each corner only once" {
  (width, depth) = (GridLine(each(400, 420)), GridLine(each(300, 320)))
  for blocks in lay_out(room(width, depth)).courses {
    expect blocks.size == 2 * (width + depth) / 40 and blocks.all(block => block.kind() is :whole)
  }
}

test "15 cm blocks go around a room like a pinwheel, with no cuts" {
  expect count(House { ..room(400, 320), thickness: 15 }, :cut) == 0
}

test "a door on the module takes halves, and one off it takes cuts" {
  house = House { ..room(400, 300), openings: [north(:door, 100, 100)] }
  expect count(house, :cut) == 0 and count(house, :half) == 11
  expect count(House { ..house, openings: [north(:door, 110, 100)] }, :cut) == 22
}

test "a T takes a cut for each course, unless it has a column" {
  house = House { walls: room(400, 300).walls + [down(200, 0, 200)] }
  expect count(house, :cut) == 12
  expect count(House { ..house, columns: [spot(200, 0)] }, :cut) == 0
}

test "a ring beam has no blocks, and the walls go on taking turns above it" {
  laid = lay_out(House { ..room(400, 300), ring_beams: [4] })
  expect laid.courses[4].is_empty() and laid.courses[5] == laid.courses[3]
  expect laid.courses[6] == laid.courses[2] and laid.courses[6].size == 35
}

test "an empty plot has empty courses" { expect lay_out(House { courses: 2 }).courses == [[], []] }

test "a house that's drawn wrong isn't laid" {
  expect lay_out(House { columns: [spot(0, 0)] }) fails Flaw.column_off_wall
}

test "a step too small to bond is reported, and a column mends it" {
  house = House { walls: [across(0, 0, 100), down(100, 0, 25), across(25, 100, 200)] }
  expect lay_out(house) fails Stuck { wall: down(100, 0, 25), junction: spot(100, 0) }
  expect count(House { ..house, columns: [spot(100, 0)] }, :whole) > 0
}

fn is_tee(house: House, junction: Spot) -> Bool {
  house.walls.any(
    wall => wall.passes(junction) and wall.from < junction.point().along(wall.axis) < wall.to
  )
}

test "nothing is cut in a house on the module that has a column at each T" (seed: u32) {
  var house = House { ..random_house(seed, 20, 30), thickness: 20 }
  house.check() catch _ { return }  // Its walls were 15 cm thick, and some touch now.
  house.columns.extend(house.bonded_junctions().filter(junction => is_tee(house, junction)))
  expect count(house, :cut) == 0
}

// Whether some wall has two junctions without columns, and under 10 cm between them.
fn is_cramped(house: House) -> Bool {
  junctions = house.bonded_junctions()
  junctions.any(
    one => junctions.any(
      other => one != other
        and (one.x - other.x).abs() + (one.y - other.y).abs() < house.thickness + 10
    )
  )
}

test "any house is laid, unless its junctions are cramped" (seed: u32) {
  house = random_house(seed, 5, each(30, 100))
  _ = lay_out(house) catch _ {
    expect is_cramped(house)
    return
  }
}

test "a house that can be laid can be laid with any concrete" (seed: u32) {
  expect lay_out(packed(seed)) succeeds

  house = random_house(seed, 5, each(30, 60))
  _ = lay_out(house) catch _ { return }
  expect lay_out(with_concrete(house, seed)) succeeds
}

test "a lintel on the module takes no cuts, and one off it takes one at each end" {
  house = House { ..room(400, 300), openings: [north(:door, 100, 100)], bearing: 20 }
  expect lay_out(house).courses[11].sum(block => block.length()) == 1260
  expect count(house, :cut) == 0 and count(House { ..house, bearing: 30 }, :cut) == 2
}

test "a lintel takes the same cuts in an odd course as in an even one" {
  house = House { ..room(400, 320), thickness: each(15, 20), bearing: Bearing(each(20, 25, 35)) }
  start = GridLine(each(40, 100, 115))
  cuts = [4, 5].map(sill => {
    window = Opening { ..north(:window, start, 120), sill, head: sill + 6 }
    lay_out(House { ..house, openings: [window] }).courses
      .join([])
      .filter(block => block.kind() is :cut)
      .map(block => block.length())
      .sorted()
  })

  expect cuts[0] == cuts[1]
}

test "junctions in a close row are bonded" {
  seed: u32 = each(
    40,
    346,
    43342,
    44935,
    50672,
    52452,
    59789,
    63937,
    91109,
    93177,
    100787,
    104116,
    108415,
    124637,
  )
  expect lay_out(random_house(seed, 5, if seed % 2 == 0 { 30 } else { 100 })) succeeds
}

// These 15 cm walls can be bonded, but only after several junctions are flipped at once.
fn knot(x: GridLine) -> List<Wall> {
  [
    down(x + 100, 0, 130),
    across(0, x + 85, x + 100),
    across(70, x + 45, x + 100),
    down(x + 45, 0, 70),
    across(35, x + 45, x + 100),
    across(105, x + 45, x + 130),
    across(130, x + 45, x + 100),
    down(x + 70, 35, 70),
  ]
}

test "walls that can be bonded alone can be bonded three times over" {
  house = House { thickness: 15, courses: 6, walls: knot(0) }
  expect lay_out(house) succeeds
  expect lay_out(House { ..house, walls: knot(0) + knot(300) + knot(600) }) succeeds
}

test "concrete doesn't keep a knot from being bonded" (seed: u32) {
  expect lay_out(with_concrete(House { thickness: 15, courses: 6, walls: knot(0) }, seed)) succeeds
}

test "the wall that's named is the one that can't be bonded" {
  step = [across(500, 0, 100), down(100, 500, 540), across(520, 100, 200), across(540, 0, 100)]
  house = House { thickness: 15, courses: 6, walls: each<List<Wall>>([], knot(0)) + step }
  expect lay_out(house) fails Stuck { wall: down(100, 500, 540), .. }
}

// Returns a wall that others meet from each side in turn, these distances apart.
fn comb(distances: [Int]) -> House {
  var walls = List<Wall>(), x: GridLine = -60
  for at, distance in [0] + distances {
    x += distance
    walls.push(if at % 2 == 0 { down(x, 40, 100) } else { down(x, -20, 40) })
  }

  House { thickness: 15, courses: 2, walls: walls + [across(40, -100, x + 40)] }
}

fn with_columns(house: House, columns: [Spot]) -> House {
  House { ..house, columns: house.columns + columns }
}

fn stuck_in(house: House) -> Stuck? {
  _ = lay_out(house) catch Stuck(stuck) { return stuck }
  none
}

// Puts a column at each place that's given, until the house is laid. Returns those places.
fn columns_asked_for(house: House) -> List<Spot> {
  stuck = stuck_in(house) else return []
  place = stuck.junction
  junctions = house.bonded_junctions().filter(junction => stuck.wall.passes(junction))
  distances = junctions.map(other => (other.x - place.x).abs() + (other.y - place.y).abs())
  expect junctions.has(place) and distances.any(distance => 0 < distance <= 40)
  [place] + columns_asked_for(with_columns(house, [place]))
}

test "the place that's given is a junction that's within a block of another" (seed: u32) {
  expect columns_asked_for(random_house(seed, 5, 30)) succeeds
}

test "if one column can mend a wall, it's at the place that's given" (picks: [u8; 6]) {
  house = comb(picks.map(pick => [20, 20, 25, 30, 115][pick % 5]))
  if columns_asked_for(house).size <= 1 { return }
  for junction in house.bonded_junctions() {
    expect stuck_in(with_columns(house, [junction])) is not none
  }
}

test "close junctions that can be bonded aren't blamed for those that can't" {
  expect lay_out(comb([25, 220, 25])) succeeds
  expect columns_asked_for(comb([25, 100, 20, 100, 25])) == [spot(65, 40)]
  expect columns_asked_for(comb([20, 100, 25, 100, 20])) == [spot(185, 40), spot(-60, 40)]
}

type Part = knot | random(seed: u32)

fn stuck_wall(walls: [Wall]) -> Wall? { stuck_in(House { thickness: 15, courses: 6, walls })?.wall }

test "parts of a house that don't touch are bonded just as they are alone" (parts: [Part; 5]) {
  var walls = List<Wall>(), first_stuck: Wall? = none
  for at, part in parts {
    drawn = match part {
      :knot => House { walls: knot(0) }
      :random(seed) => random_house(seed, 5, 30)
    }

    added = shifted(drawn, GridLine(300 * at)).walls
    first_stuck = first_stuck else stuck_wall(added)
    walls.extend(added)
  }

  expect stuck_wall(walls) == first_stuck
}
