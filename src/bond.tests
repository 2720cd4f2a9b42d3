import ./examples { north }

fn plain(length: Cm) -> Panel { Panel { span: Span { start: 0, end: length }, courses: 12 } }

fn crossing(start: Cm, our_turn: Turn) -> Crossing {
  Crossing { span: Span { start, end: start + 20 }, our_turn }
}

fn lengths(panel: Panel, course: Int) -> List<Int> {
  bond = panel.best_bond() else panic("the panel has no bond")
  panel.pieces(bond, course).map(piece => piece.length())
}

fn cuts(panel: Panel, course: Int) -> Int {
  lengths(panel, course).count(length => BlockKind.of_length(length) is :cut)
}

test "a wall on the module is a running bond, with halves only at its ends" {
  expect [lengths(plain(120), 0), lengths(plain(120), 1)].sorted()
    == [[20, 40, 40, 20], [40, 40, 40]]
  expect [lengths(plain(100), 0), lengths(plain(100), 1)].sorted() == [[20, 40, 40], [40, 40, 20]]
}

test "a wall off the module has one cut in each course" {
  panel = plain(each(110, 115, 130, 135))
  expect cuts(panel, 0) == 1 and cuts(panel, 1) == 1
}

test "a plain wall takes a second cut to avoid a sliver" {
  expect lengths(plain(each(45, 65, 85, 105)), each(0, 1)).all(length => length >= 10)
  expect lengths(plain(5), 0) == [5]
}

test "a corner is left to the other wall in every second course" {
  panel = Panel { ..plain(120), crossings: [crossing(0, :first), crossing(100, :first)] }
  expect lengths(panel, 0) == [40, 40, 40] and lengths(panel, 1) == [40, 40]
}

test "a T is bonded with two three-quarter blocks" {
  panel = Panel { ..plain(180), crossings: [crossing(80, :second)] }
  expect lengths(panel, 0) == [40, 40, 40, 40] and lengths(panel, 1) == [20, 40, 30, 30, 40, 20]
}

test "a door interrupts the pattern, and a future doorway splits it" {
  ends = [crossing(0, :first), crossing(180, :first)]
  door = Panel { ..plain(200), crossings: ends, openings: [north(:door, 60, 80)] }
  expect lengths(door, 0) == [40, 20, 20, 40] and lengths(door, 11) == [40, 40, 40, 40]

  doorway = Panel { ..door, openings: [north(:future_doorway, 60, 80)] }
  expect lengths(doorway, 0) == [40, 20, 20, 40, 20, 20, 40]
}

test "concrete interrupts the pattern in its own course" {
  ends = [crossing(0, :first), crossing(180, :first)]
  pours = [Pour { span: Span { start: 60, end: 130 }, course: 2 }]
  panel = Panel { ..plain(200), crossings: ends, pours }
  expect lengths(panel, 2) == [40, 20, 30, 40] and lengths(panel, 4) == [40, 40, 40, 40, 40]
}

test "the pattern is chosen so that concrete leaves no sliver" {
  course = each(10, 11)
  panel = Panel { ..plain(240), pours: [Pour { span: Span { start: 45, end: 155 }, course }] }
  expect lengths(panel, course) == [20, 25, 25, 40, 20]
}

test "two corners 5 cm apart can't be bonded" {
  panel = Panel { ..plain(45), crossings: [crossing(0, :first), crossing(25, each(Turn.all))] }
  expect panel.best_bond() is none
}

// Returns every way to fill from `start` to `end` with pieces, as the positions of its joints.
fn every_pattern(start: Int, end: Int) -> List<List<Int>> {
  var found: List<List<Int>> = if end - start <= 40 { [[]] } else { [] }
  for joint in start + 5..min(start + 45, end) by 5 {
    for rest in every_pattern(joint, end) { found.push([joint] + rest) }
  }

  found
}

// A sliver counts as three cuts.
fn cut_score(pieces: [Int]) -> Int {
  pieces.sum(length => if length == 5 { 3 } else if length % 20 == 0 { 0 } else { 1 })
}

fn score_of_joints(joints: [Int], length: Int) -> Int {
  edges = [0] + joints + [length]
  cut_score(List.filled_by(joints.size + 1, at => edges[at + 1] - edges[at]))
}

test "trying every pair of patterns finds no fewer cuts" {
  length = each(1..=13) * 5
  patterns = every_pattern(0, length).filter(joints => joints.size <= 3)
  var best = 99
  for first in patterns {
    for second in patterns {
      if first.all(low => second.all(high => (low - high).abs() >= 10)) {
        best = min(best, score_of_joints(first, length) + score_of_joints(second, length))
      }
    }
  }

  expect cut_score(lengths(plain(length), 0) + lengths(plain(length), 1)) == best
}
