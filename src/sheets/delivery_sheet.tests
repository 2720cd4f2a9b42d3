import ../examples { Example, north, room, with_cut_door }
import ../house { House }
import ../mason { lay_out }
import ../paper { counted, words_of }
import ../sheets { page }

test "the first sheet has the order, the running counts and the cuts" {
  text =
    words_of(page(lay_out(House { ..room(400, 300), openings: [north(:door, 100, 100)] }), "casa"))
  expect text.contains("Entero, 20 × 20 × 40 cm Whole 387 20 407")
  expect text.contains("Medio, 20 × 20 × 20 cm Half 11 1 12")
  expect text.contains(" 2 32 1 0 64 2 ") and text.contains(" 12 35 0 0 387 11 ")
  expect text.contains("No block has to be cut")
}

test "a cut is listed with the length to saw, which leaves room for its joint" {
  expect words_of(page(lay_out(with_cut_door), "casa"))
    .contains("10 9 cm medio / half 6 30 29 cm entero / whole 5")
}

// Returns the lengths of the pieces that each course's plan draws.
fn drawn_lengths(laid: Layout) -> List<List<Int>> {
  paper.course_sheets(laid).map(
    sheet => sheet.drawings
      .filter(drawing => drawing.class == "plan")
      .flat_map(plan => plan.shapes.filter(shape => shape.class is "whole" | "half" | "cut"))
      .map(shape => shape.area.x.length() * shape.area.y.length() / laid.house.thickness)
  )
}

fn cells(numbers: [Int]) -> List<Text> { numbers.map(number => "{number}") }

fn order_cells(used: Int) -> List<Text> {
  spare = (used + 19) / 20
  cells([used, spare, used + spare])
}

test "the first sheet orders a block for every piece in the drawings" (example: Example) {
  laid = example.laid()
  [order, by_course, ..] = paper.printed(laid)[0].tables else panic("a table is missing")
  var rows = List<List<Text>>(), long = 0, short = 0
  for index, lengths in drawn_lengths(laid) {
    long += lengths.count(length => length > 20)
    short += lengths.count(length => length <= 20)
    [wholes, halves, cuts] = counted(laid.courses[index])
    rows.push(cells([index + 1, wholes, halves, cuts, long, short]))
  }

  expect by_course[1..] == rows
  expect order[1..] == [
    ["Entero, {laid.house.thickness} × 20 × 40 cm Whole"] + order_cells(long),
    ["Medio, {laid.house.thickness} × 20 × 20 cm Half"] + order_cells(short),
  ]
}

test "the cut list has every cut piece in the drawings, and no other" (example: Example) {
  laid = example.laid()
  drawn = drawn_lengths(laid).join([])
  var rows = List<List<Text>>()
  for length in [5, 10, 15, 25, 30, 35] {
    count = drawn.count(other => other == length)
    source = if length < 20 { "medio / half" } else { "entero / whole" }
    if count > 0 {
      rows.push(["{length}", "{length - 1} cm", source, "{count}"])
    }
  }

  first = paper.printed(laid)[0]
  expect first.tables[2..].flat_map(table => copy table[1..]) == rows
  expect first.lines.any(line => line.contains("No block has to be cut")) == rows.is_empty()
}
