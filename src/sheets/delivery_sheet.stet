// The first sheet: the blocks to order, the count for each course, and the pieces to cut.
import markup
import ../delivery { Delivery, Order, Tally }
import ../house { half_length }
import ../layout { Layout }
import ./elements { Table, both, paragraph, row }

pub fn delivery_tables(laid: Layout) -> Html {
  "{order_table(laid)}\n{course_table(laid)}\n{cut_table(laid)}"
}

fn count_row(title: Html, counts: [Int]) -> Html { row(title, counts.map(count => "{count}")) }

fn order_row(title: Html, order: Order) -> Html {
  count_row(title, [order.used, order.spare, order.total()])
}

fn order_table(laid: Layout) -> Html {
  (order, thickness) = (Delivery.of(laid), laid.house.thickness)
  Table {
    title: both("Entrega", "Delivery"),
    intro: "\n",
    columns: [("Block", "Block"), ("Se usan", "Used"), ("Reserva", "Spare"), ("Pedir", "Order")],
    rows: [
      order_row(both("Entero, {thickness} × 20 × 40 cm", "Whole"), order.wholes),
      order_row(both("Medio, {thickness} × 20 × 20 cm", "Half"), order.halves),
    ],
  }.html()
}

fn course_table(laid: Layout) -> Html {
  var rows = List<Html>(), wholes = 0, halves = 0
  for index, blocks in laid.courses {
    tally = Tally.of(blocks)
    wholes += tally.wholes_used()
    halves += tally.halves_used()
    rows.push(count_row("{index + 1}", [tally.wholes, tally.halves, tally.cuts(), wholes, halves]))
  }

  Table {
    title: both("Por hilada", "By course"),
    intro: "\n",
    columns: [
      ("Hilada", "Course"),
      ("Enteros", "Whole"),
      ("Medios", "Half"),
      ("Cortes", "Cut"),
      ("Enteros usados hasta aquí", "Wholes used so far"),
      ("Medios usados hasta aquí", "Halves used so far"),
    ],
    rows,
  }.html()
}

fn cut_table(laid: Layout) -> Html {
  var counts = Map<Int, Int>()
  for blocks in laid.courses {
    for block in blocks {
      if block.kind() is :cut { counts.increment(block.length()) }
    }
  }

  if counts.is_empty() {
    return paragraph(both("No hay que cortar ningún block.", "No block has to be cut."))
  }

  rows = counts.keys().sorted().map(length => {
    source = if length > half_length { "entero / whole" } else { "medio / half" }
    row("{length}", ["{length - 1} cm", "{source}", "{counts[length]}"])
  })

  Table {
    title: both("Cortes", "Cuts"),
    columns: [
      ("Pieza", "Piece"),
      ("Cortar a", "Cut to"),
      ("De un block", "From a"),
      ("Cantidad", "Count"),
    ],
    rows,
  }.html()
}
