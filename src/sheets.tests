import ./examples { Example, room, with_cut_door }
import ./geometry { Span }
import ./house { House, Opening }
import ./mason { lay_out }
import ./paper { centimeters, rows_under, words_of }
import ./typing { app_after }

test "each course has a sheet, and each wall a side view" {
  printed = page(lay_out(with_cut_door), "casa")
  expect printed.text().count("<svg class='plan'") == 12
    and printed.text().count("<svg class='side'") == 4
  expect words_of(printed).contains("Hilada 12 de 12")
  expect words_of(printed).contains("D1 puerta door A 1.00 0.90 0.00 2.20")
}

test "a house's name can't add markup" {
  expect not page(lay_out(with_cut_door), "<script>").text().contains("<script>")
}

test "each column of numbers is under its own heading" {
  sheets = paper.printed(Example.busy(20).laid())
  expect (sheets[0].tables + sheets[1].tables).map(table => table[0].join(" | ")) == [
    "Block Block | Se usan Used | Reserva Spare | Pedir Order",
    "Hilada Course | Enteros Whole | Medios Half | Cortes Cut | Enteros usados hasta aquí Wholes used so far | Medios usados hasta aquí Halves used so far",
    "Pieza Piece | Cortar a Cut to | De un block From a | Cantidad Count",
    "Vano Opening | Muro Wall | Desde el extremo oeste o norte From its west or north end | Ancho Width | Desde la altura From height | Hasta la altura To height",
  ]
}

test "an opening is measured from the end of its own wall" {
  expect paper.printed(Example.busy(20).laid())[1].tables[0][1..] == [
    ["D1 puerta door", "A", "0.60", "0.90", "0.00", "1.40"],
    ["W2 ventana window", "B", "0.90", "0.80", "0.60", "1.20"],
    ["F3 puerta futura future doorway", "C", "0.70", "0.90", "0.00", "1.00"],
    ["W4 ventana window", "A", "3.00", "0.60", "0.80", "1.60"],
  ]
}

test "measuring from the table of openings puts each where it was drawn" (example: Example) {
  laid = example.laid()
  house = laid.house
  rows = rows_under(paper.printed(laid)[1], "Vano Opening")
  expect rows.size == house.openings.size
  for number, opening in house.openings {
    [title, name, distance, width, sill, head] = rows[number] else panic("an opening has six cells")
    wall = house.walls.first_where(wall => house.wall_name(wall) == name) else panic("no such wall")
    start = house.wall_area(wall).along(wall.axis).start + centimeters(distance)
    span = Span { start, end: start + centimeters(width) }
    expect house.strip(wall.axis, wall.line, span) == house.opening_area(opening)
    expect centimeters(sill) == 20 * opening.sill and centimeters(head) == 20 * opening.head
    expect title.starts_with("{house.opening_name(number)} ")
  }
}

test "the sheets explain the F if there's a future doorway" (example: Example) {
  laid = example.laid()
  expect paper.printed(laid)[1].lines.any(line => line.contains("Don't tie the blocks marked F"))
    == laid.house.openings.any(opening => opening.kind is :future_doorway)
}

test "each kind of block, a column and an opening are filled differently" {
  printed = page(lay_out(with_cut_door), "casa")
  fills = ["whole", "half", "cut", "column", "crossing", "opening"].map(class => {
    rule = printed.text().cut_text("rect.{class} \{ fill: ").1 else panic("it has no fill")
    Text(rule.split_in(ascii_set("; ")).first() else "")
  })

  expect Set.of(fills).size == fills.size
}

test "concrete is hatched, as nothing else is" {
  printed = page(lay_out(House { ..with_cut_door, bearing: 20 }), "casa")
  expect printed.text().contains("rect.concrete \{ fill: url(#hatching)")
  expect printed.text().count("url(") == 1 and printed.text().count("<pattern id='hatching'") == 1
}

test "with neither lintels nor ring beams, the sheets leave all concrete to the engineer" (
  example: Example,
) {
  laid = example.laid()
  has_neither = laid.house.bearing is none and laid.house.ring_beams.is_empty()
  printed = page(laid, "casa")
  expect printed.text().contains("Lintels, ring beams, steel and concrete follow") == has_neither
  expect ["m³", "hatching", "Steel, mortar"].all(
    text => printed.text().contains(text) != has_neither
  )
}

test "turning lintels off gives the sheets that the house had before" {
  [before, after] = ["100→d", "100→dL.3LL"].map(
    typed => page(app_after(room(400, 300), typed).laid_walls(), "casa").into_text()
  ) else panic("there are two")
  expect after == before
}
