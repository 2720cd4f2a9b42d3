// What has to be checked with the engineer: the untied places, and the lintels' warnings.
import markup
import ../geometry { Side, meters }
import ../house { House }
import ../lintels { Warning }
import ../ties { UntiedPlace }
import ./elements { Table, both, paragraph, row }

table spanish_side(side: Side) -> Str {
  :west  => "oeste"
  :east  => "este"
  :north => "norte"
  :south => "sur"
}

fn side_name(side: Side) -> Html { both(spanish_side(side), side.name) }

pub fn untied_table(house: House, places: [UntiedPlace]) -> Html {
  rows = places.map(place => untied_row(house, place))
  advice = both(
    "Aquí ningún block amarra un muro con el otro. Revise estos lugares con el ingeniero antes de construir.",
    "No block ties one wall to the other here. Check these places with the engineer before you build.",
  )
  Table {
    title: both("Lugares sin amarre", "Untied places"),
    intro: paragraph(advice),
    columns: [
      ("Muro interrumpido", "Interrupted wall"),
      ("Llega al muro", "Meets wall"),
      ("Lo interrumpe", "Interrupted by"),
      ("Primera hilada", "First course"),
      ("Última hilada", "Last course"),
      ("Lado del encuentro", "Side of the junction"),
    ],
    rows,
  }.html()
}

fn untied_row(house: House, place: UntiedPlace) -> Html {
  (wall, other) = place.wall_names(house)
  obstacle: Html = match place.obstacle {
    :opening(index) => "{house.opening_name(index)}"
    :column(_) => both("castillo", "column")
  }

  row("{wall}", ["{other}", obstacle, "{place.bottom + 1}", "{place.top}", side_name(place.side)])
}

pub fn untied_line(house: House, place: UntiedPlace) -> Html {
  (wall, other) = place.wall_names(house)
  (spanish, english): (Text, Text) = match place.obstacle {
    :opening(index) => (house.opening_name(index), house.opening_name(index))
    :column(_) => ("un castillo", "a column")
  }

  line = both(
    "Sin amarre: muro {wall} con muro {other}, por {spanish} al {spanish_side(place.side)}.",
    "Not tied: wall {wall} at wall {other}, by {english} to the {place.side.name}.",
  )
  paragraph(line)
}

pub fn warning_table(house: House) -> Html {
  bearing = meters(house.bearing else return "")
  rows = lintels.warnings(house).map(warning => warning_row(house, warning))
  advice = both(
    "El apoyo debe ser de {bearing} m a cada lado. Revise estos vanos con el ingeniero antes de construir.",
    "The bearing should be {bearing} m on each side. Check these openings with the engineer before you build.",
  )
  Table {
    title: both("Avisos de cerramientos", "Lintel warnings"),
    intro: paragraph(advice),
    columns: [
      ("Vano por revisar", "Opening to check"),
      ("Aviso", "Warning"),
      ("Lado", "Side"),
      ("Apoyo, en metros", "Bearing, in meters"),
    ],
    rows,
  }.html()
}

fn warning_row(house: House, warning: Warning) -> Html {
  values: List<Html> = match warning.shortfall {
    :no_lintel => [both("sin cerramiento", "no lintel"), "", ""]
    :short_bearing(side, length) => [
      both("apoyo corto", "short bearing"),
      side_name(side),
      "{meters(length)}",
    ]
  }

  row("{house.opening_name(warning.opening)}", values)
}
