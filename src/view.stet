// What the screen shows.
import extra/term_ui as ui
import extra/tui { Key, Run, Style }
import ./app { App }
import ./cells
import ./delivery { Delivery, Tally }
import ./drawing
import ./geometry { meters }
import ./house { House, course_height }
import ./layout { Layout }
import ./lintels
import ./nudges { Nudge }
import ./numbers { TypedNumber }
import ./offers { Offer }
import ./plan_picture { Scene }
import ./refusals { Refusal }
import ./side_picture
import ./ties

const heading_style = Style { bold: true }
const key_style = Style { color: :cyan, bold: true }
const warning_style = Style { color: :red, bold: true }

// Calls `handle` once for each key, with whether Shift is held. Keys such as Ctrl-C keep their
// usual meanings.
pub fn on_key(handle: fn(Key, Bool)) {
  ui.intercept_keys(event => {
    :key(key, mods) = event else return false
    if mods is not :plain | :shift { return false }
    handle(key, mods.has_shift)
    true
  })
}

pub fn on_paste(handle: fn(Str)) {
  ui.intercept_keys(event => {
    :paste(text) = event else return false
    handle(text)
    true
  })
}

pub fn show(app: App) {
  ui.row(height: :fill, () => {
    ui.panel(title(app), width: :fill, height: :fill, () => picture(app))
    ui.panel("Blocks", width: :fixed(22), height: :fill, padding: (1, 0), () => {
      warnings = untied_lines(app) + lintel_lines(app)
      for line in warnings { warning_line(line) }
      counts(app, has_warnings: not warnings.is_empty())
    })
  })

  if app.dialog is some(:offer(offer)) { return offer_panel(app, offer) }

  status_line(app)
  for line in hints(app) { key_line(line) }
  if app.dialog is some(:help) { help_dialog() }
}

fn title(app: App) -> Text {
  if app.side_wall() is some(wall) {
    return "Wall {app.house.wall_name(wall)}, seen from the {if wall.axis is :east_west { "south" } else { "west" }}"
  }

  (low, high) = (meters(app.course * course_height), meters((app.course + 1) * course_height))
  "Course {app.course + 1} of {app.house.courses}, {low} to {high} m, {app.house.thickness} cm thick"
}

fn picture(app: App) {
  if app.side_wall() is some(wall) and app.outcome is :laid(laid) {
    return ui.canvas(
      (edit frame) => side_picture.draw(edit frame, laid, wall, app.course, app.cursor, app.zoom)
    )
  }

  scene = Scene {
    house: app.house,
    course: app.course,
    blocks: app.blocks(),
    concrete: app.concrete(),
    cursor: app.cursor,
    sketch: app.sketch(),
    zoom: app.zoom,
  }

  ui.canvas((edit frame) => plan_picture.draw(edit frame, scene))
}

// These aren't on the status line, which has no room for them and often says something else.
fn untied_lines(app: App) -> List<Text> {
  places = ties.untied_places(app.house)
  if places.is_empty() { return [] }

  here = places.first_where(place => match place.obstacle {
    :opening(index) => drawing.opening_at(app.house, app.cursor) == index
    :column(index) => drawing.column_at(app.house, app.cursor) == index
  })

  name: Text = match here?.obstacle {
    some(:opening(index)) => "{app.house.opening_name(index)} is not tied"
    some(:column(_)) => "Column is not tied"
    none => ""
  }

  [places.size.with_noun("untied place", "untied places"), name]
}

fn lintel_lines(app: App) -> List<Text> {
  warnings = lintels.warnings(app.house)
  if warnings.is_empty() { return [] }

  opening = drawing.opening_at(app.house, app.cursor)
  here = warnings.first_where(warning => opening == warning.opening).map(warning => {
    name = app.house.opening_name(warning.opening)
    match warning.shortfall {
      :no_lintel => "{name} has no lintel"
      :short_bearing(_, _) => "{name} short bearing"
    }
  })

  // The panel is too narrow for a third digit and both words.
  plural = if warnings.size < 100 { "lintel warnings" } else { "warnings" }
  [warnings.size.with_noun("lintel warning", plural), here else ""]
}

fn counts(app: App, has_warnings: Bool) {
  match app.outcome {
    :laid(_) if app.house.walls.is_empty() => {
      ui.text("Press w to start a wall, move with the arrows, and press Enter at each corner.")
    }
    :laid(laid) => block_counts(app, laid, has_warnings)
    :stuck(stuck) => {
      ui.text("Wall {app.house.wall_name(stuck.wall)} can't be bonded.", style: warning_style)
      ui.text("Other walls meet it too close together, at")
      ui.text("x {meters(stuck.junction.x)}, y {meters(stuck.junction.y)}.")
      ui.text("Move one, or put a column there.")
    }
  }
}

fn block_counts(app: App, laid: Layout, has_warnings: Bool) {
  // At 80 × 24, warnings leave no spare rows if there's also a list of nudges or a key to concrete.
  is_offering = app.dialog is some(:offer(_))
  is_tight = has_warnings and (is_offering or laid.house.uses_concrete())

  ui.label("This course", style: heading_style)
  tally_lines(Tally.of(laid.courses[app.course]))
  if not is_tight { ui.label("") }
  ui.label("All courses", style: heading_style)
  total = Tally.of_house(laid)
  tally_lines(total)
  if total.cuts() > 0 and not laid.house.openings.is_empty() and not (is_tight and is_offering) {
    key_line(["n looks for nudges"])
  }

  if not is_tight { ui.label("") }

  order = Delivery.of(laid)
  ui.label("Order, {delivery.spare_percent}% spare", style: heading_style)
  count_line(Run { text: "[__]", style: cells.block_style(:whole) }, "whole", order.wholes.total())
  count_line(Run { text: "[]", style: cells.block_style(:half) }, "half", order.halves.total())
  if is_tight and is_offering { return }

  if not is_tight { ui.label("") }
  ui.label("□ whole  ▫ half")
  concrete_key(laid.house)
}

// This also tells of the two settings, whichever course is shown.
fn concrete_key(house: House) {
  var names = List<Text>()
  if house.bearing is some(bearing) { names.push("lintels, {bearing} cm") }
  beams = house.ring_beam_courses()
  if not beams.is_empty() { names.push(beams.size.with_noun("ring beam", "ring beams")) }
  for name in names {
    ui.styled_text(
      [Run { text: "##", style: cells.concrete_style }, Run { text: " {name}" }],
      wraps: false,
    )
  }
}

fn tally_lines(tally: Tally) {
  count_line(Run { text: "[__]", style: cells.block_style(:whole) }, "whole", tally.wholes)
  count_line(Run { text: "[]", style: cells.block_style(:half) }, "half", tally.halves)
  count_line(Run { text: "///", style: cells.block_style(:cut) }, "cut", tally.cuts())
}

fn count_line(sample: Run, name: Str, count: Int) {
  gap = " ".repeat(5 - sample.text.size)
  ui.styled_text(
    [sample, Run { text: "{gap}{name.pad_end(6)}{"{count}".pad_start(7)}" }],
    wraps: false,
  )
}

pub fn warning_line(message: Str) { ui.label(message, style: warning_style) }

// What fits beside its warning. A paste can be of any length.
const spoiled_number_width = 19

fn number_warning(number: TypedNumber) -> Text? {
  typed = try number.text
  match try number.mistake() {
    :spoiled => {
      end = typed.last_bytes(spoiled_number_width)
      shown = "{if end == typed { "" } else { "…" }}{end}"
      "{shown}_  That isn't a number. Backspace corrects it, Esc drops it."
    }
    :too_many_digits => "{typed}_  {Refusal.too_many_digits.message}"
  }
}

fn status_line(app: App) {
  // A notice mustn't hide this warning, so then there are two lines.
  warning = number_warning(app.number)
  if warning is some(message) { warning_line(message) }
  if app.notice is some(:warning(message)) { return warning_line(message) }
  if app.notice is some(:news(message)) { return ui.label(message, style: Style { color: :green }) }
  if warning is not none { return }

  subject = if app.number.text is some(typed) {
    "{typed}_  now press an arrow or a command"
  } else {
    cursor_subject(app)
  }

  ui.label("x {meters(app.cursor.x)}  y {meters(app.cursor.y)}   {subject}")
}

fn cursor_subject(app: App) -> Text {
  if app.sketch() is some(wall) {
    return "New wall, {meters(wall.to - wall.from)} m between axes"
  }

  if app.anchor is not none {
    return "New wall: move straight across or down from its start"
  }

  if drawing.opening_at(app.house, app.cursor) is some(index) {
    opening = app.house.openings[index]
    (sill, head) = (meters(opening.sill * course_height), meters(opening.head * course_height))
    return "{app.house.opening_name(index)}, {opening.kind.title}, {meters(opening.width)} m wide, {sill} to {head} m high"
  }

  if drawing.column_at(app.house, app.cursor) is not none { return "Column" }
  wall = app.wall() else return ""
  "Wall {app.house.wall_name(wall)}, {meters(wall.to - wall.from)} m between axes"
}

// Each hint is a key, a space and what the key does.
fn hints(app: App) -> [List<Text>; 2] {
  first: List<Text> = if app.anchor is not none {
    ["arrows move", "320→ go 320 cm", "Enter lay the wall", "x erase under it", "Esc stop"]
  } else if drawing.opening_at(app.house, app.cursor) is not none {
    ["arrows move", "<> slide", "-+ width", "sS sill", "tT top", "x erase"]
  } else {
    ["arrows move", "w wall", "c column", "d door", "v window", "f future doorway", "x erase"]
  }

  [
    first,
    [
      "[] course",
      if app.side_wall() is none { "e side view" } else { "e plan" },
      "z zoom",
      "n nudges",
      "p print",
      "u undo",
      "? help",
      "q quit",
    ],
  ]
}

fn key_line(line: [Text]) {
  var runs = List<Run>()
  for hint in line {
    (key, action) = hint.cut(' ')
    runs.push(Run { text: key, style: key_style })
    runs.push(Run { text: " {action else ""}  " })
  }

  tui.trim_row_end(edit runs)
  ui.styled_text(runs, wraps: false)
}

const offer_rows = 4

fn offer_panel(app: App, offer: Offer) {
  first = offer.chosen / offer_rows * offer_rows
  ui.panel(
    "Nudge {offer.chosen + 1} of {offer.nudges.size}. Check any change with the engineer",
    () => {
      for at in first..min(first + offer_rows, offer.nudges.size) {
        is_chosen = at == offer.chosen
        text = offers.nudge_text(app.house, offer.nudges[at])
        ui.label("{if is_chosen { "▸" } else { " " }} {text}", style: Style { reverse: is_chosen })
      }
    },
  )
  key_line(["↑↓ choose", "Enter take it", "a {offers.batch_hint(offer.batch)}", "Esc close"])
}

const help = [
  ("arrows", "move 20 cm, or with Shift to the next wall or opening"),
  ("320 →", "move exactly 320 cm. A number works with most keys"),
  ("3.20 →", "the same. A length with a . or a , is in meters"),
  ("w, Enter", "start a wall, or end it and start the next. Esc stops"),
  ("c", "put a reinforced column here"),
  ("d, v, f", "door, window, future doorway. 90 d is 90 cm wide"),
  ("< >  - +", "slide the opening, or change its width, by 5 cm"),
  ("s S  t T", "lower or raise its sill, or its top, by a course"),
  ("x", "erase what's here, or what's under a new wall"),
  ("n, a", "suggest nudges that would save cuts. a takes them all"),
  ("h H", "make the walls a course lower or higher"),
  ("b", "switch between blocks 20 and 15 cm thick"),
  ("R", "make this course a ring beam, or blocks again"),
  ("L", "lintels on or off. 30 L gives them a 30 cm bearing"),
  ("[ ], z", "show the course below or above. Zoom in, and back out"),
  ("e", "see this wall from the side, or go back to the plan"),
  ("p", "write sheets.html, to open in a browser and print"),
  ("u, r, q", "undo, redo, quit"),
]

fn help_dialog() {
  ui.dialog("help", "Keys. Press any key to go back", width: :fixed(70), () => {
    for (key, action) in help {
      ui.styled_text(
        [
          Run { text: "{key}{" ".repeat(10 - key.char_count())}", style: key_style },
          Run { text: action },
        ],
        wraps: false,
      )
    }
  })
}
