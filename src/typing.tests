// Types into the editor, and reads back its screen. A Session runs the view with no terminal.
import extra/term_ui as ui
import ./app { App }
import ./delivery { Tally }
import ./examples { room }
import ./house { House }
import ./keys
import ./paper
import ./view

// The signs that tests write for keys, and what a terminal sends for each. Enter is \r.
const signs = [
  ("→", "\x1b[C"),
  ("←", "\x1b[D"),
  ("↑", "\x1b[A"),
  ("↓", "\x1b[B"),
  ("⇉", "\x1b[1;2C"),  // Shift and the right arrow
  ("⇞", "\x1b[5~"),    // Page Up
  ("⇟", "\x1b[6~"),    // Page Down
  ("⌦", "\x1b[3~"),    // Delete
  ("⌫", "\x7f"),       // Backspace
  ("⎋", "\x1b"),       // Esc
  ("«", "\x1b[200~"),  // the start of a paste
  ("»", "\x1b[201~"),  // the end of a paste
]

pub fn key_codes(typed: Str) -> Text {
  var codes = Text(typed)
  for (sign, code) in signs { codes = codes.replace(sign, code) }
  codes
}

// These keys draw README.md's 4 × 3 m room, and leave the cursor at its northwest corner.
pub const draw_room = "w400→\r300↓\r400←\r300↑\r⎋"

// Returns the screen afterward, at 80 × 24.
pub fn type_into(edit app: App, typed: Str) -> Text {
  var session = ui.Session.new((80, 24))
  session.send_keys(key_codes(typed), uses_alt: false)
  session
    .render((edit provider) => with ui.View = edit provider {
      view.on_key((key, has_shift) => { _ = keys.press(edit app, key, has_shift) })
      view.on_paste(text => keys.paste(edit app, text))
      view.show(app)
    })
    .text()
}

pub fn screen_after(house: House, typed: Str) -> Text {
  var app = App.new(house)
  type_into(edit app, typed)
}

pub fn app_after(house: House, typed: Str) -> App {
  var app = App.new(house)
  _ = type_into(edit app, typed)
  app
}

pub fn cuts_in(app: App) -> Int { Tally.of_house(app.laid_walls()).cuts() }

pub fn starts_and_widths(app: App) -> List<(Int, Int)> {
  app.house.openings.map(opening => (Int(opening.start), Int(opening.width)))
}

// Types into the room, and returns the lintels, the volumes and the warnings that its sheets list.
pub fn concrete_after(typed: Str) -> List<Text> {
  sheet = paper.printed(app_after(room(400, 300), typed).laid_walls())[1]
  ["Sobre los vanos Over openings", "Concreto Concrete", "Vano por revisar Opening to check"].map(
    heading => paper.rows_under(sheet, heading).map(row => Text(row.join(" ").trim())).join("; ")
  )
}
