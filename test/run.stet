// Types into the built program, PROGRAM, on a terminal of its own, and checks what it draws. It
// follows the README's first house, and then grows it to fill the whole plot at the greatest
// height, with lintels and ring beams.
import exec
import io
import net
import settings
import tasks
import extra/tui

// Plays the program's output on `screen`, which is a terminal emulator, until that shows `text`.
fn wait_for(terminal: net.Conn, edit screen: tui.Pane, text: Str) {
  while not screen.frame(0).text().contains(text) {
    output = tasks.limit_waits(60s, () => terminal.next()) catch _ { none }
    _ = screen.push(output else panic("it didn't show {text}, but {screen.frame(0).text()}"))
  }
}

// Types the keys, in which an arrow stands for its key, and waits for the screen to show `text`.
fn press(terminal: net.Conn, edit screen: tui.Pane, keys: Str, text: Str) {
  var bytes = Text(keys)
  for (arrow, code) in [("↑", "\x1b[A"), ("↓", "\x1b[B"), ("→", "\x1b[C"), ("←", "\x1b[D")] {
    bytes = bytes.replace(arrow, code)
  }

  terminal.add(bytes.bytes)
  wait_for(terminal, edit screen, text)
}

fn main() {
  program = settings.program("PROGRAM") else panic("PROGRAM isn't set")
  options = exec.Start {
    input: :terminal,
    output: :terminal,
    rows: 24,
    columns: 80,
    input_permit: exec.any_input(),
  }

  :started(child) = exec.start("{program} casa/.", options) else panic("it didn't start")
  terminal = Exec.stream(child, :input) else panic("it has no terminal")
  var screen = tui.Pane.new(80, 24, 0)
  wait_for(terminal, edit screen, "Course 1 of 12")
  press(terminal, edit screen, "w400→\r300↓\r400←\r300↑\r\r", "whole     420")
  press(terminal, edit screen, "110→dn", "move 10 cm west. Saves 22 cuts")
  press(terminal, edit screen, "\r", "whole     407")

  yard = "100←5000←5000↑w10000→\r10000↓\r10000←\r10000↑\r\r"
  press(terminal, edit screen, "{yard}28H", "whole   41367")
  press(terminal, edit screen, "110→vn", "Saves 12 cuts")
  press(terminal, edit screen, "\r50.←", "beyond the plot")
  press(terminal, edit screen, "98,8→c", "Column is not tied")
  press(terminal, edit screen, "p", "To print")
  sheets = io.read_text("casa/sheets.html")
  if not sheets.contains("Hilada 40 de 40") { panic("the sheets stop short") }
  if sheets.count("Not tied") != 40 { panic("a course doesn't name the untied place") }

  // The window is moved up to the corner, where a 60 cm bearing is short.
  press(terminal, edit screen, "9880←80<60L", "W2 short bearing")
  press(terminal, edit screen, "19]R20]R", "2 ring beams")
  press(terminal, edit screen, "p", "To print")
  poured = io.read_text("casa/sheets.html")

  // Each beam is 414 m less the column, the lintels are 2.20 and 2.00 m, and the column is 8 m.
  for volume in ["33.104", "0.168", "0.320", "33.592"] {
    if not poured.contains("<td>{volume}</td>") { panic("the sheets don't have {volume} m³") }
  }

  // A door and a window are added off the module. Each lintel has two cuts beside it too.
  press(terminal, edit screen, "490→d500→vn", "a take all, saving 38 cuts")
  press(terminal, edit screen, "a", "Nudged 2 openings. Saved 38 cuts.")

  terminal.add("q".bytes)

  // Read to the end, since it can't end while the terminal's buffer is full.
  while tasks.limit_waits(60s, () => terminal.next()) is not none {}
  if not exec.wait_for_end(child) is :exited(0) { panic("it didn't end cleanly") }
  if not io.read_text("casa/house.json").contains("window") { panic("the house wasn't saved") }
}
