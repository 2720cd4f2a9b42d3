// blockplan FOLDER
//
// Draws a concrete-block house on the terminal, and works out every course. The drawing is saved in
// FOLDER after each change.
import cli
import io
import json
import screen_io { ScreenIo }
import system { Setting }
import terminal
import extra/term_ui as ui
import ./app { App, Notice }
import ./folder { Folder, Hazard }
import ./house { Flaw, House }
import ./keys
import ./layout { Layout }
import ./sample
import ./view

// Plans a concrete-block house, course by course, and keeps it in FOLDER.
data Options {
  folder: cli.File,
  sample: Bool,  // if FOLDER has no house yet, start from a sample
}

Options is cli.Cli { folder as "FOLDER" }

// How long the program has to finish after a signal such as SIGTERM.
const time_to_stop = 5s
const save_interval = 100ms

// Esc and a quick second key are two commands here, and never Alt.
const screen_options = ui.Options { uses_mouse: false, uses_alt: false }

type Failure { message: LogLine }
type State { app: App, folder: Folder, save_failure: Text? = none }

fn load(path: Setting, first_house: House) -> State {
  {
    opened = Folder.open(path)
    house = if opened.drawing is :holds(saved) { saved } else { first_house }
    State { app: App.new(house), folder: opened }
  } catch e {
    reason: LogLine = match e {
      io.Error(error) => "{error}"
      json.Error(error) => "{error}"
      Hazard(hazard) => "{hazard}"
      Flaw(flaw) => "{flaw.message}"
    }

    fail Failure { message: "can't read house.json, so it's left as it is: {reason}" }
  }
}

fn save(edit state: State) {
  state.save_failure = none
  state.folder.save(state.app.house) catch e { state.save_failure = "Not saved: {e}" }
}

// A change waits for a timer or the next key, since a panic undoes the whole event that it's in,
// and a save that goes wrong mustn't take the change with it. Either also retries a failed save.
fn autosave(edit state: State) {
  if state.folder.has_saved(state.app.house) { return }
  if ui.every("save", save_interval) { save(edit state) }
  if state.save_failure is some(message) { view.warning_line(message) }
}

fn print(folder: Folder, laid: Layout) -> Notice {
  file = folder.print(laid) catch e { return :warning("Not printed: {e}") }
  :news("To print, open {file} in a browser.")
}

fn show(edit state: State) {
  // However long a key takes, it doesn't hold up the save of what was drawn before it.
  claim before keys.press(editor, _, _) { Folder.save(house: editor.house) called }

  view.on_key((key, has_shift) => {
    save(edit state)
    match keys.press(edit state.app, key, has_shift) {
      some(:print(laid)) => state.app.notice = print(state.folder, laid)
      some(:quit) => ui.quit()
      none => {}
    }
  })

  view.on_paste(text => keys.paste(edit state.app, text))
  view.show(state.app)
  autosave(edit state)
}

// Takes over the terminal, runs the view until it ends, and then puts the terminal back.
fn run_on_screen(edit state: State) -> ui.Ending {
  (ending, received) = terminal.full_screen(time_to_stop, screen => with ScreenIo = screen.io() {
    ui.run(edit state, screen_options, (edit draft, edit provider) => with ui.View = edit provider {
      show(edit draft)
    })
  })

  // If a signal stopped the program, it exits by that signal once main has returned.
  if received is some(signal) { Signals.exit_with_signal(signal) }
  ending
}

fn run(path: Setting, first_house: House) -> ui.Ending {
  // Two copies of the program would save over each other's work.
  _lock = {
    io.make_folders("{path}")
    io.lock("{path}/", 0s)
  } catch e {
    if e.reason is :busy {
      fail Failure { message: "that house is already open somewhere else" }
    }

    fail Failure { message: "can't use that folder: {e}" }
  }

  var state = load(path, first_house)
  ending = run_on_screen(edit state) catch e {
    fail Failure { message: "can't use the terminal: {e}" }
  }

  state.folder.save_on_quitting(state.app.house) catch e {
    Console.print(json.encode(state.app.house))
    fail Failure { message: "can't save house.json, so its text is printed above: {e}" }
  }

  ending
}

pub fn main() -> u8 {
  options = cli.read<Options>("blockplan") catch e { return cli.report(e) }
  first_house = if options.sample { sample.two_rooms } else { House {} }
  ending = run(options.folder.setting(), first_house) catch failure {
    return io.report(1, "blockplan: {failure.message}")
  }

  match ending {
    :quit => 0
    :interrupted => 130  // as a shell reports Ctrl-C
  }
}
