// Helpers for tests that run the real main on a simulated machine, with a terminal and a disk. The
// house is in the folder casa.
import json
import extra/tui
import server/scenarios { HostProcess, becomes_true, read_file, start_command, write_file }
import ./examples { across, room }
import ./house { House }
import ./main
import ./typing { key_codes }

pub const first_room = room(400, 300)
pub const one_wall = House { walls: [across(0, 0, 400)] }
pub const draw_wall = "w400→\r\r"

pub fn on_machine(scene: fn()) { scenarios.run(main.main, autostart: false, scene) }

pub fn screen(program: HostProcess) -> Text {
  var pane = tui.Pane.new(80, 24, 0)
  _ = pane.push(program.terminal_output().bytes)
  pane.frame(0).text()
}

// Types the keys, and waits for the screen to show the text.
pub fn press(program: HostProcess, typed: Str, expected: Str) {
  program.type_text(key_codes(typed))
  expect becomes_true(1s, () => screen(program).contains(expected))
}

pub fn open(arguments: Str) -> HostProcess {
  program = start_command(arguments, has_terminal: true)
  press(program, "", "Course 1")
  program
}

pub fn open_house(house: House) -> HostProcess {
  write_house(house)
  open("casa")
}

pub fn open_room() -> HostProcess { open_house(first_room) }

pub fn write_house(house: House) { write_file("casa/house.json", json.encode(house)) }

pub fn saved_house() -> House? { json.decode<House>(try read_file("casa/house.json")) }

// Types any keys and then q, with no pause between them, and expects a clean exit.
pub fn quit(program: HostProcess, after: Str = "") {
  program.type_text(key_codes("{after}q"))
  expect program.wait_for_exit(1s) == 0
}

// Quits a program that can't save this house.
pub fn expect_printed_on_quitting(program: HostProcess, house: House) {
  program.type_text("q")
  expect program.wait_for_exit(1s) == 1
  expect program.terminal_output().contains(json.encode(house))
}
