// A folder or a file can have several names. These tests check that no drawing is lost that way.
import file_details
import io
import json
import system
import server/scenarios { becomes_true, main_host, read_file, start_command, write_file }
import ./house { House }
import ./machine {
  draw_wall, expect_printed_on_quitting, first_room, on_machine, one_wall, open, open_room, press,
  quit, saved_house, write_house,
}
import ./mason
import ./sheets
import ./typing { draw_room }

// Puts a link in place of whatever is `at` that path. `target` starts from the link's own folder.
fn link(at: Path, target: Path) {
  main_host().run_function(() => {
    io.remove(at)
    file_details.make_symlink(target, at)
  })
}

// Unlike `saved_house`, this follows a link.
fn linked_house() -> House {
  main_host().run_function(() => json.decode<House>(io.read("casa/house.json")))
}

test "a house can't be open twice at once" with scenarios {
  on_machine(() => {
    first = open("casa")
    second = start_command("casa", has_terminal: true)
    press(first, draw_wall, "Wall A")
    expect second.wait_for_exit(1s) == 1
    expect becomes_true(1s, () => saved_house() == one_wall)
  })
}

test "a folder can be written with a dot at its end" with scenarios {
  on_machine(() => {
    write_house(first_room)
    program = open("casa/.")
    press(program, "", "Wall A, 4.00 m")
    press(program, "Hp", "open casa/sheets.html in a browser")
    expect saved_house() == House { ..first_room, courses: 13 }
  })
}

test "however a folder is written, it's the same house, with the same lock and sheets"
    with scenarios {
  written = each("", "./", "././") + "casa" + each("", "/", "/.", "/./", "/./.", "//.")
  on_machine(() => {
    if each(true, false) {
      first = open("casa")
      second = scenarios.run_command(written)
      expect second.exit_code == 1 and second.stderr.contains("already open")
      quit(first)
    }

    program = open(written)
    press(program, "{draw_wall}p", "/sheets.html in a browser")
    expect saved_house() == one_wall
    expect read_file("casa/sheets.html") == sheets.page(mason.lay_out(one_wall), "casa").text()
  })
}

test "a link to a folder leads to the same house, with the same lock" with scenarios {
  on_machine(() => {
    main_host().run_function(() => io.make_folders("casa"))
    link("otra", "casa")
    program = open("otra")
    press(program, "{draw_room}p", "To print")
    expect saved_house() == first_room and read_file("casa/sheets.html") is not none

    second = scenarios.run_command("casa")
    expect second.exit_code == 1 and second.stderr.contains("already open")
  })
}

test "a house whose folder is given as a dot has sheets headed Casa" with scenarios {
  on_machine(() => {
    press(open("."), "{draw_room}p", "To print")
    page = read_file("sheets.html") else panic("there are no sheets")
    expect page.contains("<h1>Casa</h1>")
  })
}

test "a house.json that's a link isn't opened, before or after the house that it leads to"
    with scenarios {
  on_machine(() => {
    write_file("casa/v2/house.json", json.encode(first_room))
    link("casa/house.json", if each(true, false) { "v2/house.json" } else { "missing.json" })
    first = if each(true, false) { some(open("casa/v2")) } else { none }
    refused = start_command("casa", has_terminal: true)
    expect refused.wait_for_exit(1s) == 1
    expect refused.terminal_output().contains("house.json is a link")

    press(first else open("casa/v2"), "", "Wall A, 4.00 m")
    expect read_file("casa/v2/house.json") == json.encode(first_room)
  })
}

test "p doesn't write through a link to the drawing" with scenarios {
  on_machine(() => {
    program = open_room()
    link("casa/sheets.html", "house.json")
    press(program, "p", "Not printed: sheets.html is a link")
    quit(program)
    expect saved_house() == first_room
  })
}

test "if house.json becomes a link, nothing is saved or printed" with scenarios {
  on_machine(() => {
    program = open_room()
    write_file("casa/sheets.html", json.encode(first_room))
    link("casa/house.json", "sheets.html")
    press(program, "p", "Not printed: house.json is a link")
    press(program, "H", "Not saved: house.json is a link")
    expect_printed_on_quitting(program, House { ..first_room, courses: 13 })
    expect linked_house() == first_room
  })
}

// Each has a link's folder, its name, and what it leads to from there.
const links = [
  ("casa", "house.json", "v2/house.json"),
  ("casa", "house.json", "sheets.html"),
  ("casa", "sheets.html", "house.json"),
  ("casa", "sheets.html", "v2/house.json"),
  ("casa/v2", "house.json", "../house.json"),
  ("casa/v2", "sheets.html", "../house.json"),
]

fn make_link(choice: Size, is_hard: Bool) {
  (folder, name, target) = links[choice]
  at = system.any_path("{folder}/{name}")
  if not is_hard { return link(at, system.any_path(target)) }
  main_host().run_function(() => {
    io.remove(at)
    file_details.make_hard_link(system.any_path("{folder}/{target}"), at)
  })
}

test "however two houses' files are linked, each drawing ends up in its own file or is printed"
    with scenarios {
  (choice, is_hard, is_early) = (each(0..links.size), each(false, true), each(true, false))
  on_machine(() => {
    for file in ["casa/house.json", "casa/sheets.html", "casa/v2/house.json"] {
      write_file(file, json.encode(one_wall))
    }

    if is_early { make_link(choice, is_hard) }
    folders = each(["casa", "casa/v2"], ["casa/v2", "casa"])
    programs = folders.map(folder => start_command(folder, has_terminal: true))
    scenarios.wait(200ms)
    if not is_early { make_link(choice, is_hard) }

    var kept = List<(Text, House)>()
    for at, program in programs {
      if program.exit_code() is not none {
        expect program.terminal_output().contains("is a link")
        continue
      }

      house = House { ..one_wall, courses: 13 + at }
      program.type_text("{at + 1}Hpq")
      if program.wait_for_exit(1s) == 0 {
        kept.push((folders[at], house))
      } else {
        expect program.terminal_output().contains(json.encode(house))
        expect program.terminal_output().contains("is a link")
      }
    }

    // A save replaces its file, which undoes a hard link, so those do no harm.
    expect kept.size == if not is_hard and links[choice].1 == "house.json" { 1 } else { 2 }
    for (folder, house) in kept {
      expect read_file("{folder}/house.json") == json.pretty(json.encode(house)) + "\n"
    }

    expect linked_house().walls == one_wall.walls
  })
}
