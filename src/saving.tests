// No drawing is lost in silence, whatever happens to the program, the disk or the file.
import io
import json
import server/scenarios {
  becomes_true, main_host, read_file, remove_file, start_command, write_file,
}
import ./examples { Example }
import ./house { House }
import ./machine {
  draw_wall, expect_printed_on_quitting, first_room, on_machine, one_wall, open, open_house,
  open_room, press, quit, saved_house, screen, write_house,
}
import ./sample
import ./typing { key_codes }

test "a change survives however the program ends" with scenarios {
  on_machine(() => {
    program = open("casa")
    press(program, draw_wall, "Wall A")
    match each(0..4) {
      0 => quit(program)
      1 => {
        program.type_text("\x03")
        expect program.wait_for_exit(1s) == 130  // Ctrl-C isn't a success.
      }
      2 => program.signal(:term)
      else => {
        scenarios.wait(200ms)  // Only a kill leaves no time for a last save.
        program.signal(:kill)
      }
    }

    _ = program.wait_for_exit(6s)
    expect saved_house() == one_wall
    press(open("casa --sample"), "", "Wall A, 4.00 m")
  })
}

test "a change is saved before the search for nudges, which can take seconds" with scenarios {
  on_machine(() => {
    program = open_house(sample.two_rooms)

    // No time passes during the search here, so this is as if it were killed in the middle.
    program.type_text("Hn")
    scenarios.wait(20ms)
    expect screen(program).contains("Nudge 1")
    program.signal(:kill)
    expect saved_house() == House { ..sample.two_rooms, courses: 13 }
  })
}

test "every part of a drawing is saved, and opens again" (example: Example) with scenarios {
  house = example.laid().house
  on_machine(() => {
    program = open_house(house)
    press(program, "H", "of {house.courses + 1},")
    expect becomes_true(200ms, () => saved_house() == House { ..house, courses: house.courses + 1 })

    quit(program, after: "u")
    expect saved_house() == house
    press(open("casa"), "", "of {house.courses},")
  })
}

test "a house that was saved before there was concrete opens with none" with scenarios {
  on_machine(() => {
    walls = `"walls":[{"axis":"east_west","line":0,"from":0,"to":400}]`
    contents = `{"thickness":20,"courses":12,` + walls + `,"columns":[],"openings":[]}`
    write_file("casa/house.json", contents)
    program = open("casa")
    quit(program, after: "H")
    expect saved_house() == House { ..one_wall, courses: 13 }
  })
}

test "lintels and ring beams are the same after quitting and opening again" with scenarios {
  on_machine(() => {
    program = open_room()
    press(program, "100→dL.3L4]Rp", "To print")
    before = read_file("casa/sheets.html")
    quit(program)
    expect saved_house()?.bearing == 30 and saved_house()?.ring_beams == [4]

    write_file("casa/sheets.html", "")
    press(open("casa"), "p", "To print")
    expect read_file("casa/sheets.html") == before
  })
}

test "nudges that were all taken are still there after quitting and opening again" with scenarios {
  on_machine(() => {
    program = open_room()
    press(program, "110→d110←110↓vna", "Nudged 2 openings")
    quit(program, after: each("", "ur"))
    expect saved_house().map(house => house.openings.map(opening => Int(opening.start)))
      == [100, 100]
    press(open("casa"), "n", "No block has to be cut")
  })
}

test "after a crash or a failing disk, the file holds the old drawing or the new one"
    with scenarios {
  on_machine(() => {
    write_house(one_wall)
    code = simulate(() => {
      program = start_command("casa", has_terminal: true)
      program.type_text("H")
      scenarios.wait(200ms)
      program.type_text("q")
      program.wait_for_exit(1m)
    })

    taller = House { ..one_wall, courses: 13 }
    expect saved_house() == taller or (code != 0 and saved_house() == one_wall)
  })
}

test "a file that isn't a good house is left alone" with scenarios {
  on_machine(() => {
    contents = each(
      "shopping list",
      "",
      `{"thickness":12}`,
      `{"roof":"tin"}`,
      `{"ring_beams":[12]}`,
      `{"bearing":22}`,
      `{"columns":[{"x":0,"y":0}]}`,
      `{"walls":[{"axis":"east_west","line":0,"from":0,"to":0}]}`,
    )
    write_file("casa/house.json", contents)
    result = scenarios.run_command("casa")
    expect result.exit_code == 1 and result.stderr.contains("can't read house.json")
    expect read_file("casa/house.json") == contents
  })
}

test "a good house that can't be read just now isn't saved over" with scenarios {
  on_machine(() => {
    write_house(one_wall)
    main_host().edit_disk(disk => disk.denied = ["casa/house.json"])
    result = scenarios.run_command("casa --sample")
    expect result.exit_code == 1 and result.stderr.contains("can't read house.json")

    main_host().edit_disk(disk => disk.denied = [])
    expect saved_house() == one_wall
  })
}

test "a full disk is reported, and the drawing is saved once there's room" with scenarios {
  on_machine(() => {
    program = open("casa")
    main_host().edit_disk(disk => disk.free_bytes = 0)
    press(program, draw_wall, "Not saved")
    main_host().edit_disk(disk => disk.free_bytes = 1_000_000)
    expect becomes_true(1s, () => not screen(program).contains("Not saved"))
    expect saved_house() == one_wall
  })
}

test "an undo is saved, even if the save before it failed after replacing the file" with scenarios {
  on_machine(() => {
    program = open_house(one_wall)

    // The new file is synced and renamed, but its folder can't be synced.
    main_host().edit_disk(disk => disk.syncs_before_failure = 1)
    press(program, "H", "Not saved")
    expect saved_house() == House { ..one_wall, courses: 13 }

    press(program, "u", "Course 1 of 12")
    main_host().edit_disk(disk => disk.syncs_before_failure = none)
    quit(program)
    expect saved_house() == one_wall
  })
}

test "a drawing that can't be saved is printed at the end" with scenarios {
  on_machine(() => {
    program = open("casa")
    main_host().edit_disk(disk => disk.free_bytes = 0)
    program.type_text(key_codes("{draw_wall}q"))
    expect program.wait_for_exit(1s) == 1
    expect program.terminal_output().contains(json.encode(one_wall))
  })
}

test "if another drawing takes the file's place, it's left alone, and this one is printed"
    with scenarios {
  on_machine(() => {
    program = open_room()
    if each(false, true) {
      main_host().run_function(() => io.rename("casa", "casa-old"))
    }

    write_house(sample.two_rooms)

    courses = each(13, 12)
    if courses == 13 {
      press(program, "H", "Not saved: something else has changed house.json")
    }

    expect_printed_on_quitting(program, House { ..first_room, courses })
    expect read_file("casa/house.json") == json.encode(sample.two_rooms)
  })
}

test "a file that's only missing is written again, by the next change or on quitting"
    with scenarios {
  on_machine(() => {
    program = open_room()
    remove_file("casa/house.json")
    house = House { ..first_room, courses: each(12, 13) }
    if house != first_room {
      program.type_text("H")
      expect becomes_true(200ms, () => saved_house() == house)
    }

    quit(program)
    expect saved_house() == house
  })
}

test "if the whole folder is gone, the drawing is printed" with scenarios {
  on_machine(() => {
    program = open_room()
    main_host().run_function(() => io.remove_tree("casa"))
    expect_printed_on_quitting(program, first_room)
  })
}

type Happening = raise | undo | replace(u8) | remove | fill_disk | free_disk

// A revision of the same size, another house, a copy that's just begun, and somebody's notes.
fn other_contents() -> List<Text> {
  [json.encode(House { ..first_room, courses: 13 }), json.encode(sample.two_rooms), "", "notes"]
}

test "whatever happens to the file, nobody's is saved over, and this drawing is saved or printed" (
  happenings: List<Happening>,
) with scenarios {
  on_machine(() => {
    program = open_room()
    var mine = first_room, theirs: Text? = none, is_full = false
    for happening in happenings.first_items(10) {
      before = copy mine
      match happening {
        :raise => {
          program.type_text("H")
          mine.courses += 1
        }
        :undo => {
          program.type_text("u")
          if mine != first_room { mine.courses -= 1 }
        }
        :replace(pick) => {
          contents = other_contents()[pick % 4]
          write_file("casa/house.json", contents)
          theirs = contents
        }
        :remove => {
          remove_file("casa/house.json")
          theirs = none
        }
        :fill_disk => is_full = true
        :free_disk => is_full = false
      }

      main_host().edit_disk(disk => disk.free_bytes = if is_full { 0 } else { 1_000_000 })
      scenarios.wait(200ms)
      if theirs is not none { expect read_file("casa/house.json") == theirs }
      if mine == before { continue }

      is_blocked = theirs is not none or is_full
      expect screen(program).contains("Not saved") == is_blocked
      expect is_blocked or saved_house() == mine
    }

    program.type_text("q")
    code = program.wait_for_exit(1s)
    expect code == if program.terminal_output().contains(json.encode(mine)) { 1 } else { 0 }
    if code == 0 { expect theirs is none and saved_house() == mine }
    if theirs is not none { expect read_file("casa/house.json") == theirs }
    if theirs is none and not is_full { expect code == 0 }
  })
}
