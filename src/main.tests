// Starting, printing and ending, with the real main. saving.tests and links.tests run it too.
import server/scenarios { main_host, read_file }
import ./machine { draw_wall, on_machine, one_wall, open, press, quit, saved_house, screen }
import ./mason
import ./sheets

test "the terminal is put back, even after a signal" with scenarios {
  on_machine(() => {
    program = open("casa")
    if each(true, false) { program.type_text("q") } else { program.signal(:term) }
    _ = program.wait_for_exit(6s)
    expect program.terminal_output().contains("\x1b[?1049l")
  })
}

test "a new folder can start from the sample" with scenarios {
  on_machine(() => {
    program = open("casa --sample")
    quit(program)
    expect saved_house() == sample.two_rooms
  })
}

test "README.md's first house comes out as it says" with scenarios {
  on_machine(() => {
    program = open("casa")
    press(program, "w400→\r300↓\r400←\r300↑\r\r110→d", "[__][__]///++········///[__]")
    press(program, "n", "move 10 cm west. Saves 22 cuts")
    press(program, "\r", "cut         0")
    press(program, "LH12]R", "1 ring beam")
    expect screen(program).contains("whole     403") and screen(program).contains("half       13")
    press(program, "p", "open casa/sheets.html in a browser")
    quit(program)
  })
}

test "p writes the sheets for the house as it is now" with scenarios {
  on_machine(() => {
    program = open("casa")
    press(program, "p", "Draw a wall first")
    press(program, "{draw_wall}Hp", "open casa/sheets.html in a browser")
    page = read_file("casa/sheets.html") else panic("there are no sheets")
    expect page.contains("<h1>casa</h1>") and page.contains("Hilada 13 de 13")
    expect page == sheets.page(mason.lay_out(House { ..one_wall, courses: 13 }), "casa").text()

    main_host().edit_disk(disk => disk.free_bytes = 0)
    press(program, "p", "Not printed")
    expect read_file("casa/sheets.html") == page
  })
}

test "a pasted number counts as typed, and printing doesn't hide a spoiled one" with scenarios {
  on_machine(() => {
    program = open("casa")
    press(program, "w«400»→\r\r90mp", "To print")
    expect saved_house() == one_wall and screen(program).contains("90m_  That isn't a number")
  })
}

test "it says so if there's no terminal" with scenarios {
  on_machine(() => {
    result = scenarios.run_command("casa")
    expect result.exit_code == 1 and result.stderr.contains("can't use the terminal")
  })
}
