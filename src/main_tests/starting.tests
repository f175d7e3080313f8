// The command line, and taking over the terminal and putting it back.
import server/scenarios { start_command, write_file }
import ./machine { at_closing_time, at_deposit, screen }

test "a wrong folder is reported before the count begins" with scenarios {
  at_closing_time(() => {
    write_file("slips/readme", "")
    app = start_command(each("nowhere", "slips/readme"), has_terminal: true)
    expect app.wait_for_exit(1s) == 1 and screen(app).contains("isn't a folder")
  })
}

test "the program says so if there's no terminal" with scenarios {
  at_closing_time(() => {
    app = start_command("")
    expect app.wait_for_exit(1s) == 1 and app.stderr().contains("can't use the terminal")
  })
}

test "the terminal stops marking pastes, however the form ends" with scenarios {
  at_closing_time(() => {
    app = at_deposit()
    app.type_text(each("w", "qy", "\x03\x03"))
    expect app.wait_for_exit(1s) is not none
    modes = app.terminal_output().split_text("\x1b[?2004").map(rest => Text(rest.first_bytes(1)))
    expect modes.has("h") and modes.last() == "l"
  })
}
