// These tests run the real main on a simulated machine, with a terminal of its own.
import extra/tui
import server/scenarios {
  HostProcess, becomes_true, main_host, power_loss, read_file, start_command, write_file,
}

fn with_machine(scene: fn()) {
  scenarios.run(main, autostart: false, files: [("slips/readme", "")], scene)
}

fn screen(app: HostProcess) -> Text {
  var pane = tui.Pane.new(80, 24, 0)
  _ = pane.push(app.terminal_output().bytes)
  pane.frame(0).text()
}

// Types the keys, and waits for the screen to show the text.
fn press(app: HostProcess, keys: Str, expected: Str) {
  app.type_text(keys)
  expect becomes_true(1s, () => screen(app).contains(expected))
}

// Opens with $100, counts this many $100 notes, and stops at the last step.
fn ready_to_write(arguments: Str, hundreds: Int) -> HostProcess {
  app = start_command(arguments, has_terminal: true)
  press(app, "", "Drawer closeout")
  press(app, "100\t{hundreds}\t\t\ty\t", "write the slip")
  app
}

fn slip_name(suffix: Str = "") -> Text { "slip-{zone.format("%Y-%m-%d", Clock.now())}{suffix}.txt" }

fn holds(name: Str, text: Str) -> Bool { read_file(name) is some(saved) and saved.contains(text) }

test "w saves the slip and prints it" with scenarios {
  with_machine(() => {
    app = ready_to_write("", 3)
    press(app, "w", "Saved as ./{slip_name()}")
    expect app.wait_for_exit(1s) == 0
    expect holds(slip_name(), "Deposit $200.00, and keep $100.00")
    expect screen(app).contains("The drawer is $200.00 over.")
  })
}

test "the saved slip has the corrected entries, and the difference that was first shown"
    with scenarios {
  with_machine(() => {
    app = ready_to_write("", 3)
    press(app, "\x1b[Z".repeat(4) + "1\t\t\t\tw", "Saved as")
    expect app.wait_for_exit(1s) == 0
    expect holds(slip_name(), "Deposit $0.00, and keep $100.00")
    expect holds(slip_name(), "The drawer is balanced.")
    expect holds(
      slip_name(),
      "Entries changed after the expected cash was shown. At first: $200.00 over.",
    )
  })
}

test "registers that close at the same time each get a slip, and leave earlier ones alone"
    with scenarios {
  with_machine(() => {
    write_file("slips/{slip_name()}", "this morning")
    apps = [ready_to_write("slips", 2), ready_to_write("slips", 3)]
    for app in apps { app.type_text("w") }
    for app in apps { expect app.wait_for_exit(1m) == 0 }

    expect read_file("slips/{slip_name()}") == "this morning"
    for deposit in ["Deposit $100.00", "Deposit $200.00"] {
      expect ["-2", "-3"].count(suffix => holds("slips/{slip_name(suffix)}", deposit)) == 1
    }
  })
}

test "a slip that can't be saved is still printed" with scenarios {
  with_machine(() => {
    app = ready_to_write("", 3)
    main_host().edit_disk(disk => disk.free_bytes = 0)
    app.type_text("w")
    expect app.wait_for_exit(1m) == 1 and read_file(slip_name()) is none
    expect app.terminal_output().contains("CASH DRAWER CLOSEOUT")
    expect screen(app).contains("the slip wasn't saved")
  })
}

test "whatever fails, the earlier slip is kept, and a new one is whole or isn't there"
    with scenarios {
  with_machine(() => {
    (earlier, later) = (slip_name(), slip_name("-2"))
    write_file(earlier, "this morning")
    power_loss()
    app = ready_to_write("", 3)
    simulate(() => {
      app.type_text("w")
      _ = app.wait_for_exit(1m)
    })

    exit_code = app.wait_for_exit(1m)
    if exit_code == 0 { power_loss() }
    expect read_file(earlier) == "this morning"
    if read_file(later) is some(saved) {
      expect saved.starts_with("CASH DRAWER CLOSEOUT") and saved.ends_with("____________________\n")
    } else {
      expect exit_code != 0 and not app.terminal_output().contains("Saved as")
    }

    if exit_code == 1 {
      expect screen(app).contains("the slip wasn't saved")
      expect app.terminal_output().contains("Deposit $200.00, and keep $100.00")
    }
  })
}

test "quitting before the reveal gives nothing away" with scenarios {
  with_machine(() => {
    app = start_command("", has_terminal: true)
    press(app, "", "Drawer closeout")
    press(app, "100\t3\t\t\tnqy", "no slip was written")
    expect app.wait_for_exit(1s) == 1 and screen(app).trim() == "closeout: no slip was written"
  })
}

test "keys that follow w can't change or lose the slip" with scenarios {
  with_machine(() => {
    app = ready_to_write("", 3)
    press(app, "w" + "\x1b[Z".repeat(4) + "1\t", "Saved as")
    expect app.wait_for_exit(1s) == 0 and holds(slip_name(), "Deposit $200.00, and keep $100.00")
  })
}

test "quitting writes no slip, and isn't a success" with scenarios {
  with_machine(() => {
    app = ready_to_write("", 3)
    press(app, "qy", "no slip was written")
    expect app.wait_for_exit(1s) == 1 and read_file(slip_name()) is none
  })
}

test "Ctrl-C isn't a success" with scenarios {
  with_machine(() => {
    app = ready_to_write("", 3)
    press(app, "\x03", "Quit without a slip?")
    press(app, "\x03", "no slip was written")
    expect app.wait_for_exit(1s) == 130 and read_file(slip_name()) is none
  })
}

test "the terminal is put back after SIGTERM" with scenarios {
  with_machine(() => {
    app = ready_to_write("", 3)
    app.signal(:term)
    expect app.wait_for_exit(1m) == 143 and read_file(slip_name()) is none
    expect not screen(app).contains("Drawer closeout")
  })
}

test "a wrong folder is reported before the count begins" with scenarios {
  with_machine(() => {
    app = start_command(each("nowhere", "slips/readme"), has_terminal: true)
    expect app.wait_for_exit(1s) == 1 and screen(app).contains("isn't a folder")
  })
}

test "it says so if there's no terminal" with scenarios {
  with_machine(() => {
    app = start_command("")
    expect app.wait_for_exit(1s) == 1 and app.stderr().contains("can't use the terminal")
  })
}
