// Saving and printing the slip, and what can come just after w.
import sim
import tasks
import server/scenarios {
  HostProcess, main_host, power_loss, read_file, set_disk_fault, write_file,
}
import /src/signals { time_to_stop }
import ./machine {
  Entries, at_closing_time, at_deposit, at_result, back, files, first_slip, holds, interruptions,
  leave, press, screen, second_slip, write_slip,
}

fn is_whole_slip(text: Str, deposit: Str = "$5.00") -> Bool {
  text.contains("CASH DRAWER CLOSEOUT")
    and text.contains("Deposit {deposit}, and keep $150.00")
    and text.contains("Checked by ____________________")
}

fn has_slip(name: Str, deposit: Str = "$5.00") -> Bool {
  read_file(name) is some(saved) and is_whole_slip(saved, deposit)
}

// What the terminal was sent after the form had gone.
fn printed(app: HostProcess) -> Text { app.terminal_output().cut_text("\x1b[?1049l").1 else "" }

test "w saves the slip and prints it" with scenarios {
  at_closing_time(() => {
    app = at_result(Entries { fives: 7 })
    expect screen(app).contains("$165.00")
    press(app, "\tw", "Saved as ./{first_slip}")
    expect app.wait_for_exit(1s) == 0
    expect holds(first_slip, "Deposit $25.00, and keep $150.00")
    expect screen(app).contains("The drawer is $10.00 over.")
  })
}

test "the saved slip has the corrected entries, and the difference that was first shown"
    with scenarios {
  at_closing_time(() => {
    app = at_deposit()
    press(app, back.repeat(4) + "\r\r\r\r5\t\t\t\tw", "Saved as")
    expect app.wait_for_exit(1s) == 0
    expect holds(first_slip, "Deposit $15.00, and keep $150.00")
    expect holds(first_slip, "The drawer is balanced.")
    expect holds(
      first_slip,
      "Entries changed after the expected cash was shown. At first: $10.00 short.",
    )
  })
}

test "keys that follow w can't change or lose the slip" with scenarios {
  at_closing_time(() => {
    app = at_deposit()
    press(app, "w" + back.repeat(4) + "1\t", "Saved as")
    expect app.wait_for_exit(1s) == 0 and holds(first_slip, "Deposit $5.00, and keep $150.00")
  })
}

test "a slip has the local date and time, or UTC if the time zone is unknown" with scenarios {
  (setting, name, closed_at) = each(
    ("TZ=JST-9", "slip-2027-01-07.txt", "2027-01-07 06:30 JST"),
    ("TZ=Nowhere/None", first_slip, "2027-01-06 21:30 UTC"),
  )
  at_closing_time(settings: [setting], scene: () => {
    write_slip(at_result())
    expect files() == [name]
    expect read_file(name) is some(saved) and saved.lines()[1] == closed_at
  })
}

// A disk that fails

test "a slip that can't be saved is still printed" with scenarios {
  at_closing_time(() => {
    app = at_deposit()
    main_host().edit_disk(disk => disk.free_bytes = 0)
    app.type_text("w")
    expect app.wait_for_exit(1m) == 1 and read_file(first_slip) is none
    expect app.terminal_output().contains("CASH DRAWER CLOSEOUT")
    expect screen(app).contains("the slip wasn't saved")
  })
}

test "whatever fails, the earlier slip is kept, and a new one is whole or isn't there"
    with scenarios {
  at_closing_time(() => {
    write_file(first_slip, "this morning")
    power_loss()
    app = at_deposit()
    simulate(() => {
      app.type_text("w")
      _ = app.wait_for_exit(1m)
    })

    exit_code = app.wait_for_exit(1m)
    if exit_code == 0 { power_loss() }
    expect read_file(first_slip) == "this morning"
    if read_file(second_slip) is some(saved) {
      expect saved.starts_with("CASH DRAWER CLOSEOUT") and saved.ends_with("____________________\n")
    } else {
      expect exit_code != 0 and not app.terminal_output().contains("Saved as")
    }

    if exit_code == 1 {
      expect screen(app).contains("the slip wasn't saved")
      expect app.terminal_output().contains("Deposit $5.00, and keep $150.00")
    }
  })
}

// Interruptions after w

test "SIGTERM just after w doesn't lose the slip" with scenarios {
  at_closing_time(() => {
    app = at_deposit()
    set_disk_fault(:slow(1s))
    app.type_text("w")
    expect app.wait_for_exit(500ms) is none
    leave(app, :sigterm)
    expect app.wait_for_exit(1m) is not none
    expect files() == [first_slip] and has_slip(first_slip) and is_whole_slip(printed(app))
  })
}

fn write_and_wait(app: HostProcess) {
  app.type_text("w")
  expect app.wait_for_exit(5m) is not none
}

// Presses w, and holds the register before one of its file operations while `meanwhile` runs.
// Every operation is tried.
fn at_each_point_of_saving(app: HostProcess, meanwhile: concurrent fn()) {
  most = 30
  operation = each(1..=most)
  (_, held) =
    sim.pause_at_file_operation(operation, 2m, () => write_and_wait(app), _ => meanwhile())
  if operation == 1 { expect held is not none }
  if operation == most { expect held is none }
}

test "once w is taken, the slip is printed, and saved or said not to be, whatever comes next"
    with scenarios {
  set_time_limit(120s)
  at_closing_time(() => {
    app = at_deposit()
    interruption = each(interruptions)
    is_full = each(false, true)
    if is_full { set_disk_fault(:full) }

    // It comes twice, and the disk then takes longer than a signal's time to stop.
    at_each_point_of_saving(
      app,
      () => for _ in 0..2 {
        leave(app, interruption)
        _ = tasks.sleep(time_to_stop)
      },
    )

    expect is_whole_slip(printed(app))
    if is_full {
      expect app.exit_code() == 1 and app.stderr().contains("the slip wasn't saved")
      expect files() == []
    } else {
      expect app.exit_code() == 0 and printed(app).contains("Saved as ./{first_slip}")
      expect files() == [first_slip] and has_slip(first_slip)
    }
  })
}

// Registers that share a folder

test "registers that close at the same time each get a slip, and leave earlier ones alone"
    with scenarios {
  at_closing_time(() => {
    write_file("slips/{first_slip}", "this morning")
    apps = [at_deposit(folder: "slips"), at_deposit(Entries { fives: 4 }, "slips")]
    for app in apps { app.type_text("w") }
    for app in apps { expect app.wait_for_exit(1m) == 0 }

    expect read_file("slips/{first_slip}") == "this morning"
    for deposit in ["Deposit $5.00", "Deposit $10.00"] {
      expect [second_slip, "slip-2027-01-06-3.txt"].count(name => holds("slips/{name}", deposit))
        == 1
    }
  })
}

test "a register that's stopped while it saves holds up another for only 3 seconds" with scenarios {
  at_closing_time(() => {
    (first, second) = (at_deposit(Entries { fives: 4 }), at_deposit())
    set_disk_fault(:slow(1m))
    first.type_text("w")
    expect first.wait_for_exit(1s) is none
    set_disk_fault(:ok)

    second.type_text("w")
    expect second.wait_for_exit(2900ms) is none
    expect second.wait_for_exit(200ms) == 1 and is_whole_slip(printed(second))
    expect screen(second).contains("the slip wasn't saved")

    expect first.wait_for_exit(5m) == 0
    expect files() == [first_slip] and has_slip(first_slip, "$10.00")
  })
}

test "wherever a register stops in its save, another ends in 3 seconds, and its own is whole"
    with scenarios {
  set_time_limit(120s)
  at_closing_time(() => {
    if each(false, true) { write_file(first_slip, "this morning") }
    first = at_deposit(Entries { fives: 4 })
    at_each_point_of_saving(first, () => {
      second = at_deposit()
      second.type_text("w")
      expect second.wait_for_exit(3100ms) is not none and is_whole_slip(printed(second))
      is_saved = files().any(name => has_slip(name))
      expect second.exit_code() == if is_saved { 0 } else { 1 }
      expect is_saved != second.stderr().contains("the slip wasn't saved")
    })

    expect first.exit_code() == 0 and files().count(name => has_slip(name, "$10.00")) == 1
  })
}
