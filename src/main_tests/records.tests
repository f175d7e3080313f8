// Closeouts that are left unfinished. What's said of a record is read from standard error, since a
// simulated terminal doesn't hold a logged line back until the form has gone, as a real one does.
import io
import server/scenarios { main_host, move_clock, power_loss, read_file, set_disk_fault, write_file }
import ./machine {
  Entries, Exit, at_closing_time, at_result, at_reveal_question, back, check_exit, files,
  first_record, first_slip, holds, interruptions, leave, press, screen, second_record, second_slip,
  short_day_record, write_slip,
}

// When a record is left, and what it has

test "every way out of every step leaves a record, once the expected cash has been shown"
    with scenarios {
  at_closing_time(() => {
    app = at_result()
    press(app, each("", "\t", back, back.repeat(2), back.repeat(3), back.repeat(4)), "")
    check_exit(app, each(Exit.all))
    expect files() == [first_record] and read_file(first_record) == short_day_record
    expect app.stderr().contains("a record was saved as ./{first_record}")
  })
}

test "a way out of a dialog leaves a record, without a payout that's waiting for its reason"
    with scenarios {
  at_closing_time(() => {
    app = at_result()
    (keys, question) = each(
      ("q", "Quit without"),
      ("\t\x03", "Quit without"),
      (back.repeat(2) + "10\rice", "$10.00 for?"),
    )
    press(app, keys, question)
    check_exit(app, each(interruptions))
    expect files() == [first_record] and read_file(first_record) == short_day_record
  })
}

test "the record is for the entries at the end, without what was only typed" with scenarios {
  at_closing_time(() => {
    app = at_result()
    press(app, back.repeat(3) + "\r\r\r\r5\r9", "9_")
    exit = each(Exit.all)

    // A q would only be typed, so that way out begins with Backspace.
    if exit is :quit { press(app, "\x7f", "q quit") }
    check_exit(app, exit)
    expect holds(first_record, "Counted        $165.00\n\nThe drawer is balanced.\n")
    expect holds(
      first_record,
      "Entries changed after the expected cash was shown. At first: $10.00 short.",
    )
  })
}

test "a run that ends before the reveal saves nothing, and shows no totals" with scenarios {
  at_closing_time(() => {
    app = at_reveal_question()
    exit = each(Exit.all)
    if exit is :quit or each(true, false) { press(app, "n", "Paid by") }
    check_exit(app, exit)
    expect files() == [] and not app.terminal_output().contains("165")
    expect screen(app).trim() == "closeout: no slip was written"
    expect not app.stderr().contains("record")
  })
}

test "a run that ends with w saves no record, even if the slip can't be saved" with scenarios {
  at_closing_time(() => {
    app = at_result()
    is_full = each(false, true)
    if is_full { set_disk_fault(:full) }
    app.type_text("\tw")
    expect app.wait_for_exit(1m) == if is_full { 1 } else { 0 }
    expect files().size == if is_full { 0 } else { 1 }
    expect not app.stderr().contains("record")
  })
}

// Saving it

test "a record has the local date and time" with scenarios {
  at_closing_time(settings: ["TZ=JST-9"], scene: () => {
    check_exit(at_result(), :quit)
    expect holds("unfinished-2027-01-07.txt", "2027-01-07 06:30 JST")
  })
}

test "a second record gets the next number" with scenarios {
  at_closing_time(() => {
    check_exit(at_result(), :sigterm)
    app = at_result()
    check_exit(app, :sighup)
    expect files() == [second_record, first_record] and app.stderr().contains(second_record)
    for name in files() { expect read_file(name) == short_day_record }
  })
}

test "registers that are left at the same time each get a record" with scenarios {
  at_closing_time(() => {
    write_file("shared/{first_record}", "this morning")
    apps = [at_result(folder: "shared"), at_result(Entries { fives: 4 }, "shared")]
    for app in apps { leave(app, :quit) }
    for app in apps { expect app.wait_for_exit(1m) == 1 }

    expect files("shared").size == 3 and read_file("shared/{first_record}") == "this morning"
    for verdict in ["is $10.00 short", "is $5.00 short"] {
      expect files("shared").count(name => holds("shared/{name}", verdict)) == 1
    }
  })
}

test "a record whose folder has gone is said not to be saved, and the exit code is the same"
    with scenarios {
  at_closing_time(() => {
    main_host().run_function(() => io.make_folders("gone"))
    app = at_result(folder: "gone")
    main_host().run_function(() => io.remove("gone"))
    check_exit(app, each(Exit.all))
    expect app.stderr().contains("the record couldn't be saved") and files() == []
  })
}

test "a Ctrl-C or a signal while the record is being saved doesn't lose it" with scenarios {
  at_closing_time(() => {
    app = at_result()
    set_disk_fault(:slow(1s))
    leave(app, :ctrl_c)
    expect app.wait_for_exit(500ms) is none
    exit = each(interruptions)
    check_exit(app, exit)
    expect files() == [first_record] and read_file(first_record) == short_day_record
  })
}

test "whatever fails, the earlier record is kept, and a new one is whole or isn't there"
    with scenarios {
  at_closing_time(() => {
    write_file(first_record, "this morning")
    power_loss()
    app = at_result()
    simulate(() => {
      leave(app, :quit)
      _ = app.wait_for_exit(1m)
    })

    exit_code = app.wait_for_exit(1m)
    says_saved = app.stderr().contains("a record was saved as ./{second_record}")
    if exit_code == 1 {
      expect says_saved != app.stderr().contains("the record couldn't be saved")
    }

    power_loss()
    expect read_file(first_record) == "this morning"
    if read_file(second_record) is some(saved) {
      expect saved.starts_with("UNFINISHED CLOSEOUT") and saved.ends_with("$10.00 short.\n")
    } else {
      expect not says_saved
    }
  })
}

// The line on the slip that names it

const record_line = "Another closeout was left unfinished today: see unfinished-2027-01-06.txt."

test "the next slip names the record, which the form shows nothing of" with scenarios {
  at_closing_time(() => {
    check_exit(at_result(), :quit)
    app = at_reveal_question(Entries { fives: 5 })
    expect not ["155.00", "short", "nfinished"].any(text => app.terminal_output().contains(text))
    press(app, "y", "The drawer is balanced.")
    write_slip(app)

    expect files() == [first_slip, first_record] and read_file(first_record) == short_day_record
    expect holds(first_slip, "The drawer is balanced.") and holds(first_slip, "Deposit $15.00,")
    expect holds(first_slip, "\n\n{record_line}\n\nCounted by")
    expect screen(app).lines().has(record_line)
  })
}

test "every slip in a shared folder names the first record, and has its own number" with scenarios {
  at_closing_time(() => {
    write_file("shared/readme", "")
    apps = [at_result(folder: "shared"), at_result(Entries { fives: 5 }, "shared")]
    for _ in 0..2 { check_exit(at_result(folder: "shared"), :quit) }
    for app in apps { write_slip(app) }
    for name in [first_slip, second_slip] { expect holds("shared/{name}", record_line) }
  })
}

test "a slip names no record, unless its folder has the first one of its date" with scenarios {
  at_closing_time(() => {
    other = each("unfinished-2027-01-05.txt", second_record, "elsewhere/{first_record}")
    write_file(other, short_day_record)
    app = at_result()
    press(app, "qn", "The drawer is $10.00 short.")
    write_slip(app)

    expect files().size == 2 and read_file(first_slip) == """
      CASH DRAWER CLOSEOUT
      2027-01-06 21:30 UTC

      Deposit $5.00, and keep $150.00 as starting change.

                   Count     Keep  Remove  Deposit
      $20 notes        7        7       0    $0.00
      $5 notes         3        2       1    $5.00
      Total      $155.00  $150.00            $5.00

      Opening cash   $150.00
      Cash sales      $15.00
      Payouts          $0.00
      Expected cash  $165.00
      Counted        $155.00

      The drawer is $10.00 short.
      Any one of these would explain it to the cent:
      - A card sale of $10.00 may have been rung up as cash (no. 2).
      - Recount the $5 notes: there may be 5, not 3.
      - Recount the $10 notes: there may be 1, not 0.
      - Recount the rolls of halves: there may be 1, not 0.
      - Recount the rolls of quarters: there may be 1, not 0.

      Counted by ____________________   Checked by ____________________

      """
  })
}

test "a slip that's written after midnight doesn't name the day before's record" with scenarios {
  at_closing_time(() => {
    check_exit(at_result(), :quit)
    app = at_result(Entries { fives: 5 })
    move_clock(3h)
    write_slip(app)
    expect read_file("slip-2027-01-07.txt") is some(saved) and not saved.contains("unfinished")
  })
}

test "a slip that's only printed names the record too" with scenarios {
  at_closing_time(() => {
    check_exit(at_result(), :quit)
    app = at_result(Entries { fives: 5 })
    set_disk_fault(:full)
    press(app, "\tw", "the slip wasn't saved")
    expect app.wait_for_exit(1s) == 1 and screen(app).lines().has(record_line)
  })
}

test "a slip is still written if the record can't be looked for, and the program says so"
    with scenarios {
  at_closing_time(() => {
    write_file(first_record, short_day_record)
    app = at_result()
    main_host().edit_disk(disk => disk.denied.push(first_record))
    write_slip(app)
    expect app.stderr().contains("can't tell whether a closeout was left unfinished today")
    expect holds(first_slip, "Deposit $5.00,")
  })
}
