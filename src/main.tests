// These tests run the real main on a simulated machine, with a terminal of its own.
import file_details
import sim
import tasks
import extra/tui
import ./cashier { lines_like }
import server/scenarios {
  HostProcess, becomes_true, main_host, move_clock, power_loss, read_file, set_disk_fault,
  start_command, write_file,
}

const back = "\x1b[Z"

const first_slip = "slip-2027-01-06.txt"
const second_slip = "slip-2027-01-06-2.txt"
const first_record = "unfinished-2027-01-06.txt"
const second_record = "unfinished-2027-01-06-2.txt"

// Starts in an empty folder, at 21:30 UTC on 2027-01-06.
fn at_closing_time(scene: fn(), settings: [Str] = []) {
  scenarios.run(main, autostart: false, settings: settings, () => {
    move_clock(Moment.from_seconds(1_799_271_000) - Clock.now())
    scene()
  })
}

// A simulated machine begins with a folder named data.
fn files(folder: Path = ".") -> List<Text> {
  main_host().run_function(() => io.list_names(folder)).filter(name => name != "data")
}

fn screen(app: HostProcess) -> Text {
  var pane = tui.Pane.new(80, 24, 0)
  _ = pane.push(app.terminal_output().bytes)
  pane.frame(0).text()
}

// Types the keys, and waits for the screen to show the text.
fn press(app: HostProcess, keys: Str, expected: Str) {
  app.type_text(keys)
  expect becomes_true(1s, () => screen(app).contains(expected))
}

fn holds(name: Str, text: Str) -> Bool { read_file(name) is some(saved) and saved.contains(text) }

// What's typed on the Start and Sales steps, and how many $5 notes are counted beside seven $20
// notes. The defaults are the short day, which is README.md's first example.
data Entries { start: Text = "150", fives: Int = 3, sales: Text = "5\r10\r" }

fn at_reveal_question(entries: Entries = Entries {}, folder: Str = "") -> HostProcess {
  app = start_command(folder, has_terminal: true)
  press(app, "", "Drawer closeout")
  press(
    app,
    "{entries.start}\t\r\r7\r\r{entries.fives}\t\t{entries.sales}\t",
    "Reveal the expected cash?",
  )
  app
}

fn at_result(entries: Entries = Entries {}, folder: Str = "") -> HostProcess {
  app = at_reveal_question(entries, folder)
  press(app, "y", "The drawer is")
  app
}

fn at_deposit(entries: Entries = Entries {}, folder: Str = "") -> HostProcess {
  app = at_result(entries, folder)
  press(app, "\t", "write the slip")
  app
}

// Each way to stop the program, and its exit code if that comes before w.
table Exit        | code: Int {
  quit            | 1
  ctrl_c          | 130
  sigint          | 130
  sigterm         | 143
  sigquit         | 131
  sighup          | 129
  closed_terminal | 129
}

// These work at any time, while a q can be typed into a field or a dialog.
const interruptions: List<Exit> = Exit.all.filter(exit => exit != :quit)

fn leave(app: HostProcess, exit: Exit) {
  match exit {
    :quit => app.type_text("qy")
    :ctrl_c => app.type_text("\x03\x03")
    :sigint => app.signal(:int)
    :sigterm => app.signal(:term)
    :sigquit => app.signal(:quit)
    :sighup => app.signal(:hup)
    :closed_terminal => {
      app.close_input()
      app.signal(:hup)
    }
  }
}

// Leaves without a slip. The program has to put the terminal back, and say so.
fn check_exit(app: HostProcess, exit: Exit) {
  leave(app, exit)
  expect app.wait_for_exit(1m) == exit.code
  expect screen(app).contains("no slip was written") and not screen(app).contains("Drawer closeout")
}

test "w saves the slip and prints it" with scenarios {
  at_closing_time(() => {
    app = at_result(Entries { fives: 7 })
    expect screen(app).contains("$165.00")
    press(app, "\tw", "Saved as ./{first_slip}")
    expect app.wait_for_exit(1s) == 0
    expect holds(first_slip, "Deposit $25.00, and keep $150.00")
    expect screen(app).contains("The drawer is $10.00 over.")
  })
}

test "the saved slip has the corrected entries, and the difference that was first shown"
    with scenarios {
  at_closing_time(() => {
    app = at_deposit()
    press(app, back.repeat(4) + "\r\r\r\r5\t\t\t\tw", "Saved as")
    expect app.wait_for_exit(1s) == 0
    expect holds(first_slip, "Deposit $15.00, and keep $150.00")
    expect holds(first_slip, "The drawer is balanced.")
    expect holds(
      first_slip,
      "Entries changed after the expected cash was shown. At first: $10.00 short.",
    )
  })
}

test "registers that close at the same time each get a slip, and leave earlier ones alone"
    with scenarios {
  at_closing_time(() => {
    write_file("slips/{first_slip}", "this morning")
    apps = [at_deposit(folder: "slips"), at_deposit(Entries { fives: 4 }, "slips")]
    for app in apps { app.type_text("w") }
    for app in apps { expect app.wait_for_exit(1m) == 0 }

    expect read_file("slips/{first_slip}") == "this morning"
    for deposit in ["Deposit $5.00", "Deposit $10.00"] {
      expect [second_slip, "slip-2027-01-06-3.txt"].count(name => holds("slips/{name}", deposit))
        == 1
    }
  })
}

test "a slip that can't be saved is still printed" with scenarios {
  at_closing_time(() => {
    app = at_deposit()
    main_host().edit_disk(disk => disk.free_bytes = 0)
    app.type_text("w")
    expect app.wait_for_exit(1m) == 1 and read_file(first_slip) is none
    expect app.terminal_output().contains("CASH DRAWER CLOSEOUT")
    expect screen(app).contains("the slip wasn't saved")
  })
}

test "whatever fails, the earlier slip is kept, and a new one is whole or isn't there"
    with scenarios {
  at_closing_time(() => {
    write_file(first_slip, "this morning")
    power_loss()
    app = at_deposit()
    simulate(() => {
      app.type_text("w")
      _ = app.wait_for_exit(1m)
    })

    exit_code = app.wait_for_exit(1m)
    if exit_code == 0 { power_loss() }
    expect read_file(first_slip) == "this morning"
    if read_file(second_slip) is some(saved) {
      expect saved.starts_with("CASH DRAWER CLOSEOUT") and saved.ends_with("____________________\n")
    } else {
      expect exit_code != 0 and not app.terminal_output().contains("Saved as")
    }

    if exit_code == 1 {
      expect screen(app).contains("the slip wasn't saved")
      expect app.terminal_output().contains("Deposit $5.00, and keep $150.00")
    }
  })
}

test "keys that follow w can't change or lose the slip" with scenarios {
  at_closing_time(() => {
    app = at_deposit()
    press(app, "w" + back.repeat(4) + "1\t", "Saved as")
    expect app.wait_for_exit(1s) == 0 and holds(first_slip, "Deposit $5.00, and keep $150.00")
  })
}

test "the terminal stops marking pastes, however the form ends" with scenarios {
  at_closing_time(() => {
    app = at_deposit()
    app.type_text(each("w", "qy", "\x03\x03"))
    expect app.wait_for_exit(1s) is not none
    modes = app.terminal_output().split_text("\x1b[?2004").map(rest => Text(rest.first_bytes(1)))
    expect modes.has("h") and modes.last() == "l"
  })
}

test "a wrong folder is reported before the count begins" with scenarios {
  at_closing_time(() => {
    write_file("slips/readme", "")
    app = start_command(each("nowhere", "slips/readme"), has_terminal: true)
    expect app.wait_for_exit(1s) == 1 and screen(app).contains("isn't a folder")
  })
}

test "it says so if there's no terminal" with scenarios {
  at_closing_time(() => {
    app = start_command("")
    expect app.wait_for_exit(1s) == 1 and app.stderr().contains("can't use the terminal")
  })
}

// Closeouts that are left unfinished. What's said of a record is read from standard error, since a
// simulated terminal doesn't hold a logged line back until the form has gone, as a real one does.

const short_day_record = """
  UNFINISHED CLOSEOUT
  2027-01-06 21:30 UTC

  Opening cash   $150.00
  Cash sales      $15.00
  Payouts          $0.00
  Expected cash  $165.00
  Counted        $155.00

  The drawer is $10.00 short.

  """

test "every way out of every step leaves a record, once the expected cash has been shown"
    with scenarios {
  at_closing_time(() => {
    app = at_result()
    press(app, each("", "\t", back, back.repeat(2), back.repeat(3), back.repeat(4)), "")
    check_exit(app, each(Exit.all))
    expect files() == [first_record] and read_file(first_record) == short_day_record
    expect app.stderr().contains("a record was saved as ./{first_record}")
  })
}

test "so does a way out of a dialog, and a payout that's waiting for its reason is left out"
    with scenarios {
  at_closing_time(() => {
    app = at_result()
    (keys, question) = each(
      ("q", "Quit without"),
      ("\t\x03", "Quit without"),
      (back.repeat(2) + "10\rice", "$10.00 for?"),
    )
    press(app, keys, question)
    check_exit(app, each(interruptions))
    expect files() == [first_record] and read_file(first_record) == short_day_record
  })
}

test "the record is for the entries at the end, without what was only typed" with scenarios {
  at_closing_time(() => {
    app = at_result()
    press(app, back.repeat(3) + "\r\r\r\r5\r9", "9_")
    exit = each(Exit.all)

    // A q would only be typed, so that way out begins with Backspace.
    if exit is :quit { press(app, "\x7f", "q quit") }
    check_exit(app, exit)
    expect holds(first_record, "Counted        $165.00\n\nThe drawer is balanced.\n")
    expect holds(
      first_record,
      "Entries changed after the expected cash was shown. At first: $10.00 short.",
    )
  })
}

test "a second record gets the next number" with scenarios {
  at_closing_time(() => {
    check_exit(at_result(), :sigterm)
    app = at_result()
    check_exit(app, :sighup)
    expect files() == [second_record, first_record] and app.stderr().contains(second_record)
    for name in files() { expect read_file(name) == short_day_record }
  })
}

test "registers that are left at the same time each get a record" with scenarios {
  at_closing_time(() => {
    write_file("shared/{first_record}", "this morning")
    apps = [at_result(folder: "shared"), at_result(Entries { fives: 4 }, "shared")]
    for app in apps { leave(app, :quit) }
    for app in apps { expect app.wait_for_exit(1m) == 1 }

    expect files("shared").size == 3 and read_file("shared/{first_record}") == "this morning"
    for verdict in ["is $10.00 short", "is $5.00 short"] {
      expect files("shared").count(name => holds("shared/{name}", verdict)) == 1
    }
  })
}

test "a record has the local date and time" with scenarios {
  at_closing_time(settings: ["TZ=JST-9"], scene: () => {
    check_exit(at_result(), :quit)
    expect holds("unfinished-2027-01-07.txt", "2027-01-07 06:30 JST")
  })
}

test "a run that ends before the reveal saves nothing, and shows no totals" with scenarios {
  at_closing_time(() => {
    app = at_reveal_question()
    exit = each(Exit.all)
    if exit is :quit or each(true, false) { press(app, "n", "Paid by") }
    check_exit(app, exit)
    expect files() == [] and not app.terminal_output().contains("165")
    expect screen(app).trim() == "closeout: no slip was written"
    expect not app.stderr().contains("record")
  })
}

test "a run that ends with w saves no record, even if the slip can't be saved" with scenarios {
  at_closing_time(() => {
    app = at_result()
    is_full = each(false, true)
    if is_full { set_disk_fault(:full) }
    app.type_text("\tw")
    expect app.wait_for_exit(1m) == if is_full { 1 } else { 0 }
    expect files().size == if is_full { 0 } else { 1 }
    expect not app.stderr().contains("record")
  })
}

test "it says so if the folder has gone, and the exit code is the same" with scenarios {
  at_closing_time(() => {
    main_host().run_function(() => io.make_folders("gone"))
    app = at_result(folder: "gone")
    main_host().run_function(() => io.remove("gone"))
    check_exit(app, each(Exit.all))
    expect app.stderr().contains("the record couldn't be saved") and files() == []
  })
}

test "a Ctrl-C or a signal while the record is being saved doesn't lose it" with scenarios {
  at_closing_time(() => {
    app = at_result()
    set_disk_fault(:slow(1s))
    leave(app, :ctrl_c)
    expect app.wait_for_exit(500ms) is none
    exit = each(interruptions)
    check_exit(app, exit)
    expect files() == [first_record] and read_file(first_record) == short_day_record
  })
}

test "whatever fails, the earlier record is kept, and a new one is whole or isn't there"
    with scenarios {
  at_closing_time(() => {
    write_file(first_record, "this morning")
    power_loss()
    app = at_result()
    simulate(() => {
      leave(app, :quit)
      _ = app.wait_for_exit(1m)
    })

    exit_code = app.wait_for_exit(1m)
    says_saved = app.stderr().contains("a record was saved as ./{second_record}")
    if exit_code == 1 {
      expect says_saved != app.stderr().contains("the record couldn't be saved")
    }

    power_loss()
    expect read_file(first_record) == "this morning"
    if read_file(second_record) is some(saved) {
      expect saved.starts_with("UNFINISHED CLOSEOUT") and saved.ends_with("$10.00 short.\n")
    } else {
      expect not says_saved
    }
  })
}

const record_line = "Another closeout was left unfinished today: see unfinished-2027-01-06.txt."

fn write_slip(app: HostProcess) {
  press(app, "\tw", "Saved as")
  expect app.wait_for_exit(1s) == 0
}

test "the next slip names the record, which the form shows nothing of" with scenarios {
  at_closing_time(() => {
    check_exit(at_result(), :quit)
    app = at_reveal_question(Entries { fives: 5 })
    expect not ["155.00", "short", "nfinished"].any(text => app.terminal_output().contains(text))
    press(app, "y", "The drawer is balanced.")
    write_slip(app)

    expect files() == [first_slip, first_record] and read_file(first_record) == short_day_record
    expect holds(first_slip, "The drawer is balanced.") and holds(first_slip, "Deposit $15.00,")
    expect holds(first_slip, "\n\n{record_line}\n\nCounted by")
    expect screen(app).lines().has(record_line)
  })
}

test "every slip in a shared folder names the first record, and has its own number" with scenarios {
  at_closing_time(() => {
    write_file("shared/readme", "")
    apps = [at_result(folder: "shared"), at_result(Entries { fives: 5 }, "shared")]
    for _ in 0..2 { check_exit(at_result(folder: "shared"), :quit) }
    for app in apps { write_slip(app) }
    for name in [first_slip, second_slip] { expect holds("shared/{name}", record_line) }
  })
}

test "a slip is as it always was, unless its folder has the first record of its date"
    with scenarios {
  at_closing_time(() => {
    other = each("unfinished-2027-01-05.txt", second_record, "elsewhere/{first_record}")
    write_file(other, short_day_record)
    app = at_result()
    press(app, "qn", "The drawer is $10.00 short.")
    write_slip(app)

    expect files().size == 2 and read_file(first_slip) == """
      CASH DRAWER CLOSEOUT
      2027-01-06 21:30 UTC

      Deposit $5.00, and keep $150.00 as starting change.

                   Count     Keep  Remove  Deposit
      $20 notes        7        7       0    $0.00
      $5 notes         3        2       1    $5.00
      Total      $155.00  $150.00            $5.00

      Opening cash   $150.00
      Cash sales      $15.00
      Payouts          $0.00
      Expected cash  $165.00
      Counted        $155.00

      The drawer is $10.00 short.
      Any one of these would explain it to the cent:
      - A card sale of $10.00 may have been rung up as cash (no. 2).
      - Recount the $5 notes: there may be 5, not 3.
      - Recount the $10 notes: there may be 1, not 0.
      - Recount the rolls of halves: there may be 1, not 0.
      - Recount the rolls of quarters: there may be 1, not 0.

      Counted by ____________________   Checked by ____________________

      """
  })
}

test "a slip that's written after midnight doesn't name the day before's record" with scenarios {
  at_closing_time(() => {
    check_exit(at_result(), :quit)
    app = at_result(Entries { fives: 5 })
    move_clock(3h)
    write_slip(app)
    expect read_file("slip-2027-01-07.txt") is some(saved) and not saved.contains("unfinished")
  })
}

test "a slip that's only printed names the record too" with scenarios {
  at_closing_time(() => {
    check_exit(at_result(), :quit)
    app = at_result(Entries { fives: 5 })
    set_disk_fault(:full)
    press(app, "\tw", "the slip wasn't saved")
    expect app.wait_for_exit(1s) == 1 and screen(app).lines().has(record_line)
  })
}

test "if the record can't be looked for, it says so, and still writes the slip" with scenarios {
  at_closing_time(() => {
    write_file(first_record, short_day_record)
    app = at_result()
    main_host().edit_disk(disk => disk.denied.push(first_record))
    write_slip(app)
    expect app.stderr().contains("can't tell whether a closeout was left unfinished today")
    expect holds(first_slip, "Deposit $5.00,")
  })
}

// The change plan

const plan_file = "change-plan.txt"

fn check_refused(app: HostProcess, message: Str) {
  expect app.wait_for_exit(1m) == 1 and app.stderr().contains(message)
  expect app.stderr().contains(plan_file) and not app.terminal_output().contains("Drawer closeout")
  expect files() == [plan_file]
}

test "a plan with a wrong line is refused before the form opens" with scenarios {
  at_closing_time(() => {
    line =
      each("2 rolls of dimes", "0 dimes", "10000 dimes", "1,000 pennies", "dimes", "5 $1 notes")
    write_file(plan_file, "40 $1 notes\n\n{line}\n")
    check_refused(start_command("", has_terminal: true), "line 3 ")
  })
}

test "so is one with a line that isn't UTF-8" with scenarios {
  at_closing_time(() => {
    write_file(plan_file, concat(["40 $1 notes\n5 dimes", [0xa0]]))
    check_refused(start_command("", has_terminal: true), "line 2 ")
  })
}

table Unreadable | reason: Str {
  denied         | "denied"
  folder         | "folder"
  broken_link    | "no such file"
}

test "a plan that's there but can't be read is refused" with scenarios {
  at_closing_time(() => {
    unreadable = each(Unreadable.all)
    match unreadable {
      :denied => {
        write_file(plan_file, "40 $1 notes")
        main_host().edit_disk(disk => disk.denied.push(plan_file))
      }
      :folder => main_host().run_function(() => io.make_folders(plan_file))
      :broken_link => main_host().run_function(() => file_details.make_symlink("gone", plan_file))
    }

    app = start_command("", has_terminal: true)
    check_refused(app, "the plan can't be read")
    expect app.stderr().contains(unreadable.reason)
  })
}

test "the plan is the one in the slip's folder" with scenarios {
  at_closing_time(() => {
    write_file(plan_file, "wrong")
    write_file("shared/{plan_file}", short_day_plan)
    app = start_command("shared", has_terminal: true)
    press(app, "", "Change plan: $30.00")
    check_exit(app, :sigterm)
  })
}

const short_day_plan = "20 $1 notes\n40 quarters\n"

const short_day_deposit = """
  Deposit $5.00, and keep $150.00 as starting change.

               Count     Keep  Remove  Deposit
  $20 notes        7        7       0    $0.00
  $5 notes         3        2       1    $5.00
  Total      $155.00  $150.00            $5.00

  Change order: swap $30.00 of the starting change at the safe.
                     Give  Get
  $20 notes             1    0
  $5 notes              2    0
  $1 notes              0   20
  rolls of quarters     0    1


  """

test "the deposit step and the slip have the order, for the plan as it was at the start"
    with scenarios {
  at_closing_time(() => {
    write_file(plan_file, short_day_plan)
    app = at_result()
    write_file(plan_file, "1 $20 notes")
    press(app, "\t", "write the slip")
    expect screen(app)
      .lines()
      .map(line => Text(line.trim_prefix(" ").trim_end()))
      .join("\n")
      .contains(short_day_deposit)
    write_slip(app)
    expect holds(first_slip, short_day_deposit + "Opening cash")
  })
}

test "a plan doesn't change the record" with scenarios {
  at_closing_time(() => {
    write_file(plan_file, short_day_plan)
    check_exit(at_result(), each(Exit.all))
    expect read_file(first_record) == short_day_record
  })
}

test "an empty plan changes neither the form nor the slip" with scenarios {
  at_closing_time(() => {
    write_slip(at_result())
    write_file(plan_file, each("", " \r\n\n"))
    app = at_result()
    write_slip(app)
    expect not app.terminal_output().contains("plan")
    expect read_file(second_slip) == read_file(first_slip)
  })
}

// The card terminal's total. Each day has a target of $150, and counts seven $20 and three $5
// notes.

const short_day_causes: List<Text> = [
  "A card sale of $10.00 may have been rung up as cash (no. 2).",
  "Recount the $5 notes: there may be 5, not 3.",
  "Recount the $10 notes: there may be 1, not 0.",
  "Recount the rolls of halves: there may be 1, not 0.",
  "Recount the rolls of quarters: there may be 1, not 0.",
]

// `total` and `sales` are the keys to press on the terminal's total and on the sales step.
fn with_total(total: Str, sales: Str = Entries {}.sales, opening: Str = "150") -> Entries {
  Entries { start: "{opening}\r150\r{total}", sales }
}

// Writes the slip. It and the result step both have these lines, and just these causes.
fn check_result(app: HostProcess, lines: [Str], causes: [Text]) {
  shown = screen(app)
  write_slip(app)
  saved = read_file(first_slip) else panic("there's no slip")
  expect saved.contains("Deposit $5.00, and keep $150.00")
  for text in [shown, saved] {
    for line in lines { expect text.lines().any(other => other.trim() == line) }
    expect lines_like("- _", text) == causes
  }
}

test "card sales are net of card refunds" with scenarios {
  at_closing_time(() => {
    check_result(
      at_result(with_total("-12", "5\r8c-20c")),
      ["Card sales are -$12.00, and the terminal has the same.", "The drawer is balanced."],
      [],
    )
  })
}

test "a terminal's total of zero isn't blank" with scenarios {
  at_closing_time(() => {
    check_result(
      at_result(with_total("0")),
      ["Card sales are $0.00, and the terminal has the same."],
      short_day_causes,
    )
  })
}

test "a terminal's total that's blanked again leaves the slip as it was" with scenarios {
  at_closing_time(() => {
    write_slip(at_result())
    write_slip(at_result(with_total("10\r{back}\r\rx")))
    expect read_file(second_slip) == read_file(first_slip)
  })
}

test "switching the sales that were rung up as cash closes the gap" with scenarios {
  at_closing_time(() => {
    app = at_result(with_total("26.75", "5\r7.35\r11.40\r8c"))
    press(app, "{back}\x1b[A\x1b[A \x1b[A \t", "The drawer is balanced.")
    check_result(
      app,
      [
        "Card sales are $26.75, and the terminal has the same.",
        "The drawer is balanced.",
        "Entries changed after the expected cash was shown. At first: $18.75 short.",
      ],
      [],
    )
  })
}

test "two card sales that were rung up as cash are explained, but only with the terminal's total"
    with scenarios {
  at_closing_time(() => {
    sales = "5\r7.35\r11.40\r8c"
    if each(true, false) {
      check_result(
        at_result(with_total("26.75", sales)),
        ["Card sales are $8.00, and the terminal has $18.75 more.", "The drawer is $18.75 short."],
        ["Card sales of $18.75 in all may have been rung up as cash."],
      )
      expect not holds(first_slip, "No single")
    } else {
      app = at_result(with_total("", sales))
      check_result(app, ["No single simple mistake matches that amount."], [])
      expect not app.terminal_output().contains("Card sales") and not holds(first_slip, "Card")
    }
  })
}

test "so are cash sales that were rung up as card" with scenarios {
  at_closing_time(() => {
    check_result(
      at_result(with_total("8", "1.85c3.15c8c")),
      ["Card sales are $13.00, and the terminal has $5.00 less.", "The drawer is $5.00 over."],
      [
        "Cash sales of $5.00 in all may have been rung up as card.",
        "Recount the $5 notes: there may be 2, not 3.",
      ],
    )
  })
}

test "a total that's added after the reveal is a change, and the record has only the warning"
    with scenarios {
  at_closing_time(() => {
    app = at_result()
    press(app, back.repeat(4) + "\r\r10\t\t\t\t", "Card sales are")
    warning = "Entries changed after the expected cash was shown. At first: $10.00 short."
    if each(true, false) {
      first: List<Text> = ["Card sales of $10.00 in all may have been rung up as cash."]
      check_result(
        app,
        ["Card sales are $0.00, and the terminal has $10.00 more.", warning],
        first + short_day_causes,
      )
    } else {
      check_exit(app, :quit)
      expect read_file(first_record) == "{short_day_record}{warning}\n"
    }
  })
}

test "a gap isn't suggested if the list has too little to account for it" with scenarios {
  at_closing_time(() => {
    recounts = short_day_causes[1..]
    match each(1..=3) {
      1 => check_result(
        at_result(with_total("18", "8c", opening: "165")),
        ["Card sales are $8.00, and the terminal has $10.00 more.", "The drawer is $10.00 short."],
        recounts,
      )
      2 => check_result(
        at_result(with_total("-5", "")),
        ["The drawer is $5.00 over."],
        ["Recount the $5 notes: there may be 2, not 3."],
      )
      else => check_result(
        at_result(with_total("5", "4.99\r-5c", opening: "160.01")),
        ["The drawer is $10.00 short."],
        recounts,
      )
    }
  })
}

test "refunds help to account for a gap" with scenarios {
  at_closing_time(() => {
    (app, verdict, first) = if each(true, false) {
      (
        at_result(with_total("5", "5\r-5c", opening: "160")),
        "$10.00 short",
        "Card sales of $10.00 in all may have been rung up as cash.",
      )
    } else {
      (
        at_result(with_total("-5", "-5\r", opening: "155")),
        "$5.00 over",
        "Cash sales of $5.00 in all may have been rung up as card.",
      )
    }

    expect screen(app).contains(verdict) and lines_like("- _", screen(app)).first() == first
  })
}

// What comes just after w

fn is_whole_slip(text: Str, deposit: Str = "$5.00") -> Bool {
  text.contains("CASH DRAWER CLOSEOUT")
    and text.contains("Deposit {deposit}, and keep $150.00")
    and text.contains("Checked by ____________________")
}

fn has_slip(name: Str, deposit: Str = "$5.00") -> Bool {
  read_file(name) is some(saved) and is_whole_slip(saved, deposit)
}

// What the terminal was sent after the form had gone.
fn printed(app: HostProcess) -> Text { app.terminal_output().cut_text("\x1b[?1049l").1 else "" }

test "SIGTERM just after w doesn't lose the slip" with scenarios {
  at_closing_time(() => {
    app = at_deposit()
    set_disk_fault(:slow(1s))
    app.type_text("w")
    expect app.wait_for_exit(500ms) is none
    leave(app, :sigterm)
    expect app.wait_for_exit(1m) is not none
    expect files() == [first_slip] and has_slip(first_slip) and is_whole_slip(printed(app))
  })
}

test "a register that's stopped while it saves holds up another for only 3 seconds" with scenarios {
  at_closing_time(() => {
    (first, second) = (at_deposit(Entries { fives: 4 }), at_deposit())
    set_disk_fault(:slow(1m))
    first.type_text("w")
    expect first.wait_for_exit(1s) is none
    set_disk_fault(:ok)

    second.type_text("w")
    expect second.wait_for_exit(2900ms) is none
    expect second.wait_for_exit(200ms) == 1 and is_whole_slip(printed(second))
    expect screen(second).contains("the slip wasn't saved")

    expect first.wait_for_exit(5m) == 0
    expect files() == [first_slip] and has_slip(first_slip, "$10.00")
  })
}

fn write_and_wait(app: HostProcess) {
  app.type_text("w")
  expect app.wait_for_exit(5m) is not none
}

// Presses w, and holds the register before one of its file operations while `meanwhile` runs.
// Every operation is tried.
fn at_each_point_of_saving(app: HostProcess, meanwhile: concurrent fn()) {
  most = 30
  operation = each(1..=most)
  (_, held) =
    sim.pause_at_file_operation(operation, 2m, () => write_and_wait(app), _ => meanwhile())
  if operation == 1 { expect held is not none }
  if operation == most { expect held is none }
}

test "once w is taken, the slip is printed, and saved or said not to be, whatever comes next"
    with scenarios {
  set_time_limit(120s)
  at_closing_time(() => {
    app = at_deposit()
    interruption = each(interruptions)
    is_full = each(false, true)
    if is_full { set_disk_fault(:full) }

    // It comes twice, and the disk then takes longer than a signal's time to stop.
    at_each_point_of_saving(
      app,
      () => for _ in 0..2 {
        leave(app, interruption)
        _ = tasks.sleep(time_to_stop)
      },
    )

    expect is_whole_slip(printed(app))
    if is_full {
      expect app.exit_code() == 1 and app.stderr().contains("the slip wasn't saved")
      expect files() == []
    } else {
      expect app.exit_code() == 0 and printed(app).contains("Saved as ./{first_slip}")
      expect files() == [first_slip] and has_slip(first_slip)
    }
  })
}

test "wherever a register stops in its save, another ends in 3 seconds, and its own is whole"
    with scenarios {
  set_time_limit(120s)
  at_closing_time(() => {
    if each(false, true) { write_file(first_slip, "this morning") }
    first = at_deposit(Entries { fives: 4 })
    at_each_point_of_saving(first, () => {
      second = at_deposit()
      second.type_text("w")
      expect second.wait_for_exit(3100ms) is not none and is_whole_slip(printed(second))
      is_saved = files().any(name => has_slip(name))
      expect second.exit_code() == if is_saved { 0 } else { 1 }
      expect is_saved != second.stderr().contains("the slip wasn't saved")
    })

    expect first.exit_code() == 0 and files().count(name => has_slip(name, "$10.00")) == 1
  })
}
