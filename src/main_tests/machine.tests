// Helpers for this folder's tests, which run the real main on a simulated machine with a terminal.
import io
import extra/tui
import server/scenarios {
  HostProcess, becomes_true, main_host, move_clock, read_file, start_command,
}
import /src/main

pub const back = "\x1b[Z"

pub const first_slip = "slip-2027-01-06.txt"
pub const second_slip = "slip-2027-01-06-2.txt"
pub const first_record = "unfinished-2027-01-06.txt"
pub const second_record = "unfinished-2027-01-06-2.txt"

// Starts in an empty folder, at 21:30 UTC on 2027-01-06.
pub fn at_closing_time(scene: fn(), settings: [Str] = []) {
  scenarios.run(main.main, autostart: false, settings: settings, () => {
    move_clock(Moment.from_seconds(1_799_271_000) - Clock.now())
    scene()
  })
}

// A simulated machine begins with a folder named data.
pub fn files(folder: Path = ".") -> List<Text> {
  main_host().run_function(() => io.list_names(folder)).filter(name => name != "data")
}

pub fn holds(name: Str, text: Str) -> Bool {
  read_file(name) is some(saved) and saved.contains(text)
}

pub fn screen(app: HostProcess) -> Text {
  var pane = tui.Pane.new(80, 24, 0)
  _ = pane.push(app.terminal_output().bytes)
  pane.frame(0).text()
}

// Types the keys, and waits for the screen to show the text.
pub fn press(app: HostProcess, keys: Str, expected: Str) {
  app.type_text(keys)
  expect becomes_true(1s, () => screen(app).contains(expected))
}

// What's typed on the Start and Sales steps, and how many $5 notes are counted beside seven $20
// notes. The defaults are the short day, which is README.md's first example.
pub data Entries { start: Text = "150", fives: Int = 3, sales: Text = "5\r10\r" }

pub fn at_reveal_question(entries: Entries = Entries {}, folder: Str = "") -> HostProcess {
  app = start_command(folder, has_terminal: true)
  press(app, "", "Drawer closeout")
  press(
    app,
    "{entries.start}\t\r\r7\r\r{entries.fives}\t\t{entries.sales}\t",
    "Reveal the expected cash?",
  )
  app
}

pub fn at_result(entries: Entries = Entries {}, folder: Str = "") -> HostProcess {
  app = at_reveal_question(entries, folder)
  press(app, "y", "The drawer is")
  app
}

pub fn at_deposit(entries: Entries = Entries {}, folder: Str = "") -> HostProcess {
  app = at_result(entries, folder)
  press(app, "\t", "write the slip")
  app
}

pub fn write_slip(app: HostProcess) {
  press(app, "\tw", "Saved as")
  expect app.wait_for_exit(1s) == 0
}

// Each way to stop the program, and its exit code if that comes before w.
pub table Exit    | code: Int {
  quit            | 1
  ctrl_c          | 130
  sigint          | 130
  sigterm         | 143
  sigquit         | 131
  sighup          | 129
  closed_terminal | 129
}

// These work at any time, while a q can be typed into a field or a dialog.
pub const interruptions: List<Exit> = Exit.all.filter(exit => exit != :quit)

pub fn leave(app: HostProcess, exit: Exit) {
  match exit {
    :quit => app.type_text("qy")
    :ctrl_c => app.type_text("\x03\x03")
    :sigint => app.signal(:int)
    :sigterm => app.signal(:term)
    :sigquit => app.signal(:quit)
    :sighup => app.signal(:hup)
    :closed_terminal => {
      app.close_input()
      app.signal(:hup)
    }
  }
}

// Leaves without a slip. The program has to put the terminal back, and say so.
pub fn check_exit(app: HostProcess, exit: Exit) {
  leave(app, exit)
  expect app.wait_for_exit(1m) == exit.code
  expect screen(app).contains("no slip was written") and not screen(app).contains("Drawer closeout")
}

pub const short_day_record = """
  UNFINISHED CLOSEOUT
  2027-01-06 21:30 UTC

  Opening cash   $150.00
  Cash sales      $15.00
  Payouts          $0.00
  Expected cash  $165.00
  Counted        $155.00

  The drawer is $10.00 short.

  """
