// Closes out an ordinary day and a huge one in the built program, PROGRAM, on a terminal of its
// own, with and without a change plan or a card total. It interrupts others, or leaves them
// unfinished.
import exec
import io
import net
import settings
import tasks
import extra/tui

const leave_full_screen = "\x1b[?1049l"

// Plays the program's output on `screen`, which is a terminal emulator, until that shows `text`.
fn wait_for(terminal: net.Conn, edit screen: tui.Pane, text: Str) {
  while not screen.frame(0).text().contains(text) {
    output = tasks.limit_waits(30s, () => terminal.next()) catch _ { none }
    _ = screen.push(output else panic("it didn't show {text}, but {screen.frame(0).text()}"))
  }
}

type Register { child: exec.Child, terminal: net.ConnId }

// Starts the program, and then types each step's keys and waits for its text.
fn Register.after(steps: [(Text, Text)]) -> Register {
  program = settings.program("PROGRAM") else panic("PROGRAM isn't set")
  options = exec.Start {
    input: :terminal,
    output: :terminal,
    error: :terminal,
    rows: 24,
    columns: 80,
    input_permit: exec.any_input(),
  }

  :started(child) = exec.start(program, options) else panic("it didn't start")
  terminal = Exec.stream(child, :input) else panic("it has no terminal")
  var screen = tui.Pane.new(80, 24, 0)
  wait_for(terminal, edit screen, "Drawer closeout")
  for (keys, text) in steps {
    terminal.add(keys.bytes)
    wait_for(terminal, edit screen, text)
  }

  Register { child, terminal }
}

// Reads to the end, since the program can't end while the terminal's buffer is full.
fn Register.rest_of_output(self) -> Text {
  var rest = List<u8>()
  while tasks.limit_waits(30s, () => @terminal.next()) is some(output) { rest.extend(output) }
  rest.utf8_lossy()
}

// Returns the rest of the output.
fn Register.finish(self, wanted: exec.StopResult) -> Text {
  rest = @rest_of_output()
  if exec.wait_for_end(@child) != wanted { panic("it didn't end as it should") }
  rest
}

// The last step has to end the program.
fn close_out(steps: [(Text, Text)]) { _ = Register.after(steps).finish(:exited(0)) }

// This reads the output and not the screen, which a development build's warnings can scroll.
fn terminate(steps: [(Text, Text)]) {
  register = Register.after(steps)
  _ = Exec.signal(register.child, :term, false)
  output = register.finish(:killed(15))
  (_, some(shown)) = output.cut_text(leave_full_screen) else panic("the form stayed: {output}")
  for text in ["a record was saved as ./unfinished-", "no slip was written"] {
    if not shown.contains(text) { panic("it didn't show {text}, but {shown}") }
  }
}

fn close_terminal(steps: [(Text, Text)]) {
  register = Register.after(steps)
  Net.close(register.terminal)
  if exec.wait_for_end(register.child) != :killed(1) { panic("it didn't end by the hangup") }
}

fn check_saved(prefix: Str, text: Str, wanted: Int) {
  names = io.list_names(".").filter(name => name.starts_with(prefix))
  found = names.count(name => io.read_text("./{name}").contains(text))
  if found != wanted { panic("{found} files say {text}, and not {wanted}") }
}

type Interruption = ctrl_c | term | closed_terminal

// Presses w on the short day, and interrupts it after `delay`. It takes away what that leaves.
fn interrupt_after_w(steps: [(Text, Text)], interruption: Interruption, delay: Duration) {
  register = Register.after(steps)
  register.terminal.add("w".bytes)

  // A sleep would be too coarse.
  start = Clock.monotonic()
  while Clock.monotonic() - start < delay {}

  var output = ""
  match interruption {
    :ctrl_c => register.terminal.add("\x03".bytes) catch _ {}  // It may have ended already.
    :term => _ = Exec.signal(register.child, :term, false)
    :closed_terminal => Net.close(register.terminal)
  }

  if interruption != :closed_terminal { output = register.rest_of_output() }
  _ = exec.wait_for_end(register.child)

  what = "{interruption} {delay} after w"
  names = io.list_names(".").filter(name => name.contains("slip-") or name.contains("unfinished-"))
  [name] = names else panic("{what} left {names}")
  saved = io.read_text("./{name}")
  io.remove("./{name}")

  // A signal can overtake the w, but a key can't.
  if name.starts_with("unfinished-") and interruption != :ctrl_c { return }
  if not name.starts_with("slip-") or not saved.contains("Checked by") {
    panic("{what} left {name}: {saved}")
  }

  if interruption != :closed_terminal and not output.replace("\r\n", "\n").contains(saved) {
    panic("{what} printed only {output}")
  }
}

// Presses Ctrl-C while the terminal is behind with a slip that has 3,000 suggestions.
fn interrupt_printing() {
  sales = List.filled_by(3000, at => "{at + 1}.21 cash\r").join("")
  register = Register.after([
    ("0\t45021" + "\r".repeat(6) + "29" + "\r".repeat(6) + "91\t\t", "Paid by"),
    ("\x1b[200~{sales}\x1b[201~", "Added 3"),
    ("\ty", "is $0.09 short"),
    ("\t", "write the slip"),
  ])

  for key in ["w", "\x03"] {
    register.terminal.add(key.bytes)
    _ = tasks.sleep(1s)
  }

  output = register.finish(:exited(0)).replace("\r\n", "\n")
  [name] = io.list_names(".") else panic("it should have left one file")
  if not output.contains(io.read_text("./{name}")) { panic("a part of the slip wasn't printed") }
  io.remove("./{name}")
}

fn main() {
  interrupt_printing()

  short_day: List<(Text, Text)> = [("150\t\r\r7\r\r3\t\t5\r10\r\ty", "$10.00 short")]
  at_deposit = short_day + [("\t", "write the slip")]
  for interruption in Interruption.all {
    for step in 0..=40 {
      // These go up to 20 ms, and are closest together at first.
      interrupt_after_w(at_deposit, interruption, 20ms * (step * step) / 1600)
    }
  }

  close_out([
    ("150\t2\r", "Counted $200.00"),
    ("\t\t50\r\ty", "The drawer is balanced."),
    ("\tw", "Saved as ./slip-"),
  ])

  terminate(short_day)
  close_terminal(short_day)
  check_saved(
    "unfinished-",
    "Expected cash  $165.00\nCounted        $155.00\n\nThe drawer is $10.00 short.",
    2,
  )

  // This has the largest count of every piece, a target that takes most of them, and 100,000 sales
  // that each explain the difference.
  sales = "2424.10 cash\r".repeat(100_000)
  huge_day: List<(Text, Text)> = [
    ("2181.69\r242000000.01\t" + "999999\r".repeat(19) + "\t", "Paid by"),
    ("\x1b[200~{sales}\x1b[201~", "Added 100"),
    ("\ty", "A card sale of $2,424.10 may have been rung up as cash"),
  ]
  close_out(
    huge_day + [("\t", "Deposit $409,757.58, and keep $242,000,000.01"), ("w", "Saved as ./slip-")]
  )
  terminate(huge_day)
  check_saved("unfinished-", "The drawer is $2,424.10 short.", 1)

  // The terminal has the least that can be typed, and 100,000 card sales are far above it.
  card_sales = "999999999.99 card\r".repeat(100_000)
  close_out([
    ("0\r\r-999999999.99\r" + "999999\r".repeat(19) + "\t", "Paid by"),
    ("\x1b[200~{card_sales}\x1b[201~", "Added 100"),
    ("\ty", "Card sales are $99,999,999,999,000.00, and the terminal has"),
    ("\tw", "Saved as ./slip-"),
  ])
  check_saved("slip-", "and the terminal has $100,000,999,998,999.99 less.", 1)

  // On the huge day, a gap that matches comes ahead of all those sales.
  close_out(
    huge_day + [
      ("\x1b[Z".repeat(4) + "\r\r2424.10\t\t\t\t", "Card sales of $2,424.10 in all"),
      ("\tw", "Saved as ./slip-"),
    ]
  )
  check_saved("slip-", "to the cent:\n- Card sales of $2,424.10 in all", 1)

  // The largest target for which a drawer isn't low, with no more of the usual pieces than it
  // takes.
  close_out([
    (
      "3571425\t"
        + "999999\r".repeat(3)
        + "57143\r200000\r"
        + "999999\r".repeat(4)
        + "0\r".repeat(4)
        + "999999\r".repeat(2)
        + "100000\t\t\ty\t",
      "and keep $3,571,425.00",
    ),
    ("w", "Saved as ./slip-"),
  ])

  // The largest plan. With the coins first, every choice between loose and rolled ones stays open.
  coins = ["pennies", "nickels", "dimes", "quarters", "halves", "$1 coins"]
  notes = [1, 2, 5, 10, 20, 50, 100].map(value => "${value} notes")
  names = coins.map(name => Text(name)) + notes
  io.save("change-plan.txt", names.map(name => "9999 {name}\n").join(""))
  close_out(
    huge_day + [
      ("\t", "Deposit $409,757.58, and keep $242,000,000.01"),
      ("\x1b[F", "The starting change meets the plan."),
      ("w", "Saved as ./slip-"),
    ]
  )

  // A target that's too small for it makes the search try all of those choices, many times over.
  close_out([
    ("1000000.01\t" + "999999\r".repeat(19) + "\t\ty\t", "and keep $1,000,000.01"),
    ("\x1b[F", "Still missing 8,990 of the plan's 9,999 $100 notes."),
    ("w", "Saved as ./slip-"),
  ])
}
