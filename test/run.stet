// Closes out an ordinary day and a huge one in the built program, PROGRAM, on a terminal of its
// own.
import exec
import net
import settings
import tasks
import extra/tui

// Plays the program's output on `screen`, which is a terminal emulator, until that shows `text`.
fn wait_for(terminal: net.Conn, edit screen: tui.Pane, text: Str) {
  while not screen.frame(0).text().contains(text) {
    output = tasks.limit_waits(30s, () => terminal.next()) catch _ { none }
    _ = screen.push(output else panic("it didn't show {text}, but {screen.frame(0).text()}"))
  }
}

// Types each step's keys, and waits for its text. The last step has to end the program.
fn close_out(steps: [(Text, Text)]) {
  program = settings.program("PROGRAM") else panic("PROGRAM isn't set")
  options = exec.Start {
    input: :terminal,
    output: :terminal,
    rows: 24,
    columns: 80,
    input_permit: exec.any_input(),
  }

  :started(child) = exec.start(program, options) else panic("it didn't start")
  terminal = Exec.stream(child, :input) else panic("it has no terminal")
  var screen = tui.Pane.new(80, 24, 0)
  wait_for(terminal, edit screen, "Drawer closeout")
  for (keys, text) in steps {
    terminal.add(keys.bytes)
    wait_for(terminal, edit screen, text)
  }

  // Read to the end, since it can't end while the terminal's buffer is full.
  while tasks.limit_waits(30s, () => terminal.next()) is not none {}
  if not exec.wait_for_end(child) is :exited(0) { panic("it didn't end cleanly") }
}

fn main() {
  close_out([
    ("150\t2\r", "Counted $200.00"),
    ("\t\t50\r\ty", "The drawer is balanced."),
    ("\tw", "Saved as ./slip-"),
  ])

  // This has the largest count of every piece, a target that takes most of them, and 100,000 sales
  // that each explain the difference.
  sales = "2424.10 cash\r".repeat(100_000)
  close_out([
    ("2181.69\r242000000.01\r" + "999999\r".repeat(19) + "\t", "Paid by"),
    ("\x1b[200~{sales}\x1b[201~", "Added 100"),
    ("\ty", "A card sale of $2,424.10 may have been rung up as cash"),
    ("\t", "Deposit $409,757.58, and keep $242,000,000.01"),
    ("w", "Saved as ./slip-"),
  ])
}
