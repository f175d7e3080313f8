// Runs the built program, PROGRAM, on a terminal of its own, for what a simulation can't show.
// `main` lists the scenarios.
import exec
import file_details
import io
import net
import system
import tasks
import extra/tui

const leave_full_screen = "\x1b[?1049l"

// Plays the program's output on `screen`, which is a terminal emulator, until that shows `text`.
fn wait_for(terminal: net.Conn, edit screen: tui.Pane, text: Str) {
  while not screen.frame(0).text().contains(text) {
    output = tasks.limit_waits(30s, () => terminal.next()) catch _ { none }
    _ = screen.push(output else panic("it didn't show {text}, but {screen.frame(0).text()}"))
  }
}

// Keys to type, and the text that the screen then has to show.
type Step = (Text, Text)

type Register { child: exec.Child, terminal: net.ConnId }

fn program() -> system.Setting { Env.get("PROGRAM") else panic("PROGRAM isn't set") }

// These aren't quite the usual ones, so that resetting the terminal can't pass for putting it back.
fn starting_modes() -> exec.TerminalModes {
  var modes = exec.TerminalModes {}
  modes.set([:ixon], false)
  modes
}

fn Register.start(folder: Path, command: exec.Command) -> Register {
  options = exec.Start {
    input: :terminal,
    output: :terminal,
    error: :terminal,
    folder,
    rows: 24,
    columns: 80,
    terminal_modes: starting_modes(),
    input_permit: exec.any_input(),
  }

  :started(child) = exec.start(command, options) else panic("it didn't start")
  Register { child, terminal: Exec.stream(child, :input) else panic("it has no terminal") }
}

// Starts the program in the folder, waits for the form, and takes the steps.
fn Register.after(folder: Path, steps: [Step], command: exec.Command? = none) -> Register {
  register = Register.start(folder, command else "{program()}")
  var screen = tui.Pane.new(80, 24, 0)
  wait_for(register.terminal, edit screen, "Drawer closeout")
  for (keys, text) in steps {
    register.terminal.add(keys.bytes)
    wait_for(register.terminal, edit screen, text)
  }

  register
}

fn Register.modes(self) -> exec.TerminalModes {
  :ok(modes) = Exec.modes(@terminal) else panic("the terminal's modes can't be read")
  modes
}

// Reads to the end, since the program can't end while the terminal's buffer is full.
fn Register.rest_of_output(self) -> Text {
  var rest = List<u8>()
  while tasks.limit_waits(30s, () => @terminal.next()) is some(output) { rest.extend(output) }
  rest.utf8_lossy()
}

// Returns the rest of the output.
fn Register.finish(self, wanted: exec.StopResult) -> Text {
  rest = @rest_of_output()
  if exec.wait_for_end(@child) != wanted { panic("it didn't end as it should") }
  rest
}

// The last step has to end the program.
fn close_out(folder: Path, steps: [Step]) { _ = Register.after(folder, steps).finish(:exited(0)) }

// This reads the output and not the screen, which a development build's warnings can scroll.
fn terminate(folder: Path, steps: [Step]) {
  register = Register.after(folder, steps)
  _ = Exec.signal(register.child, :term, false)
  output = register.finish(:killed(15))
  (_, some(shown)) = output.cut_text(leave_full_screen) else panic("the form stayed: {output}")
  for text in ["a record was saved as ./unfinished-", "no slip was written"] {
    if not shown.contains(text) { panic("it didn't show {text}, but {shown}") }
  }
}

fn close_terminal(folder: Path, steps: [Step]) {
  register = Register.after(folder, steps)
  Net.close(register.terminal)
  if exec.wait_for_end(register.child) != :killed(1) { panic("it didn't end by the hangup") }
}

// The program has to end by itself and say `text`, without opening the form or saving a file.
fn check_no_form(folder: Path, command: exec.Command, exit_code: u8, text: Str) {
  names = io.list_names(folder)
  output = Register.start(folder, command).finish(:exited(exit_code))
  if not output.contains(text) or output.contains("Drawer closeout") { panic("it showed {output}") }
  if io.list_names(folder) != names { panic("it saved a file") }
}

fn check_saved(folder: Path, prefix: Str, text: Str, wanted: Int) {
  names = io.list_names(folder).filter(name => name.starts_with(prefix))
  found = names.count(name => io.read_text("{folder}/{name}").contains(text))
  if found != wanted { panic("{found} files say {text}, and not {wanted}") }
}

type Interruption = ctrl_c | term | closed_terminal

// Presses w on the short day, and interrupts it after `delay`. It takes away what that leaves.
fn interrupt_after_w(folder: Path, interruption: Interruption, delay: Duration) {
  register = Register.after(folder, short_day_deposit)
  register.terminal.add("w".bytes)

  // A sleep would be too coarse.
  start = Clock.monotonic()
  while Clock.monotonic() - start < delay {}

  var output = ""
  match interruption {
    :ctrl_c => register.terminal.add("\x03".bytes) catch _ {}  // It may have ended already.
    :term => _ = Exec.signal(register.child, :term, false)
    :closed_terminal => Net.close(register.terminal)
  }

  if interruption != :closed_terminal { output = register.rest_of_output() }
  _ = exec.wait_for_end(register.child)

  what = "{interruption} {delay} after w"
  names =
    io.list_names(folder).filter(name => name.contains("slip-") or name.contains("unfinished-"))
  [name] = names else panic("{what} left {names}")
  saved = io.read_text("{folder}/{name}")
  io.remove("{folder}/{name}")

  // A signal can overtake the w, but a key can't.
  if name.starts_with("unfinished-") and interruption != :ctrl_c { return }
  if not name.starts_with("slip-") or not saved.contains("Checked by") {
    panic("{what} left {name}: {saved}")
  }

  if interruption != :closed_terminal and not output.replace("\r\n", "\n").contains(saved) {
    panic("{what} printed only {output}")
  }
}

fn pasted(text: Str) -> Text { "\x1b[200~{text}\x1b[201~" }

// Days to enter

// README.md's first example, as far as its result.
const short_day: List<Step> = [("150\t\r\r7\r\r3\t\t5\r10\r\ty", "$10.00 short")]

const short_day_deposit: List<Step> = short_day + [("\t", "write the slip")]

const largest_counts = "999999\r".repeat(19)

// This has the largest count of every piece, a target that takes most of them, and 100,000 sales
// that each explain the difference.
fn huge_day() -> List<Step> {
  [
    ("2181.69\r242000000.01\t" + largest_counts + "\t", "Paid by"),
    (pasted("2424.10 cash\r".repeat(100_000)), "Added 100"),
    ("\ty", "A card sale of $2,424.10 may have been rung up as cash"),
  ]
}

const huge_deposit = "Deposit $409,757.58, and keep $242,000,000.01"

// With the coins first, every choice between loose and rolled ones stays open.
fn save_largest_plan(folder: Path) {
  coins = ["pennies", "nickels", "dimes", "quarters", "halves", "$1 coins"]
  notes = [1, 2, 5, 10, 20, 50, 100].map(value => "${value} notes")
  names = coins.map(name => Text(name)) + notes
  io.save("{folder}/change-plan.txt", names.map(name => "9999 {name}\n").join(""))
}

// Scenarios

fn ordinary_day(folder: Path) {
  close_out(folder, [
    ("150\t2\r", "Counted $200.00"),
    ("\t\t50\r\ty", "The drawer is balanced."),
    ("\tw", "Saved as ./slip-"),
  ])
}

fn command_line(folder: Path) {
  for name in ["a", "b"] { io.make_folders("{folder}/{name}") }
  check_no_form(folder, "{program()} a b", 2, "too many arguments")
  check_no_form(folder, "{program()} --help", 0, "usage: closeout [FOLDER]")
  for name in ["a", "b"] { check_saved("{folder}/{name}", "", "", 0) }
}

fn plan_that_is_a_pipe(folder: Path) {
  file_details.make_pipe("{folder}/change-plan.txt", 0o644)
  check_no_form(folder, "{program()}", 1, "the plan can't be read")
}

// The link leads out of the slip's folder, so it's followed only from the folder that holds both.
fn plan_that_is_a_link(folder: Path) {
  io.save("{folder}/plan.txt", "20 $1 notes\n")
  io.make_folders("{folder}/reg1")
  file_details.make_symlink("../plan.txt", "{folder}/reg1/change-plan.txt")

  steps: List<Step> = [("", "Change plan: $20.00"), ("q", "no slip was written")]
  _ = Register.after(folder, steps, "{program()} reg1").finish(:exited(1))
  check_no_form("{folder}/reg1", "{program()}", 1, "the plan can't be read")
}

// The terminal's modes are put back after w, whether or not the slip could be saved.
fn terminal_modes_after_w(folder: Path) {
  for is_removed in [false, true] {
    io.make_folders("{folder}/slips")
    register = Register.after(folder, short_day_deposit, "{program()} slips")
    if register.modes().has(:echo) { panic("the form should have turned the echo off") }
    if is_removed { io.remove_tree("{folder}/slips") }
    register.terminal.add("w".bytes)

    output = register.finish(:exited(if is_removed { 1 } else { 0 }))
    outcome = if is_removed { "the slip wasn't saved" } else { "Saved as slips/slip-" }
    for text in ["CASH DRAWER CLOSEOUT", "Deposit $5.00, and keep $150.00", "Checked by", outcome] {
      if not output.contains(text) { panic("it didn't show {text}, but {output}") }
    }

    if register.modes() != starting_modes() { panic("the terminal's modes weren't put back") }
  }
}

fn unfinished_closeouts(folder: Path) {
  terminate(folder, short_day)
  close_terminal(folder, short_day)
  check_saved(
    folder,
    "unfinished-",
    "Expected cash  $165.00\nCounted        $155.00\n\nThe drawer is $10.00 short.",
    2,
  )
}

fn interruptions_after_w(folder: Path) {
  for interruption in Interruption.all {
    for step in 0..=40 {
      // These go up to 20 ms, and are closest together at first.
      interrupt_after_w(folder, interruption, 20ms * (step * step) / 1600)
    }
  }
}

// The slip has 3,000 suggestions, so the terminal is behind with it when the Ctrl-C comes.
fn ctrl_c_while_printing(folder: Path) {
  sales = List.filled_by(3000, at => "{at + 1}.21 cash\r").join("")
  register = Register.after(folder, [
    ("0\t45021" + "\r".repeat(6) + "29" + "\r".repeat(6) + "91\t\t", "Paid by"),
    (pasted(sales), "Added 3"),
    ("\ty", "is $0.09 short"),
    ("\t", "write the slip"),
  ])

  for key in ["w", "\x03"] {
    register.terminal.add(key.bytes)
    _ = tasks.sleep(1s)
  }

  output = register.finish(:exited(0)).replace("\r\n", "\n")
  [name] = io.list_names(folder) else panic("it should have left one file")
  if not output.contains(io.read_text("{folder}/{name}")) {
    panic("a part of the slip wasn't printed")
  }
}

fn slip_of_huge_day(folder: Path) {
  close_out(folder, huge_day() + [("\t", huge_deposit), ("w", "Saved as ./slip-")])
}

fn record_of_huge_day(folder: Path) {
  terminate(folder, huge_day())
  check_saved(folder, "unfinished-", "The drawer is $2,424.10 short.", 1)
}

// A gap that matches comes ahead of all the sales that do.
fn gap_on_huge_day(folder: Path) {
  close_out(
    folder,
    huge_day() + [
      ("\x1b[Z".repeat(4) + "\r\r2424.10\t\t\t\t", "Card sales of $2,424.10 in all"),
      ("\tw", "Saved as ./slip-"),
    ],
  )
  check_saved(folder, "slip-", "to the cent:\n- Card sales of $2,424.10 in all", 1)
}

// The terminal has the least that can be typed, and 100,000 card sales are far above it.
fn largest_gap(folder: Path) {
  close_out(folder, [
    ("0\r\r-999999999.99\r" + largest_counts + "\t", "Paid by"),
    (pasted("999999999.99 card\r".repeat(100_000)), "Added 100"),
    ("\ty", "Card sales are $99,999,999,999,000.00, and the terminal has"),
    ("\tw", "Saved as ./slip-"),
  ])
  check_saved(folder, "slip-", "and the terminal has $100,000,999,998,999.99 less.", 1)
}

// The drawer has no more of the usual pieces than that takes.
fn largest_target_that_is_not_low(folder: Path) {
  notes = "999999\r".repeat(3) + "57143\r200000\r" + "999999\r".repeat(2)
  coins = "999999\r".repeat(2) + "0\r".repeat(4)
  rolls = "999999\r".repeat(2) + "100000"
  close_out(folder, [
    ("3571425\t{notes}{coins}{rolls}\t\t\ty\t", "and keep $3,571,425.00"),
    ("w", "Saved as ./slip-"),
  ])
}

fn largest_plan_that_is_met(folder: Path) {
  save_largest_plan(folder)
  close_out(
    folder,
    huge_day() + [
      ("\t", huge_deposit),
      ("\x1b[F", "The starting change meets the plan."),
      ("w", "Saved as ./slip-"),
    ],
  )
}

// A target that's too small for the plan makes the search try every choice, many times over.
fn largest_plan_that_is_not_met(folder: Path) {
  save_largest_plan(folder)
  close_out(folder, [
    ("1000000.01\t" + largest_counts + "\t\ty\t", "and keep $1,000,000.01"),
    ("\x1b[F", "Still missing 8,990 of the plan's 9,999 $100 notes."),
    ("w", "Saved as ./slip-"),
  ])
}

// Each scenario gets an empty folder, so any can run alone. A failure follows its name in the log.
fn run<E>(name: Str, scenario: fn(Path) fails E | io.Error) {
  Log.line("scenario: {name}")
  io.with_temp_folder(scenario)
}

fn main() {
  run("an ordinary day", ordinary_day)
  run("a wrong command line, and --help", command_line)
  run("a plan that's a named pipe", plan_that_is_a_pipe)
  run("a plan that's a link", plan_that_is_a_link)
  run("the terminal's modes after w", terminal_modes_after_w)
  run("unfinished closeouts", unfinished_closeouts)
  run("interruptions after w", interruptions_after_w)
  run("Ctrl-C while printing", ctrl_c_while_printing)
  run("the slip of the huge day", slip_of_huge_day)
  run("the record of the huge day", record_of_huge_day)
  run("a gap on the huge day", gap_on_huge_day)
  run("the largest gap", largest_gap)
  run("the largest target for which a drawer isn't low", largest_target_that_is_not_low)
  run("the largest plan, when it's met", largest_plan_that_is_met)
  run("the largest plan, when it isn't met", largest_plan_that_is_not_met)
}
