// closeout [FOLDER]
//
// Runs the closing form on the terminal, and then saves and prints its slip. A form that's left
// after the reveal saves a record instead. The folder may hold a plan for the starting change.
import cli
import io
import screen_io { ScreenIo }
import sockets
import system
import tasks
import terminal
import unix
import extra/term_ui as ui
import ./form { Form }
import ./papers { Written, keep_record, save_slip }
import ./plan_file
import ./view

// Counts a cash drawer, picks tomorrow's starting change and writes a deposit slip.
data Options {
  folder: cli.File?,  // where to save the slip (default: the current folder)
}

Options is cli.Cli { folder as "FOLDER" }

// The one call that writes refuses a name that's taken, so no file is ever replaced.
claim never uses files except [io.save_new, io.exists, io.stat, io.read, system.time_zone]

// Nothing is saved but the slip and the record.
claim never uses io.save_new except [run_form]

const stop_signals: List<unix.SignalKind> = [:int, :term, :hup, :quit]

// How long the program has to finish after one of those.
pub const time_to_stop = 5s

// How long the terminal gets to take the end of a slip, before a Ctrl-C could make it drop that.
const time_to_show = 50ms

// The form ends by tidying the terminal with a `write`, which no signal cancels, so a hung terminal
// would block it ahead of the save. Leaving the full screen tidies up too, so this leaves it out.
type ScreenWithoutTidying {}

ScreenWithoutTidying is ScreenIo {
  forward size, palette, is_full_screen, hold, release, draw, read, wait_for_resize, suspend

  fn write(self, _text: Str) {}
}

// Takes over the terminal, runs the form to its end, puts the terminal back and prints any slip.
fn close_out(edit form: Form, folder: Path) -> u8 {
  claim if result == 0 { papers.save(paper: :slip) returned _ }
  claim before print_slip(printed) { last save_slip returned written and written == printed }
  claim after save_slip(_, _) returned _ { print_slip called }

  var written: Written? = none
  (ending, _) = terminal.full_screen(time_to_stop, screen => with ScreenIo = screen.io() {
    with ScreenIo = ScreenWithoutTidying {} { run_form(edit form, folder, edit written) }
  }) catch e {
    if written is some(done) { return print_slip(done) }
    return io.report(1, "closeout: can't use the terminal: {e}")
  }

  if written is some(done) { return print_slip(done) }
  io.report(if ending is :interrupted { 130 } else { 1 }, "closeout: no slip was written")
}

// The slip or the record is saved before the terminal is put back, since that can fail or hang.
// What's logged here is shown once it's back.
fn run_form(edit form: Form, folder: Path, edit written: Written?) -> ui.Ending {
  // A slip is saved exactly if the form was ended by w, and it's for the result that was accepted.
  claim (save_slip called) == (form.accepted() is not none)
  claim before save_slip(closeout, _) {
    last Form.accepted returned accepted and accepted == closeout
  }

  // However the form ends, it's recorded exactly if it was left after the reveal and without a w.
  claim (keep_record called) == (form.has_revealed() and form.accepted() is none)
  claim before keep_record(balance, _) { last Form.unfinished returned left and left == balance }
  claim never uses io.save_new except [save_slip, keep_record]

  // A paste has to arrive whole, since it's taken or refused whole.
  options = ui.Options { uses_mouse: false, uses_alt: false, max_paste_bytes: Size.largest() }
  ending = ui.run(edit form, options, (edit draft, edit provider) => with ui.View = edit provider {
    view.show(edit draft)
  })

  // A signal that has come already cancels this task, which would otherwise stop the save. A later
  // one would leave a slow disk only `time_to_stop`, so for a slip it's ignored.
  if form.accepted() is some(closeout) {
    written =
      sockets.ignore_signals(stop_signals, () => as_cleanup(() => save_slip(closeout, folder)))
  }

  if form.unfinished() is some(balance) { as_cleanup(() => keep_record(balance, folder)) }
  ending
}

// The terminal may have closed by now. Unlike Console.print, this then leaves the exit code alone.
fn print(text: Str) {
  claim io.write_stdout("{text}\n".bytes) called

  as_cleanup(() => io.write_stdout("{text}\n")) catch _ {}
}

// Ignoring the signal isn't enough, since in its normal mode the terminal itself drops what it has
// yet to show at a Ctrl-C. The mode is put back when the program ends.
fn without_interruption(print_all: fn() -> u8) -> u8 {
  sockets.ignore_signals(stop_signals, () => {
    _ = unix.Terminal.set_input_mode(:no_echo)  // This fails only if the terminal has gone.
    exit_code = print_all()
    _ = as_cleanup(() => tasks.sleep(time_to_show))
    exit_code
  })
}

// The slip is printed even if it couldn't be saved, so that the count isn't lost.
fn print_slip(written: Written) -> u8 {
  claim print(written.text) called
  claim (result == 0) == (written.outcome is :saved(_))
  claim if result != 0 { io.report called }

  without_interruption(() => {
    print(written.text)
    match written.outcome {
      :saved(path) => {
        print("Saved as {path.display()}")
        0
      }
      :failed(e) => io.report(1, "closeout: the slip wasn't saved, so copy it from above: {e}")
    }
  })
}

pub fn main() -> u8 {
  claim if result == 0 { papers.save(paper: :slip) returned _ or cli.report called }

  options = cli.read<Options>("closeout") catch e { return cli.report(e) }
  folder: Path = options.folder?.path() else "."

  // It's better to hear of a wrong folder before counting than after.
  found = io.stat(folder) catch e { return io.report(1, "closeout: {e}") }
  if found?.kind != :folder {
    return io.report(1, "closeout: {folder.display()} isn't a folder")
  }

  plan = plan_file.load(folder) catch e { return io.report(1, "closeout: {e.message}") }
  var form = Form.new(plan)

  // The screen catches these too, but not from when it's put back until the slip is printed.
  (exit_code, received) =
    sockets.until_signal(stop_signals, time_to_stop, () => close_out(edit form, folder))

  // If a signal stopped the program, it exits by that signal once main has returned.
  if received is some(signal) { Signals.exit_with_signal(signal) }
  exit_code
}
