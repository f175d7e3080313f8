// The terminal: taking it over, running the form on it, and printing the slip once it's put back.
import io
import screen_io { ScreenIo }
import tasks
import terminal
import unix
import extra/term_ui as ui
import ./form { Form }
import ./papers { Written }
import ./signals
import ./view

// How long the terminal gets to take the end of a slip, before a Ctrl-C could make it drop that.
const time_to_show = 50ms

// The terminal can fail as it's taken over, or as it's put back.
pub type Ending = quit | interrupted | failed(reason: LogLine)

// Takes over the terminal for `work`, and then puts it back. What `work` logs is shown after that.
pub fn with_full_screen(work: fn(terminal.Screen) -> ui.Ending) -> Ending {
  (ending, _) = terminal.full_screen(signals.time_to_stop, work) catch e { return :failed("{e}") }
  if ending is :interrupted { :interrupted } else { :quit }
}

// The form ends by tidying the terminal with a `write`, which no signal cancels, so a hung terminal
// would block it ahead of the save. Leaving the full screen tidies up too, so this leaves it out.
type ScreenWithoutTidying {}

ScreenWithoutTidying is ScreenIo {
  forward size, palette, is_full_screen, hold, release, draw, read, wait_for_resize, suspend

  fn write(self, _text: Str) {}
}

// Shows the form and takes its keys, until it's accepted, quit or interrupted.
pub fn run_form(edit form: Form, screen: terminal.Screen) -> ui.Ending {
  // A paste has to arrive whole, since it's taken or refused whole.
  options = ui.Options { uses_mouse: false, uses_alt: false, max_paste_bytes: Size.largest() }
  with ScreenIo = screen.io() {
    with ScreenIo = ScreenWithoutTidying {} {
      ui.run(edit form, options, (edit draft, edit provider) => with ui.View = edit provider {
        view.show(edit draft)
      })
    }
  }
}

// Prints the slip and what came of saving it, and returns the exit code. Call it while signals are
// ignored.
pub fn print_slip(written: Written) -> u8 {
  claim print(written.text) called
  claim (result == 0) == (written.outcome is :saved(_))
  claim if result != 0 { io.report called }

  // Ignoring the signal isn't enough, since in its normal mode the terminal itself drops what it
  // has yet to show at a Ctrl-C. The mode is put back when the program ends.
  _ = unix.Terminal.set_input_mode(:no_echo)  // This fails only if the terminal has gone.

  print(written.text)
  exit_code: u8 = match written.outcome {
    :saved(path) => {
      print("Saved as {path.display()}")
      0
    }
    :failed(e) => io.report(1, "closeout: the slip wasn't saved, so copy it from above: {e}")
  }

  _ = as_cleanup(() => tasks.sleep(time_to_show))
  exit_code
}

// The terminal may have closed by now. Unlike Console.print, this then leaves the exit code alone.
fn print(text: Str) {
  claim io.write_stdout("{text}\n".bytes) called

  as_cleanup(() => io.write_stdout("{text}\n")) catch _ {}
}
