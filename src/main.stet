// closeout [FOLDER]
//
// Runs the closing form on the terminal, and then saves and prints its slip. A form that's left
// after the reveal saves a record instead. The folder may hold a plan for the starting change.
import cli
import io
import system
import ./console
import ./form { Form }
import ./papers { Written }
import ./plan_file
import ./signals

// Counts a cash drawer, picks tomorrow's starting change and writes a deposit slip.
data Options {
  folder: cli.File?,  // where to save the slip (default: the current folder)
}

Options is cli.Cli { folder as "FOLDER" }

// The one call that writes refuses a name that's taken, so no file is ever replaced.
claim never uses files except [io.save_new, io.exists, io.stat, io.read, system.time_zone]

// Nothing is saved but the slip and the record.
claim never uses io.save_new except [close_out]

pub fn main() -> u8 {
  claim if result == 0 { papers.save(paper: :slip) returned _ or cli.report called }

  options = cli.read<Options>("closeout") catch e { return cli.report(e) }
  folder: Path = options.folder?.path() else "."

  // It's better to hear of a wrong folder before counting than after.
  found = io.stat(folder) catch e { return io.report(1, "closeout: {e}") }
  if found?.kind != :folder {
    return io.report(1, "closeout: {folder.display()} isn't a folder")
  }

  plan = plan_file.load(folder) catch e { return io.report(1, "closeout: {e.message}") }
  var form = Form.new(plan)

  // The full screen catches signals too, but not from when it's put back until the slip is printed.
  signals.catching(() => close_out(edit form, folder))
}

// Runs the form, saves, puts the terminal back and prints. That order is why a slip can't be lost.
fn close_out(edit form: Form, folder: Path) -> u8 {
  claim if result == 0 { papers.save(paper: :slip) returned _ }

  // All that's saved is the slip of the result that was accepted, or the record of what was left.
  claim never uses io.save_new except [papers.save_slip, papers.keep_record]
  claim before papers.save_slip(closeout, _) {
    last Form.accepted returned accepted and accepted == closeout
  }

  claim before papers.keep_record(balance, _) {
    last Form.unfinished returned left and left == balance
  }

  // That same slip is then printed, whatever came of saving it.
  claim after papers.save_slip(_, _) returned _ { console.print_slip called }
  claim before console.print_slip(printed) {
    last papers.save_slip returned written and written == printed
  }

  var written: Written? = none
  ending = console.with_full_screen(screen => {
    // However the form ends, there's a slip exactly after a w, and otherwise a record exactly after
    // the reveal.
    claim (papers.save_slip called) == (form.accepted() is not none)
    claim (papers.keep_record called) == (form.has_revealed() and form.accepted() is none)

    // 1. The form runs to its end.
    form_ending = console.run_form(edit form, screen)

    // 2. The slip or the record is saved. It's a cleanup, or a signal that has come already would
    // cancel it. A later one would leave a slow disk only a few seconds, so a slip ignores it.
    if form.accepted() is some(closeout) {
      written = signals.ignoring(() => as_cleanup(() => papers.save_slip(closeout, folder)))
    }

    if form.unfinished() is some(balance) { as_cleanup(() => papers.keep_record(balance, folder)) }

    // 3. Only now is the terminal put back, since that can fail or hang.
    form_ending
  })

  // 4. The slip is printed, even if it couldn't be saved or the terminal couldn't be put back.
  if written is some(slip) { return signals.ignoring(() => console.print_slip(slip)) }

  match ending {
    :quit => io.report(1, "closeout: no slip was written")
    :interrupted => io.report(130, "closeout: no slip was written")
    :failed(reason) => io.report(1, "closeout: can't use the terminal: {reason}")
  }
}
