// Names slips and records, and saves them in the slip's folder.
import io
import system
import zone
import ./balance { Balance }
import ./closeout { Closeout }
import ./record
import ./slip

// How long other registers may hold up a slip's save.
const max_slip_wait = 3s

// A slip that has yet to be printed, and what came of saving it.
pub data Written { text: Text, outcome: Outcome }
pub type Outcome = saved(Path) | failed(io.Error)

type Paper = slip | unfinished

pub fn save_slip(closeout: Closeout, folder: Path) -> Written {
  claim (result.outcome is :saved(_)) == (save(paper: :slip) returned _)

  // What's saved and what's returned to be printed are both this closeout's slip.
  claim before slip.text(worded, _, named) {
    worded == closeout and last find_record returned found and named == found
  }

  claim before save(paper, _, _, saved, _) {
    paper is :slip and last slip.text returned text and saved == text
  }

  claim last slip.text returned text and result.text == text

  (date, closed_at) = local_now()
  text = slip.text(closeout, closed_at, find_record(folder, date))
  path = save(:slip, folder, date, text, max_slip_wait) catch e {
    return Written { text, outcome: :failed(e) }
  }

  Written { text, outcome: :saved(path) }
}

pub fn keep_record(balance: Balance, folder: Path) {
  // It always tries to save this balance's record, and always says something afterward.
  claim save.calls.size == 1 and Log.line called
  claim before record.text(worded, _) { worded == balance }
  claim before save(paper, _, _, saved, _) {
    paper is :unfinished and last record.text returned text and saved == text
  }

  (date, left_at) = local_now()
  path = save(:unfinished, folder, date, record.text(balance, left_at), forever) catch e {
    return Log.line("closeout: the record couldn't be saved: {e}")
  }

  Log.line("closeout: a record was saved as {path.display()}")
}

// The name of that date's first record, if the folder holds it.
fn find_record(folder: Path, date: Str) -> Text? {
  claim (result is not none) == (io.exists returned true)

  name = file_name(:unfinished, date, 1)

  // This mustn't cost the cashier the slip.
  is_there = io.exists("{folder}/{name}") catch e {
    Log.line("closeout: can't tell whether a closeout was left unfinished today: {e}")
    return none
  }

  if is_there { name } else { none }
}

// `max_wait` is for other registers' saves, of all the names that this tries.
fn save(paper: Paper, folder: Path, date: Str, text: Str, max_wait: Duration) -> Path {
  claim if succeeds { io.save_new(path: result) returned _ }
  claim before io.save_new(_, data, _) { data == text.bytes }

  start = Clock.monotonic()
  var number = 1
  loop {
    path: Path = "{folder}/{file_name(paper, date, number)}"
    wait = max(max_wait - (Clock.monotonic() - start), 0s)
    io.save_new(path, text, wait) catch io.Error { reason: :exists, .. } {
      number += 1
      continue
    }

    return path
  }
}

// Later papers of the same sort and day are numbered from 2.
fn file_name(paper: Paper, date: Str, number: Int) -> Text {
  if number == 1 { "{paper.name}-{date}.txt" } else { "{paper.name}-{date}-{number}.txt" }
}

// The local date, and the date and time as a heading gives them.
fn local_now() -> (Text, Text) {
  // The heading names its time zone, so UTC misleads nobody.
  local = zone.local(system.time_zone()) catch _ { zone.Zone.new_utc() }
  now = Clock.now()
  (local.format("%Y-%m-%d", now), local.format("%Y-%m-%d %H:%M %Z", now))
}
