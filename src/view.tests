// These tests type into the view, which a Session runs with no terminal.
import ./cash { Tally }

const up = "\x1b[A"
const down = "\x1b[B"
const back = "\x1b[Z"
const escape = "\x1b"
const backspace = "\x7f"

type Register { form: Form, session: ui.Session, screen: Text = "" }

fn Register.new() -> Register {
  Register { form: Form.new(), session: ui.Session.new((80, 24)) }
}

fn Register.press(edit self, keys: Str) {
  @session.send_keys(keys, uses_alt: false)
  frame = @session.render((edit provider) => with ui.View = edit provider { show(edit @form) })
  @screen = frame.text()
}

fn after(keys: Str) -> Register {
  var register = Register.new()
  register.press(keys)
  register
}

// These keys open with $150, and reach each step.
const to_count = "150\t"

test "tomorrow's target is the opening cash unless it's typed over" {
  expect after("150.25\r").form.target() == 150.25
  register = after("150\r200\r")
  expect register.form.day.opening == 150 and register.form.target() == 200
  expect register.form.step == :count
}

test "the opening cash can't be skipped or negative, but can be nothing" {
  expect after("\r\r").screen.contains("Enter the cash that the drawer opened with.")
  expect after("\r9\t").form.step == :start
  expect after("-5\t").screen.contains("can't be negative")
  expect after("0\t").form.step == :count
}

test "counts are entered one after another, and added up" {
  register = after(to_count + "1\r\r12\r")
  expect register.form.day.counted == Tally.of([(:hundred, 1), (:twenty, 12)])
  expect register.screen.contains("$240.00") and register.screen.contains("Counted $340.00")
}

test "moving away enters a count, and typing replaces one" {
  expect after(to_count + "12{down}{up}3{up}").form.day.counted == Tally.of([(:hundred, 3)])
  register = after(to_count + "12{back}")
  expect register.form.step == :start and register.form.day.counted.get(:hundred) == 12
}

test "Backspace takes off a digit, and Escape leaves the count as it was" {
  expect after(to_count + "12{backspace}\r").form.day.counted.get(:hundred) == 1
  expect after(to_count + "4{up}9{escape}\r").form.day.counted.get(:hundred) == 4
}

test "what isn't a count stays on its row to be corrected" {
  typed = each("1.5", "-1", "1,000", "1000000", "99999999999999999999")
  register = after(to_count + typed + each("\r", "\t", down, back))
  expect register.form.day.counted == Tally {} and register.form.typed == typed
  expect register.form.step == :count and register.form.row == 0
  expect register.screen.contains("A count is a whole number")
}
