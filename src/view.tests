// These tests type into the view, which a Session runs with no terminal.
import ./cash { Tally }

const up = "\x1b[A"
const down = "\x1b[B"
const escape = "\x1b"
const backspace = "\x7f"

type Register { form: Form, session: ui.Session, screen: Text = "" }

fn Register.new() -> Register {
  Register { form: Form.new(), session: ui.Session.new((80, 24)) }
}

fn Register.press(edit self, keys: Str) {
  @session.send_keys(keys, uses_alt: false)
  frame = @session.render((edit provider) => with ui.View = edit provider { show(edit @form) })
  @screen = frame.text()
}

fn after(keys: Str) -> Register {
  var register = Register.new()
  register.press(keys)
  register
}

test "counts are entered one after another, and added up" {
  register = after("1\r\r12\r")
  expect register.form.counted == Tally.of([(:hundred, 1), (:twenty, 12)])
  expect register.screen.contains("$240.00") and register.screen.contains("Counted $340.00")
}

test "moving away enters a count, and typing replaces one" {
  expect after("12{down}{up}3{up}").form.counted == Tally.of([(:hundred, 3)])
}

test "Backspace takes off a digit, and Escape leaves the count as it was" {
  expect after("12{backspace}\r").form.counted.get(:hundred) == 1
  expect after("4{up}9{escape}\r").form.counted.get(:hundred) == 4
}

test "a count takes only digits" { expect after("-1x2\r").form.counted.get(:hundred) == 12 }
