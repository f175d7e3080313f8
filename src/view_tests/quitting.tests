// The question about quitting.
import /src/day { Payout }
import ./register {
  Field, Key, Register, after, back, busy_day, escape, keyboard, on_first_sale, to_count,
  to_payouts, to_result, up,
}

// When it's asked

test "a blank form quits at once, and one with entries asks first" {
  quit = each("q", "\x03")
  expect after(quit).session.has_quit()
  expect after(busy_day + quit + "y").session.has_quit()
  register = after(busy_day + quit + each("n", escape, "\r"))
  expect not register.session.has_quit() and register.form.day.sales.size == 3
}

test "quitting asks first if only the terminal's total has been entered" {
  register = after("\r\r0{up}" + each("q", "\x03"))
  expect not register.session.has_quit() and register.screen.contains("Quit without a slip?")
}

test "Ctrl-C asks about quitting even from a dialog" {
  register = after(to_payouts + "5\rmi\x03")
  expect not register.session.has_quit() and register.screen.contains("Quit without a slip?")
}

test "Ctrl-C still asks about quitting while a row holds typing" {
  var register = after(each(Field.all).keys + "1\x03")
  expect register.is_asked_to_quit()
  register.press(each("y", "\x03"))
  expect register.session.has_quit()
}

test "the question about quitting speaks of a record after the reveal, and only then" {
  quit = each("q", "\x03")
  for keys in [to_result, to_result + "\t", to_result + back.repeat(4)] {
    expect after(keys + quit).screen.contains("A record will be kept")
  }

  screen = after(busy_day + each("", "\tn") + quit).screen
  expect screen.contains("Quit without a slip?") and not screen.contains("record")
}

// Going on

test "a payout's reason outlasts a Ctrl-C that's taken back" {
  register = after(to_payouts + "5\rwindow\x03n cleaner\r")
  expect register.form.day.payouts == [Payout { amount: 5, reason: "window cleaner" }]
}

test "going on after Ctrl-C changes nothing, wherever it's pressed" (keys: List<Key>) {
  var register = after(each(to_count, to_payouts + "5\r", busy_day + "\t", to_result))
  for key in keys.first_items(15) + [Key.digit] {
    before = copy register
    register.press("\x03n")
    expect register.form == before.form and register.styled == before.styled
    register.press(key.sends)
  }
}

fn check_going_on(register: Register, char: Char) {
  if char == 'y' or char.is_unsafe_to_print() { return }
  var tried = copy register
  tried.press("\x03{char}")
  expect not tried.session.has_quit()
  expect tried.form == register.form and tried.styled == register.styled
}

test "at the question about quitting, every character but y goes on, and does nothing else" {
  register = after(
    each(
      to_count,
      to_count + "1",
      on_first_sale,
      to_payouts + "5\rmi",
      busy_day + "\t",
      to_result + "\t",
    )
  )
  for char in keyboard { check_going_on(register, char) }
}

test "any character but y goes on from the question about quitting, in any field" (
  field: Field,
  char: Char,
) {
  check_going_on(after(field.keys), char)
}
