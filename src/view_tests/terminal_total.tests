// The card terminal's total.
import /src/cashier { Blunder, Sketch, card_sale, check_card_line, corrected }
import /src/day { Day }
import /src/money { Usd, read_amount }
import ./register {
  Register, after, back, backspace, down, escape, keys_for, plain_words, to_result, to_terminal, up,
}

// Its field

test "the terminal's total is blank until it's typed, and may be zero or negative" {
  (typed, shown) = each(("", ""), ("26.75", "$26.75"), ("0", "$0.00"), ("-$12", "-$12.00"))
  register = after(to_terminal + typed + up)
  expect register.terminal_field() == shown
  expect register.form.day == Day { opening: 150, terminal_total: read_amount(typed) }
  expect register.form.target() == 150
  expect after(to_terminal + typed + "\r").form.step == :count
}

test "the terminal's total is refused like any other amount" {
  typed = each("1,200", "12.345", "1000000000", "-1000000000")
  register = after(to_terminal + typed + each("\r", "\t", up))
  expect register.form.day.terminal_total is none and register.terminal_field() == "{typed}_"
  expect register.screen.contains("Type dollars and cents")
}

test "x blanks the terminal's total, once what was typed over it is dropped" {
  typing = each("", "5{backspace}", "1,2\r{escape}")
  register = after(to_terminal + "10\r{back}{down}{down}" + typing + "x")
  expect register.terminal_field() == "" and register.form == after(to_terminal).form
  expect register.screen.contains("x blank")
}

test "x on another row leaves the terminal's total alone" {
  register = after(to_terminal + "10" + each(up, up + up, "\r\r\r") + "x")
  expect register.form.day.terminal_total == 10 and register.form.typed == "x"
}

// On the Result step

// Goes back from the result, presses the keys on the terminal's total, and returns to the result.
fn Register.change_terminal_total(edit self, keys: Str) {
  @press(back.repeat(4) + down + down + keys + "\t".repeat(4))
}

test "changing the terminal's total after the reveal counts as changing the entries" {
  (first, second) = each(("7", "x"), ("x", "0"), ("7", "7.01"))
  var register = after("\r\r{first}{up}{up}" + to_result)
  shown = copy register.screen
  register.change_terminal_total(second)
  expect register.screen.contains("At first: $10.00 short.")
  register.change_terminal_total(first)
  expect register.screen == shown and not shown.contains("At first")
}

test "the line about card sales is for the entries as they stand" (
  sketch: Sketch,
  blunder: Blunder,
  totals: (i32, i32),
) {
  (mistaken, correction) = sketch.with_blunder(blunder)
  var day = Day { ..mistaken, terminal_total: Usd.units(totals.0) }
  var register = after(keys_for(day) + "\ty")
  check_card_line(register.screen, day)

  register.correct(correction)
  day = corrected(day, correction)
  check_card_line(register.screen, day)

  register.change_terminal_total("{Usd.units(totals.1)}")
  check_card_line(register.screen, Day { ..day, terminal_total: Usd.units(totals.1) })

  register.change_terminal_total("x")
  check_card_line(register.screen, Day { ..day, terminal_total: none })
}

test "a line about card sales that's too long for the screen is wrapped" {
  day = Day { sales: List.filled(20, card_sale(999_999_999.99)), terminal_total: -999_999_999.99 }
  expect plain_words(after(keys_for(day) + "\ty").screen)
    .contains("Card sales are $19,999,999,999.80, and the terminal has $20,999,999,999.79 less.")
}
