// What keys do while a row holds typing that isn't entered.
import /src/cashier { card_sale, cash_sale, cells }
import ./register {
  Field, Key, Register, after, backspace, delete, down, escape, keyboard, on_first_sale, to_count,
  to_payouts, to_sales, to_terminal, up, usual_drawer,
}

// Backspace and Escape

test "Backspace takes off a digit, and Escape leaves the count as it was" {
  expect after(to_count + "12{backspace}\r").form.day.counted.get(:hundred) == 1
  expect after(to_count + "4{up}9{escape}\r").form.day.counted.get(:hundred) == 4
}

test "Backspace takes off a digit on a terminal that sends it as Ctrl-H" {
  expect after(to_count + "12\x083\r").form.day.counted.get(:hundred) == 13
}

test "both codes for Backspace do the same, wherever they're pressed" (
  field: Field,
  keys: List<Key>,
) {
  typed = field.keys + "12{backspace}" + keys.first_items(30).map(key => Text(key.sends)).join("")
  expect after(typed.replace(backspace, "\x08")).form == after(typed).form
}

// A stray character is typed, and gets the entry refused

test "a sale with a stray key in it isn't added as some other sale" {
  register = after(to_sales + each("12 50", "12/50", "(5.00)", "20C15", "12.50 cash") + "\r")
  expect register.form.day.sales == [] and register.screen.contains("Type dollars and cents")
}

// A character that's pressed between two digits is kept, so the digits are never read as 12.
fn check_typing(field: Field, char: Char) {
  if char.is_unsafe_to_print() or field.shortcuts.char_list().has(char) { return }
  var register = after(field.keys)
  before = copy register.form
  register.press("1{char}2")
  expect register.form.typed == "1{char}2"

  register.press("\r")
  if char.is_digit() or (char == '.' and field != :count) {
    expect register.form.notice == ""
  } else {
    expect register.form.notice != "" and register.form.typed == "1{char}2"
    expect register.form.day == before.day and register.form.target() == before.target()
  }
}

test "every character on the keyboard is typed into every field, and only numbers are entered" {
  field = each(Field.all)
  for char in keyboard { check_typing(field, char) }
}

test "any character is typed into any field, and only numbers are entered" (
  field: Field,
  char: Char,
) {
  check_typing(field, char)
}

// Keys that wait until nothing is typed

test "a mistyped correction of a sale is refused, and changes no sale" {
  var register = after(on_first_sale + each("12 50", "2x4") + "\r")
  expect register.screen.contains("Type dollars and cents")
  register.press(escape)
  expect register.form.day.sales == [cash_sale(5), cash_sale(6), cash_sale(7)]
}

test "a mistyped correction of a payout is refused, and changes no payout" {
  var register = after(to_payouts + "5\r\r6\r\r{up}{up}2x4\r")
  expect register.screen.contains("Type dollars and cents")
  register.press(escape)
  expect register.form.day.payouts.map(payout => payout.amount) == [5, 6]
}

test "a mistyped correction of the terminal's total is refused, and doesn't blank it" {
  var register = after(to_terminal + "10{up}{down}2x4\r")
  expect register.screen.contains("Type dollars and cents")
  register.press(escape)
  expect register.terminal_field() == "$10.00"
  register.press("x")
  expect register.terminal_field() == ""
}

test "Delete waits until nothing is typed, and then it, Space and x work" {
  var register = after(on_first_sale + "12{delete}\r")
  expect register.form.day.sales == [cash_sale(12), cash_sale(6), cash_sale(7)]
  register.press(up + " ")
  expect register.form.day.sales == [card_sale(12), cash_sale(6), cash_sale(7)]
  register.press(each("x", delete))
  expect register.form.day.sales == [cash_sale(6), cash_sale(7)]
}

// The keys that the last line lists, by their names there.
fn Register.listed_keys(self) -> List<Text> {
  cells(@screen.lines()[23]).map(help => Text(help.cut(' ').0))
}

test "a payout's reason that's typed too early doesn't quit" {
  var register = after(usual_drawer + "12 quarterly fee")
  expect not register.session.has_quit() and not register.is_asked_to_quit()
  expect not register.listed_keys().has("q")
  register.press("\r")
  expect register.screen.contains("Type dollars and cents")

  register.press(escape + "q")
  expect register.is_asked_to_quit()
  register.press("uarterly fee")
  expect not register.session.has_quit() and register.form.typed == "arterly fee"

  register.press(escape)
  expect register.form.day.counted.total() == 155 and register.listed_keys().has("q")
  register.press("qy")
  expect register.session.has_quit()
}

test "after any keys, a stray character on a row that holds typing is only typed" (
  field: Field,
  keys: List<Key>,
  stray: Char,
) {
  var register = after(field.keys)
  for key in keys.first_items(20) + [Key.digit] {
    register.press(key.sends)
    if register.form.typed == "" or register.form.question is not none { continue }
    listed = register.listed_keys()
    expect not listed.has("space") and listed.all(name => name.size > 1 or name == "c")
    for char in "qyx ".char_list() + [stray] {
      if char.is_unsafe_to_print() or listed.has("{char}") { continue }
      var tried = copy register, wanted = copy register.form
      tried.press("{char}")
      wanted.type_char(char)
      expect tried.form == wanted and not tried.session.has_quit()
    }
  }
}
