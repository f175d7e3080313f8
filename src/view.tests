// These tests type into the view, which a Session runs with no terminal.
import ./cash { Tally }
import ./day { Payout, Sale }

const up = "\x1b[A"
const down = "\x1b[B"
const back = "\x1b[Z"
const escape = "\x1b"
const backspace = "\x7f"

type Register { form: Form, session: ui.Session, screen: Text = "" }

fn Register.new() -> Register {
  Register { form: Form.new(), session: ui.Session.new((80, 24)) }
}

fn Register.press(edit self, keys: Str) {
  @session.send_keys(keys, uses_alt: false)
  frame = @session.render((edit provider) => with ui.View = edit provider { show(edit @form) })
  @screen = frame.text()
}

fn after(keys: Str) -> Register {
  var register = Register.new()
  register.press(keys)
  register
}

// These keys open with $150, and reach each step.
const to_count = "150\t"
const to_payouts = "150\t\t"
const to_sales = "150\t\t\t"

test "tomorrow's target is the opening cash unless it's typed over" {
  expect after("150.25\r").form.target() == 150.25
  register = after("150\r200\r")
  expect register.form.day.opening == 150 and register.form.target() == 200
  expect register.form.step == :count
}

test "the opening cash can't be skipped or negative, but can be nothing" {
  expect after("\r\r").screen.contains("Enter the cash that the drawer opened with.")
  expect after("\r9\t").form.step == :start
  expect after("-5\t").screen.contains("can't be negative")
  expect after("0\t").form.step == :count
}

test "counts are entered one after another, and added up" {
  register = after(to_count + "1\r\r12\r")
  expect register.form.day.counted == Tally.of([(:hundred, 1), (:twenty, 12)])
  expect register.screen.contains("$240.00") and register.screen.contains("Counted $340.00")
}

test "moving away enters a count, and typing replaces one" {
  expect after(to_count + "12{down}{up}3{up}").form.day.counted == Tally.of([(:hundred, 3)])
  register = after(to_count + "12{back}")
  expect register.form.step == :start and register.form.day.counted.get(:hundred) == 12
}

test "Backspace takes off a digit, and Escape leaves the count as it was" {
  expect after(to_count + "12{backspace}\r").form.day.counted.get(:hundred) == 1
  expect after(to_count + "4{up}9{escape}\r").form.day.counted.get(:hundred) == 4
}

test "what isn't a count stays on its row to be corrected" {
  typed = each("1.5", "-1", "1,000", "1000000", "99999999999999999999")
  register = after(to_count + typed + each("\r", "\t", down, back))
  expect register.form.day.counted == Tally {} and register.form.typed == typed
  expect register.form.step == :count and register.form.row == 0
  expect register.screen.contains("A count is a whole number")
}

fn cash(amount: Amount) -> Sale { Sale { amount, tender: :cash } }

fn card(amount: Amount) -> Sale { Sale { amount, tender: :card } }

test "a payout has an amount and a reason, which can be blank or hold any key's letter" {
  register = after(to_payouts + "12.5\r quick fix \r3\r\r")
  expect register.form.day.payouts
    == [Payout { amount: 12.50, reason: "quick fix" }, Payout { amount: 3, reason: "" }]
  expect register.screen.contains("$12.50") and register.screen.contains("quick fix")
}

test "a payout that's canceled or isn't positive isn't added" {
  expect after(to_payouts + each("5\rmilk{escape}", "0\r\r", "-5\r\r", "\r\r")).form.day.payouts
    == []
}

test "a sale is cash at Enter and card at c" {
  expect after(to_sales + "4.5\r20c-3\r\rc0\r").form.day.sales == [cash(4.50), card(20), cash(-3)]
}

test "an amount isn't left behind on the blank row" {
  register = after(to_sales + "1\r2" + each("\t", back, up))
  expect register.form.step == :sales and register.form.row == 1 and register.form.typed == "2"
  expect register.screen.contains("Add that amount to the list")
}

test "typing over a sale keeps its tender, and Space switches that" {
  expect after(to_sales + "1c2\r{up}{up}7\r").form.day.sales == [card(7), cash(2)]
  expect after(to_sales + "1c2\r{up} {up} ").form.day.sales == [cash(1), card(2)]
}

test "x removes an entry, and says what it was" {
  register = after(to_sales + "1c2\r{up}{up}x")
  expect register.form.day.sales == [cash(2)]
  expect register.screen.contains("Removed a card sale of $1.00.")
  expect after(to_payouts + "5\rmilk\r{up}xx").form.day.payouts == []
}

test "a long list scrolls to the row that's being typed" {
  expect after(to_sales + "1\r".repeat(60) + "77.1").screen.contains("77.1_")
}
