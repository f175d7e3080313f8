// Making and correcting the entries, step by step.
import /src/cash { Tally }
import /src/cashier { card_sale, cash_sale }
import /src/day { Payout }
import /src/money { Amount }
import ./register {
  delete, usual_drawer, after, back, busy_day, down, escape, pasted, plain_words, to_count,
  to_payouts, to_sales, up,
}

// The Start step

test "tomorrow's target is the opening cash unless it's typed over" {
  expect after("150.25\r").form.target() == 150.25
  register = after("150\r200\r\r")
  expect register.form.day.opening == 150 and register.form.target() == 200
  expect register.form.step == :count
}

test "the opening cash can't be skipped or negative, but can be nothing" {
  expect after("\r\r\r").screen.contains("Enter the cash that the drawer opened with.")
  expect after("\r9\t").form.step == :start
  expect after("-5\t").screen.contains("can't be negative")
  expect after("0\t").form.step == :count
}

test "the start step gives the plan's value, if there's a plan" {
  expect after("", "40 $1 notes\n80 quarters").screen.contains("Change plan: $60.00")
  expect not after("").screen.contains("plan")
}

// The count

test "counts are entered one after another, and added up" {
  register = after(to_count + "1\r\r12\r")
  expect register.form.day.counted == Tally.of([(:hundred, 1), (:twenty, 12)])
  expect register.screen.contains("$240.00") and register.screen.contains("Counted $340.00")
}

test "each count is shown, and valued, beside the name of its piece" {
  screen = after(to_count + List.filled_by(19, at => "{at + 1}").join("\r") + up).screen
  expect screen.lines()[5..12].map(plain_words) == [
    "$100 1 $100.00 $1 coins 8 $8.00 $1 coins 14 $350.00",
    "$50 2 $100.00 Halves 9 $4.50 Halves 15 $150.00",
    "$20 3 $60.00 Quarters 10 $2.50 Quarters 16 $160.00",
    "$10 4 $40.00 Dimes 11 $1.10 Dimes 17 $85.00",
    "$5 5 $25.00 Nickels 12 $0.60 Nickels 18 $36.00",
    "$2 6 $12.00 Pennies 13 $0.13 Pennies 19 $9.50",
    "$1 7 $7.00",
  ]
  expect screen.contains("Counted $1,151.33")
}

test "moving away enters a count, and typing replaces one" {
  expect after(to_count + "12{down}{up}3{up}").form.day.counted == Tally.of([(:hundred, 3)])
  register = after(to_count + "12{back}")
  expect register.form.step == :start and register.form.day.counted.get(:hundred) == 12
}

test "what isn't a count stays on its row to be corrected" {
  typed = each("1.5", "-1", "1,000", "1000000", "99999999999999999999")
  register = after(to_count + typed + each("\r", "\t", down, back))
  expect register.form.day.counted == Tally {} and register.form.typed == typed
  expect register.form.step == :count and register.form.row == 0
  expect register.screen.contains("A count is a whole number")
}

test "a sum or an amount isn't taken for a count" {
  register = after(to_count + each("10+5", "2*20", "$60") + "\r")
  expect register.form.day.counted == Tally {} and register.screen.contains("A count is a whole")
}

// Payouts and sales

test "a payout has an amount and a reason, which can be blank or hold any key's letter" {
  register = after(to_payouts + "12.5\r quick fix \r3\r\r")
  expect register.form.day.payouts
    == [Payout { amount: 12.50, reason: "quick fix" }, Payout { amount: 3, reason: "" }]
  expect register.screen.contains("$12.50") and register.screen.contains("quick fix")
}

test "a payout that's canceled or isn't positive isn't added" {
  expect after(to_payouts + each("5\rmilk{escape}", "0\r\r", "-5\r\r", "\r\r")).form.day.payouts
    == []
}

test "a sale is cash at Enter and card at c" {
  expect after(to_sales + "4.5\r20c-3\r\rc0\r").form.day.sales
    == [cash_sale(4.50), card_sale(20), cash_sale(-3)]
}

test "an amount can be typed with its dollar sign" {
  day = after("$150\t\t$2\r\r\t$4.50\r-$3c").form.day
  expect day.opening == 150
    and day.payouts[0].amount == 2
    and day.sales == [cash_sale(4.50), card_sale(-3)]
}

test "any amount is entered to the cent, whether it's typed or pasted" (amount: Amount) {
  if amount == 0 { return }
  sign = if amount < 0 { "-" } else { "" }
  digits = "{amount.units.abs() / 100}.{(amount.units.abs() % 100).zero_pad(2)}"
  register = after(to_sales + "{sign}{digits}c" + pasted("{sign}${digits},cash"))
  expect register.form.day.sales == [card_sale(amount), cash_sale(amount)]
}

test "an amount isn't left behind on the blank row" {
  register = after(to_sales + "1\r2" + each("\t", back, up))
  expect register.form.step == :sales and register.form.row == 1 and register.form.typed == "2"
  expect register.screen.contains("Add that amount to the list")
}

test "a long list scrolls to the row that's being typed" {
  expect after(to_sales + "1\r".repeat(60) + "77.1").screen.contains("77.1_")
}

test "typing over a sale keeps its tender, and Space switches that" {
  expect after(to_sales + "1c2\r{up}{up}7\r").form.day.sales == [card_sale(7), cash_sale(2)]
  expect after(to_sales + "1c2\r{up} {up} ").form.day.sales == [cash_sale(1), card_sale(2)]
}

test "x removes an entry, and says what it was" {
  register = after(to_sales + "1c2\r{up}{up}x")
  expect register.form.day.sales == [cash_sale(2)]
  expect register.screen.contains("Removed a card sale of $1.00.")
  expect after(to_payouts + "5\rmilk\r{up}xx").form.day.payouts == []
}

test "a correction that's refused leaves its entry as it was" {
  (keys, typed) = each(
    (back + up, "0"),
    (back + up, "-5"),
    (back + up, "1,5"),
    (up, "0"),
    (up, "1.234"),
    (up, "1000000000"),
  )
  key = each("\r", "\t", up, " ", pasted("1 cash"))
  register = after(busy_day + keys + typed + key)
  expect register.form.day == after(busy_day).form.day
  expect register.form.typed == if key == " " { "{typed} " } else { typed }
}

// Pasting

test "a pasted list goes after the sales that were typed" {
  register = after(to_sales + "1\r{up}" + pasted("2 card\r3 cash\r") + "4c")
  expect register.form.day.sales == [cash_sale(1), card_sale(2), cash_sale(3), card_sale(4)]
}

test "Delete removes a payout for good, and a list that's pasted twice is added twice" {
  var register = after(usual_drawer + "12\rmilk\r{up}{delete}")
  expect register.form.notice == "Removed a payout of $12.00. milk"
  expect register.screen.contains(register.form.notice)

  register.press("\t")
  for _ in 0..2 {
    register.press(pasted("5 cash\r8 card"))
    expect register.screen.contains("Added 2 sales.")
  }

  register.press("\t")
  expect plain_words(register.screen).contains("with 0 payouts and 4")
  register.press("y")
  expect register.form.day.sales.size == 4
  expect register.screen.contains("The drawer is $5.00 short.")
}

test "a paste with a bad line, or on another step, adds nothing" {
  register = after(to_sales + pasted("2 card\r3"))
  expect register.form.day.sales == [] and register.screen.contains("Nothing was added. Line 2")
  expect after(to_count + pasted("2 card")).screen.contains("Only the sales list can be pasted.")
}

test "a paste waits for the amount that's being typed" {
  register = after(to_sales + "7" + pasted("1 cash"))
  expect register.form.day.sales == [] and register.screen.contains("Add that amount to the list")
}
