// The Result step.
import /src/cash { Tally }
import /src/cashier {
  lines_like, Blunder, Sketch, card_sale_cents, cash_sale, check_outcome, corrected, excess_cents,
  read_advice,
}
import /src/day { Day }
import /src/money { Usd }
import ./register {
  usual_drawer, Register, after, back, busy_day, down, keys_for, plain_words, to_result, up,
}

// With a first difference of $100,000 or more, the warning's last word can be on the next line.
fn Register.with_warning_unwrapped(self) -> Text {
  @screen.replace("\n short.", " short.").replace("\n over.", " over.")
}

// Suggestions

test "a shortage is shown with its suggestions" {
  screen = after(to_result).screen
  expect screen.contains("The drawer is $10.00 short.")
  expect screen.contains("A card sale of $10.00 may have been rung up as cash (no. 3).")
  expect screen.contains("Recount the rolls of quarters: there may be 1, not 0.")
}

test "a difference that nothing matches gets no suggestion" {
  screen = after(busy_day + "-17.77\r\ty").screen
  expect screen.contains("is $7.77 over") and screen.contains("No single simple mistake")
}

test "a refund without its minus isn't suggested, but can be typed over" {
  var register = after(usual_drawer + "\t12.35\r7.35\r\ty")
  expect register.screen.contains("The drawer is $14.70 short.")
  expect register.screen.contains("No single simple mistake matches that amount.")
  register.press("{back}{up}-7.35\t")
  expect register.screen.contains("The drawer is balanced.")
  expect register.screen.lines().any(line => line.trim().ends_with("At first: $14.70 short."))
}

test "a recount can be suggested that's just over the largest count" {
  day = Day { opening: 10_000, counted: Tally.of([(:penny, 999_999)]) }
  screen = after(keys_for(day) + "\ty").screen
  expect screen.contains("The drawer is $0.01 short.")
  expect lines_like("- _", screen) == ["Recount the pennies: there may be 1000000, not 999999."]
}

test "suggestions that don't fit on the screen can all be scrolled to" {
  // Each of these 20 sales may have ended in .12, which would explain the 9 cents.
  day = Day {
    counted: Tally.of([(:one, 214), (:penny, 11)]),
    sales: List.filled_by(20, at => cash_sale(Usd.units(100 * at + 121))),
  }

  var register = after(keys_for(day) + "\ty")
  for number in 1..=20 {
    expect register.screen.contains("may really have been ${number}.12 (no. {number}).")
    register.press(down)
  }
}

test "doing what a suggestion says, by the keys, balances the drawer" (
  sketch: Sketch,
  blunder: Blunder,
  choice: u8,
  has_terminal_total: Bool,
) {
  (mistaken, wanted) = sketch.with_blunder(blunder)
  var day = copy mistaken
  if has_terminal_total {
    day.terminal_total = Usd.units(card_sale_cents(corrected(mistaken, wanted)))
  }

  var register = after(keys_for(day) + "\ty")
  expect register.form.day == day
  check_outcome(register.screen, day, day)
  if excess_cents(day) == 0 { return }

  // Each suggestion can be scrolled to, and may be wrapped.
  suggestions = copy register.result().suggestions
  for suggestion in suggestions {
    expect plain_words(register.screen).contains("- {suggestion}")
    register.press(down)
  }

  corrections = suggestions.flat_map(suggestion => read_advice(suggestion, day).corrections)
  correction = corrections[choice % corrections.size]
  register.correct(correction)
  expect register.form.day == corrected(day, correction)
  expect register.screen.contains("The drawer is balanced.")
  check_outcome(register.with_warning_unwrapped(), register.form.day, day)
}

// The warning about changed entries

test "a correction shows at once, beside the first result" {
  screen = after(to_result + "{back}{up} \t").screen
  expect screen.contains("The drawer is balanced.") and not screen.contains("Recount")
  expect screen.contains("At first: $10.00 short.")
}

test "looking back, or choosing another target, isn't a correction" {
  screen = after(to_result + back.repeat(4) + "\r100\t\t\t\t").screen
  expect screen.contains("$10.00 short") and not screen.contains("Entries changed")
}

test "the first difference outlasts later corrections, and goes if they're all undone" {
  var register = after(to_result + "{back}1\r\t{back}2\r\t")
  expect register.screen.contains("is $13.00 short")
    and register.screen.contains("At first: $10.00 short.")
  register.press("{back}{up}x{up}x\t")
  expect register.screen.contains("is $10.00 short") and not register.screen.contains("At first")
}

test "a warning that's too long for the screen is wrapped" {
  day = each(Day { opening: 180_000 }, Day { sales: [cash_sale(-2_000_000)] })
  var register = after(keys_for(day) + "\ty")
  register.press("{back}1\r\t")
  expect register.with_warning_unwrapped() != register.screen
  check_outcome(register.with_warning_unwrapped(), register.form.day, day)
}
