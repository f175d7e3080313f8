// How the count compares with the expected cash, and the words for that.
import ./cash { cents_in }
import ./day { Day, card_cents, cents_over }
import ./money { Usd, dollars }

pub type Balance {
  pub readonly day: Day,
  // The difference that was first revealed, if any entry has changed since.
  pub readonly first_difference: Usd?,
}

// Whether `difference` is what has to be reported of `first_day`, now that the entries are `day`.
pub spec fn is_first_difference(difference: Usd?, first_day: Day, day: Day) -> Bool {
  if difference is some(first) {
    day != first_day and first.units == cents_over(first_day)
  } else {
    day == first_day
  }
}

// `first_day` is the entries as they were when the expected cash was first revealed.
pub fn Balance.new(day: Day, first_day: Day) -> Balance {
  claim result.day == day and is_first_difference(result.first_difference, first_day, day)

  Balance { day, first_difference: if day == first_day { none } else { first_day.difference() } }
}

// The lines that lead up to the difference.
pub fn Balance.totals(self) -> List<(Text, Usd)> {
  // The cashier can check them by hand: the first three make the fourth, which the count is off by.
  claim result is [(_, opening), (_, sales), (_, payouts), (_, expected), (_, counted)]
    and opening.units + sales.units + payouts.units == expected.units
    and counted.units == cents_in(@day.counted)
    and counted.units - expected.units == cents_over(@day)

  [
    ("Opening cash", @day.opening),
    ("Cash sales", @day.sales_by(:cash)),
    ("Payouts", -@day.paid_out()),
    ("Expected cash", @day.expected()),
    ("Counted", @day.counted.total()),
  ]
}

// Sets the card sales beside the terminal's total, if that was given.
pub fn Balance.card_line(self) -> Text? {
  claim (result is none) == (@day.terminal_total is none)

  // Both of its amounts are right to the cent, and so is which side has more.
  claim if @day.terminal_total is some(total) and @day.sales_by(:card) returns sales {
    sales.units == card_cents(@day)
      and result
        == if total == sales {
          "Card sales are {dollars(sales)}, and the terminal has the same."
        } else if total > sales {
          "Card sales are {dollars(sales)}, and the terminal has {dollars(total - sales)} more."
        } else {
          "Card sales are {dollars(sales)}, and the terminal has {dollars(sales - total)} less."
        }
  }

  gap = try @day.card_gap()
  "Card sales are {dollars(@day.sales_by(:card))}, and the terminal has {comparison(gap)}."
}

fn comparison(gap: Usd) -> Text {
  if gap == 0 { return "the same" }
  direction = if gap < 0 { "less" } else { "more" }
  "{dollars(gap.abs())} {direction}"
}

pub fn Balance.is_balanced(self) -> Bool { @day.difference() == 0 }

pub fn Balance.verdict(self) -> Text { "The drawer is {standing(@day.difference())}." }

pub fn Balance.change_warning(self) -> Text? {
  claim (result is none) == (@first_difference is none)

  first = try @first_difference
  "Entries changed after the expected cash was shown. At first: {standing(first)}."
}

fn standing(difference: Usd) -> Text {
  if difference == 0 { return "balanced" }
  direction = if difference < 0 { "short" } else { "over" }
  "{dollars(difference.abs())} {direction}"
}
