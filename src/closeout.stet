// What's revealed once everything has been entered.
import ./cash { cents_in }
import ./day { Day, cents_over }
import ./mistakes
import ./money { Usd, dollars }
import ./split { Split, is_nearest }
import ./suggestions

pub type Closeout {
  pub readonly day: Day,
  // The difference that was first revealed, if any entry has changed since.
  pub readonly first_difference: Usd?,
  pub readonly causes: List<Text>,
  pub readonly split: Split,
}
  // The causes and the split are for this day, and no other.
  claim @causes == causes_of(@day)
  claim @split.counted == @day.counted and is_nearest(@split.kept, @day.counted, @split.target)

// Whether `difference` is what has to be reported of `first_day`, now that the entries are `day`.
pub spec fn is_first_difference(difference: Usd?, first_day: Day, day: Day) -> Bool {
  if difference is some(first) {
    day != first_day and first.units == cents_over(first_day)
  } else {
    day == first_day
  }
}

// `first_day` is the entries as they were when the expected cash was first revealed.
pub fn Closeout.new(day: Day, first_day: Day, target: Usd) -> Closeout {
  require target >= 0
  claim result.day == day and result.split.target == target
  claim is_first_difference(result.first_difference, first_day, day)

  Closeout {
    day,
    first_difference: if day == first_day { none } else { first_day.difference() },
    causes: causes_of(day),
    split: Split.choose(day.counted, target),
  }
}

fn causes_of(day: Day) -> List<Text> { suggestions.describe(mistakes.explanations(day), day) }

// The lines that lead up to the difference.
pub fn Closeout.totals(self) -> List<(Text, Usd)> {
  // The cashier can check them by hand: the first three make the fourth, which the count is off by.
  claim result is [(_, opening), (_, sales), (_, payouts), (_, expected), (_, counted)]
    and opening.units + sales.units + payouts.units == expected.units
    and counted.units == cents_in(@day.counted)
    and counted.units - expected.units == cents_over(@day)

  [
    ("Opening cash", @day.opening),
    ("Cash sales", @day.sales_by(:cash)),
    ("Payouts", -@day.paid_out()),
    ("Expected cash", @day.expected()),
    ("Counted", @day.counted.total()),
  ]
}

pub fn Closeout.is_balanced(self) -> Bool { @day.difference() == 0 }

pub fn Closeout.verdict(self) -> Text { "The drawer is {standing(@day.difference())}." }

pub fn Closeout.change_warning(self) -> Text? {
  claim (result is none) == (@first_difference is none)

  first = try @first_difference
  "Entries changed after the expected cash was shown. At first: {standing(first)}."
}

// What to say above the causes. A drawer that balances has none.
pub fn Closeout.causes_heading(self) -> Text? {
  if @is_balanced() { return none }
  if @causes.is_empty() { return "No single simple mistake matches that amount." }
  "Any one of these would explain it to the cent:"
}

fn standing(difference: Usd) -> Text {
  if difference == 0 { return "balanced" }
  direction = if difference < 0 { "short" } else { "over" }
  "{dollars(difference.abs())} {direction}"
}
