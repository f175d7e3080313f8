// What's revealed once everything has been entered.
import ./day { Day }
import ./mistakes
import ./money { Usd, dollars }
import ./split { Split }
import ./suggestions

pub type Closeout {
  pub readonly day: Day,
  // The difference that was first revealed, if any entry has changed since.
  pub readonly first_difference: Usd?,
  pub readonly causes: List<Text>,
  pub readonly split: Split,
}
  claim @split.counted == @day.counted

// `first_day` is the entries as they were when the expected cash was first revealed.
pub fn Closeout.new(day: Day, first_day: Day, target: Usd) -> Closeout {
  require target >= 0
  claim result.day == day and result.split.target == target
  claim (result.first_difference is none) == (day == first_day)

  Closeout {
    day,
    first_difference: if day == first_day { none } else { first_day.difference() },
    causes: suggestions.describe(mistakes.explanations(day), day),
    split: Split.choose(day.counted, target),
  }
}

// The lines that lead up to the difference.
pub fn Closeout.totals(self) -> List<(Text, Usd)> {
  [
    ("Opening cash", @day.opening),
    ("Cash sales", @day.sales_by(:cash)),
    ("Payouts", -@day.paid_out()),
    ("Expected cash", @day.expected()),
    ("Counted", @day.counted.total()),
  ]
}

pub fn Closeout.verdict(self) -> Text { "The drawer is {standing(@day.difference())}." }

pub fn Closeout.change_warning(self) -> Text? {
  first = try @first_difference
  "Entries changed after the expected cash was shown. At first: {standing(first)}."
}

// What to say above the causes. A drawer that balances has none.
pub fn Closeout.causes_heading(self) -> Text? {
  if @day.difference() == 0 { return none }
  if @causes.is_empty() { return "No single simple mistake matches that amount." }
  "Any one of these would explain it to the cent:"
}

fn standing(difference: Usd) -> Text {
  if difference == 0 { return "balanced" }
  direction = if difference < 0 { "short" } else { "over" }
  "{dollars(difference.abs())} {direction}"
}
