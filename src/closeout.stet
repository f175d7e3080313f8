// What's revealed once everything has been entered.
import ./balance { Balance, is_first_difference }
import ./cash { cents_in }
import ./day { Day }
import ./mistakes
import ./money { Usd }
import ./order { Order }
import ./plan { Plan }
import ./rolls { is_nearest }
import ./split { Split }
import ./suggestions

pub type Closeout {
  pub readonly balance: Balance,
  pub readonly suggestions: List<Text>,
  pub readonly split: Split,
  pub readonly order: Order,
}
  // The suggestions and the split are for this day, and no other.
  claim @suggestions == suggestions_of(@balance.day)
  claim @split.counted == @balance.day.counted
    and is_nearest(@split.kept, @balance.day.counted, @split.target)

  // The order swaps what this split keeps.
  claim @order.kept == @split.kept

// `first_day` is the entries as they were when the expected cash was first revealed.
pub fn Closeout.new(day: Day, first_day: Day, target: Usd, plan: Plan = Plan {}) -> Closeout {
  require target >= 0
  claim result.balance.day == day and result.split.target == target
  claim is_first_difference(result.balance.first_difference, first_day, day)
  claim result.order.plan == plan

  // No plan changes the amount that's kept or deposited, or the rolls that are opened.
  spec without_plan = Split.choose(day.counted, target)
  claim cents_in(result.split.kept) == cents_in(without_plan.kept)
    and cents_in(result.split.removed) == cents_in(without_plan.removed)
    and result.split.available == without_plan.available
  claim if plan.is_empty() { result.split == without_plan }

  split = Split.choose(day.counted, target).with_plan(plan)
  Closeout {
    balance: Balance.new(day, first_day),
    suggestions: suggestions_of(day),
    split,
    order: Order.new(split.kept, plan),
  }
}

// The terminal's total changes none of the five amounts, the difference, the deposit or the order.
pub proof fn terminal_total_changes_no_cash(
  day: Day,
  first_day: Day,
  other: Day,
  other_first_day: Day,
  target: Usd,
  plan: Plan,
) {
  require other == Day { ..day, terminal_total: other.terminal_total } and target >= 0

  claim if Closeout.new(day, first_day, target, plan) returns a
      and Closeout.new(other, other_first_day, target, plan) returns b {
    a.balance.totals() == b.balance.totals()
      and a.balance.verdict() == b.balance.verdict()
      and a.split == b.split
      and a.order == b.order
  }
}

fn suggestions_of(day: Day) -> List<Text> { suggestions.describe(mistakes.suggested(day), day) }

// What to say above the suggestions. A drawer that balances has none.
pub fn Closeout.suggestions_heading(self) -> Text? {
  if @balance.is_balanced() { return none }
  if @suggestions.is_empty() { return "No single simple mistake matches that amount." }
  "Any one of these would explain it to the cent:"
}
