// Puts possible mistakes into words.
import ./day { Day, Sale }
import ./mistakes { Mistake }
import ./money { Usd, dollars }

const most_numbers_listed = 5

// Returns a sentence for each mistake, in the same order. Entries that are alike share one, or a
// hundred $5 coffees would bury every other suggestion.
pub fn describe(found: [Mistake], day: Day) -> List<Text> {
  var numbers_by_sentence = Map<Text, List<Int>>()
  for mistake in found {
    edit numbers = numbers_by_sentence.get_or_insert(sentence(mistake, day), [])
    if entry_position(mistake) is some(at) { numbers.push(at + 1) }
  }

  numbers_by_sentence.map((text, numbers) => {
    if numbers.is_empty() { "{text}." } else { "{text} (no. {one_of(numbers)})." }
  })
}

fn sentence(mistake: Mistake, day: Day) -> Text {
  match mistake {
    :card_gap(gap) if gap > 0 =>
      "Card sales of {unsigned(gap)} in all may have been rung up as cash"
    :card_gap(gap) => "Cash sales of {unsigned(gap)} in all may have been rung up as card"
    :miscount(piece, missed) => {
      count = day.counted.get(piece)
      "Recount the {piece.plural()}: there may be {count + missed}, not {count}"
    }
    :mixed_up(counted_as, really) =>
      "One of the {counted_as.plural()} may belong with the {really.plural()}"
    :wrong_tender(at) => {
      sale = day.sales[at]
      "A {sale.with_other_tender().tender.name} {sale_of(sale)} may have been rung up as {sale.tender.name}"
    }
    :repeated_sale(at) => "A {sale_of(day.sales[at])} may have been rung up twice"
    :mistyped_sale(at, really) =>
      "A {sale_of(day.sales[at])} may really have been {unsigned(really)}"
    :unpaid_payout(at) =>
      "A payout of {dollars(day.payouts[at].amount)} may be listed twice, or never have been paid"
    :mistyped_payout(at, really) =>
      "A payout of {dollars(day.payouts[at].amount)} may really have been {dollars(really)}"
  }
}

fn sale_of(sale: Sale) -> Text {
  noun = if sale.amount < 0 { "refund" } else { "sale" }
  "{noun} of {unsigned(sale.amount)}"
}

fn unsigned(amount: Usd) -> Text { dollars(amount.abs()) }

fn entry_position(mistake: Mistake) -> Size? {
  match mistake {
    :card_gap(_) | :miscount(_, _) | :mixed_up(_, _) => none
    :wrong_tender(at) | :repeated_sale(at) | :mistyped_sale(at, _) => at
    :unpaid_payout(at) | :mistyped_payout(at, _) => at
  }
}

// As in "3", "3 or 7" or "1, 2, 3, 4, 5 or 9 more".
fn one_of(numbers: [Int]) -> Text {
  var words = numbers.first_items(most_numbers_listed).map(number => "{number}")
  if numbers.size > words.size { words.push("{numbers.size - words.size} more") }
  last = words.pop() else panic("there's at least one number")
  if words.is_empty() { last } else { "{words.join(", ")} or {last}" }
}
