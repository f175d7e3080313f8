// Looks for one simple mistake that would account for the whole difference.
import ./cash { Piece }
import ./day { Day, Payout, Sale, cents_over }
import ./money { Amount, Usd }

// To be out by more pieces than this isn't a simple slip.
const most_miscounted = 3

// Sales and payouts are named by their positions in the day's lists.
pub type Mistake =
  // `missed` is negative if too many were counted.
  | miscount(piece: Piece, missed: Int)
  | mixed_up(counted_as: Piece, really: Piece)
  | wrong_tender(sale: Size)
  | repeated_sale(sale: Size)
  | mistyped_sale(sale: Size, really: Amount)
  | unpaid_payout(payout: Size)
  | mistyped_payout(payout: Size, really: Amount)

// Returns the likeliest first.
pub fn explanations(day: Day) -> List<Mistake> {
  // Mending any one of them balances the drawer to the cent.
  claim every mistake in result {
    is_possible(mistake, day) and cents_over(mended(day, mistake)) == 0
  }

  claim if cents_over(day) == 0 { result.is_empty() }

  difference = day.difference()
  if difference == 0 { return [] }
  candidates(day).filter(
    mistake => is_possible(mistake, day) and difference + effect_of_mending(mistake, day) == 0
  )
}

// The day as it would have been entered without the mistake. This defines what each mistake means,
// so it's for claims and tests, and has to stay apart from `effect_of_mending`.
pub fn mended(day: Day, mistake: Mistake) -> Day {
  proved require is_possible(mistake, day)
  claim never panics

  var fixed = day
  match mistake {
    :miscount(piece, missed) => fixed.counted.set(piece, fixed.counted.get(piece) + missed)
    :mixed_up(counted_as, really) => {
      fixed.counted.set(counted_as, fixed.counted.get(counted_as) - 1)
      fixed.counted.set(really, fixed.counted.get(really) + 1)
    }
    :wrong_tender(at) => fixed.sales[at] = fixed.sales[at].with_other_tender()
    :repeated_sale(at) => _ = fixed.sales.remove(at)
    :mistyped_sale(at, really) => fixed.sales[at].amount = really
    :unpaid_payout(at) => _ = fixed.payouts.remove(at)
    :mistyped_payout(at, really) => fixed.payouts[at].amount = really
  }

  fixed
}

// A mistake can only be about something that was entered.
pub fn is_possible(mistake: Mistake, day: Day) -> Bool {
  match mistake {
    :miscount(piece, missed) => can_change(piece, missed, day)
    :mixed_up(counted_as, really) => can_change(counted_as, -1, day) and can_change(really, 1, day)
    :wrong_tender(at) | :mistyped_sale(at, _) => at < day.sales.size
    :repeated_sale(at) => 0 < at < day.sales.size and day.sales[at] == day.sales[at - 1]
    :unpaid_payout(at) | :mistyped_payout(at, _) => at < day.payouts.size
  }
}

fn can_change(piece: Piece, by_count: Int, day: Day) -> Bool {
  -day.counted.get(piece) <= by_count <= Size.largest() - day.counted.get(piece)
}

// What mending the mistake would add to the difference, without adding the day up again.
fn effect_of_mending(mistake: Mistake, day: Day) -> Usd {
  proved require is_possible(mistake, day)
  claim cents_over(mended(day, mistake)) == cents_over(day) + result.units

  match mistake {
    :miscount(piece, missed) => piece.value * missed
    :mixed_up(counted_as, really) => really.value - counted_as.value
    :wrong_tender(at) => day.sales[at].paid_by(:cash) - day.sales[at].paid_by(:card)
    :repeated_sale(at) => day.sales[at].paid_by(:cash)
    :mistyped_sale(at, really) => if day.sales[at].tender is :cash {
      day.sales[at].amount - really
    } else {
      0
    }
    :unpaid_payout(at) => -day.payouts[at].amount
    :mistyped_payout(at, really) => really - day.payouts[at].amount
  }
}

// An entry that matches the difference is better evidence than a piece that does, and a piece that
// the drawer has none of comes last.
fn candidates(day: Day) -> List<Mistake> {
  // Rolls are last in the table, and the easiest to overlook.
  present = Piece.all.reversed().filter(piece => day.counted.get(piece) > 0)
  absent = Piece.all.filter(piece => day.counted.get(piece) == 0)

  var mistakes = List<Mistake>()
  for at in 0..day.sales.size { mistakes.push(:wrong_tender(at)) }
  for at in 0..day.sales.size { mistakes.push(:repeated_sale(at)) }
  for at in 0..day.payouts.size { mistakes.push(:unpaid_payout(at)) }
  mistakes += miscounts(present, 1)
  for counted_as in present {
    for really in present {
      if really.kind == counted_as.kind { mistakes.push(:mixed_up(counted_as, really)) }
    }
  }

  for count in 2..=most_miscounted { mistakes += miscounts(present, count) }
  for at, sale in day.sales {
    for really in with_digits_swapped(sale.amount) { mistakes.push(:mistyped_sale(at, really)) }
  }

  for at, payout in day.payouts {
    for really in with_digits_swapped(payout.amount) { mistakes.push(:mistyped_payout(at, really)) }
  }

  mistakes + miscounts(absent, 1)
}

fn miscounts(pieces: [Piece], count: Size) -> List<Mistake> {
  pieces.flat_map(piece => [Mistake.miscount(piece, count), Mistake.miscount(piece, -count)])
}

// The amounts that differ from this one by a swap of two neighboring digits, as it's written.
fn with_digits_swapped(amount: Amount) -> List<Amount> {
  digits = amount.units.abs().zero_pad(3).into_bytes()
  var amounts = List<Amount>()
  for at in 1..digits.size {
    if digits[at - 1] == digits[at] { continue }
    var swapped = copy digits
    swapped.swap(at - 1, at)
    cents = swapped.to_int() else panic("those are all digits")
    amounts.push(Usd.units(cents * amount.units.sign()))
  }

  amounts
}
