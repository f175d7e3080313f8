// Looks for a simple mistake, or a gap in card sales, that would account for the whole difference.
part proofs/mistakes

import ./cash { Piece }
import ./day { Day, Payout, Sale, Tender, card_cents, cents_over }
import ./money { Amount, Usd, largest_amount }

// Sales and payouts are named by their positions in the day's lists.
pub type Mistake =
  // Sales that come to `gap` have the wrong tender. It's negative if they were rung up as card.
  | card_gap(gap: Usd)
  // `missed` is negative if too many were counted.
  | miscount(piece: Piece, missed: Int)
  | mixed_up(counted_as: Piece, really: Piece)
  | wrong_tender(sale: Size)
  | repeated_sale(sale: Size)
  | mistyped_sale(sale: Size, really: Amount)
  | unpaid_payout(payout: Size)
  | mistyped_payout(payout: Size, really: Amount)

// Returns the likeliest first.
pub fn suggested(day: Day) -> List<Mistake> {
  // Mending any one of them balances the drawer to the cent.
  claim every mistake in result {
    is_possible(mistake, day) and cents_over(mended(day, mistake)) == 0
  }

  claim if cents_over(day) == 0 { result.is_empty() }

  // Mending a gap leaves the card sales at the terminal's total.
  claim every mistake in result {
    if mistake is :card_gap(_) {
      day.terminal_total?.units == card_cents(mended(day, mistake))
    }
  }

  // A gap is never more than the listed sales could account for.
  claim every mistake in result {
    if mistake is :card_gap(gap) { is_within_reach(card_cents(day) + gap.units, day.sales) }
  }

  // No simple mistake that would balance the drawer is left out.
  claim every mistake: Mistake {
    if is_simple(mistake, day) and cents_over(day) != 0 and cents_over(mended(day, mistake)) == 0 {
      result.has(mistake)
    }
  }

  difference = day.difference()
  if difference == 0 { return [] }
  candidates(day).filter(
    mistake => is_possible(mistake, day) and difference + effect_of_mending(mistake, day) == 0
  )
}

// The day as it would have been entered without the mistake. This defines what each mistake means,
// so it's for claims and tests, and has to stay apart from `effect_of_mending`.
pub fn mended(day: Day, mistake: Mistake) -> Day {
  proved require is_possible(mistake, day)
  claim never panics

  var fixed = day
  match mistake {
    :card_gap(gap) => fixed.sales += moves_to_card(gap)
    :miscount(piece, missed) => fixed.counted.set(piece, fixed.counted.get(piece) + missed)
    :mixed_up(counted_as, really) => {
      fixed.counted.set(counted_as, fixed.counted.get(counted_as) - 1)
      fixed.counted.set(really, fixed.counted.get(really) + 1)
    }
    :wrong_tender(at) => fixed.sales[at] = fixed.sales[at].with_other_tender()
    :repeated_sale(at) => _ = fixed.sales.remove(at)
    :mistyped_sale(at, really) => fixed.sales[at].amount = really
    :unpaid_payout(at) => _ = fixed.payouts.remove(at)
    :mistyped_payout(at, really) => fixed.payouts[at].amount = really
  }

  fixed
}

// A gap doesn't say which sales are wrong, so it's mended by entries that take it off the cash
// sales and put it on the card sales. It may be more than one entry can hold.
fn moves_to_card(gap: Usd) -> List<Sale> {
  claim never panics
  claim result.sum(sale => if sale.tender is :cash { sale.amount.units } else { 0 }) == -gap.units
  claim result.sum(sale => if sale.tender is :card { sale.amount.units } else { 0 }) == gap.units

  var moves = List<Sale>(), left = gap
  while left != 0 {
    amount: Amount = max(-largest_amount, min(left, largest_amount))
    moves.push(Sale { amount: -amount, tender: :cash })
    moves.push(Sale { amount, tender: :card })
    left -= amount
  }

  moves
}

// The mistakes that NOTES.md promises to look for. This has to stay apart from `candidates` and
// `is_possible`, or a slip in those could narrow the promise too.
pub spec fn is_simple(mistake: Mistake, day: Day) -> Bool {
  match mistake {
    :card_gap(gap) => day.terminal_total is some(total)
      and card_cents(day) + gap.units == total.units
      and is_within_reach(total.units, day.sales)
    :miscount(piece, missed) => {
      count = day.counted.get(piece)
      1 <= missed.abs() <= (if count > 0 { 3 } else { 1 }) and 0 <= count + missed <= Size.largest()
    }
    :mixed_up(counted_as, really) => counted_as.kind == really.kind
      and day.counted.get(counted_as) > 0
      and day.counted.get(really) < Size.largest()
    :wrong_tender(at) => at < day.sales.size
    :repeated_sale(at) => 0 < at < day.sales.size and day.sales[at] == day.sales[at - 1]
    :mistyped_sale(at, really) =>
      at < day.sales.size and is_digit_swap(really, day.sales[at].amount)
    :unpaid_payout(at) => at < day.payouts.size
    :mistyped_payout(at, really) =>
      at < day.payouts.size and is_digit_swap(really, day.payouts[at].amount)
  }
}

// Whatever their tenders, the card sales come to no less than if just the refunds were by card, and
// to no more than if just the others were.
pub spec fn is_within_reach(card_total: Int, sales: [Sale]) -> Bool {
  sales.sum(sale => min(sale.amount.units, 0))
    <= card_total
    <= sales.sum(sale => max(sale.amount.units, 0))
}

pub spec fn is_digit_swap(really: Amount, typed: Amount) -> Bool {
  any power in 0..=10 { is_swap_at(really, typed, Int(10).pow(power)) }
}

// Whether only the digits at `place` and to its left have changed places. Either can be a leading
// zero, as when 50.00 is typed as 05.00.
spec fn is_swap_at(really: Amount, typed: Amount, place: Int) -> Bool {
  (a, b) = (really.units.abs(), typed.units.abs())
  place > 0
    and really != typed
    and really.units.sign() == typed.units.sign()
    and a / (100 * place) == b / (100 * place)
    and a / (10 * place) % 10 == b / place % 10
    and a / place % 10 == b / (10 * place) % 10
    and a % place == b % place
}

// A mistake can only be about something that was entered.
pub fn is_possible(mistake: Mistake, day: Day) -> Bool {
  match mistake {
    :card_gap(gap) => day.card_gap() == gap and can_account_for(gap, day)
    :miscount(piece, missed) => can_change(piece, missed, day)
    :mixed_up(counted_as, really) => can_change(counted_as, -1, day) and can_change(really, 1, day)
    :wrong_tender(at) | :mistyped_sale(at, _) => at < day.sales.size
    :repeated_sale(at) => 0 < at < day.sales.size and day.sales[at] == day.sales[at - 1]
    :unpaid_payout(at) | :mistyped_payout(at, _) => at < day.payouts.size
  }
}

// Money that belongs with one tender can only be in the other's sales, or in its own refunds.
fn can_account_for(gap: Usd, day: Day) -> Bool {
  claim result == is_within_reach(card_cents(day) + gap.units, day.sales)

  really: Tender = if gap > 0 { :card } else { :cash }
  gap.abs() <= day.sales.sum(sale => {
    if sale.tender == really { max(-sale.amount, 0) } else { max(sale.amount, 0) }
  })
}

fn can_change(piece: Piece, by_count: Int, day: Day) -> Bool {
  -day.counted.get(piece) <= by_count <= Size.largest() - day.counted.get(piece)
}

// What mending the mistake would add to the difference, without adding the day up again.
fn effect_of_mending(mistake: Mistake, day: Day) -> Usd {
  proved require is_possible(mistake, day)
  claim cents_over(mended(day, mistake)) == cents_over(day) + result.units

  match mistake {
    :card_gap(gap) => gap
    :miscount(piece, missed) => piece.value * missed
    :mixed_up(counted_as, really) => really.value - counted_as.value
    :wrong_tender(at) => day.sales[at].paid_by(:cash) - day.sales[at].paid_by(:card)
    :repeated_sale(at) => day.sales[at].paid_by(:cash)
    :mistyped_sale(at, really) => if day.sales[at].tender is :cash {
      day.sales[at].amount - really
    } else {
      0
    }
    :unpaid_payout(at) => -day.payouts[at].amount
    :mistyped_payout(at, really) => really - day.payouts[at].amount
  }
}

// A terminal's total that matches the difference is the best evidence. An entry that does is better
// than a piece, and a piece that was counted as 0 comes last.
fn candidates(day: Day) -> List<Mistake> {
  claim every mistake: Mistake {
    if is_simple(mistake, day) { result.has(mistake) }
  } by {
    cases mistake
  }

  // Rolls are last in the table, and the easiest to overlook.
  present = Piece.all.reversed().filter(piece => day.counted.get(piece) > 0)
  absent = Piece.all.filter(piece => day.counted.get(piece) == 0)
  prove every piece: Piece {
    if day.counted.get(piece) > 0 { present.has(piece) } else { absent.has(piece) }
  }

  groups = [
    card_gaps(day),
    wrong_entries(day),
    miscounts(present, 1),
    mix_ups(present, present),
    miscounts(present, 2),
    miscounts(present, 3),
    mistyped_sales(day.sales),
    mistyped_payouts(day.payouts),
    miscounts(absent, 1),
    mix_ups(present, absent),
  ]
  prove every mistake: Mistake {
    if is_simple(mistake, day) { groups.any(group => group.has(mistake)) }
  } by {
    cases mistake
  }

  joined(groups)
}

fn joined(groups: [List<Mistake>]) -> List<Mistake> {
  claim every group in groups {
    every mistake in group { result.has(mistake) }
  }

  var mistakes = List<Mistake>()
  for group in groups { mistakes.extend(group) }
  mistakes
}

fn card_gaps(day: Day) -> List<Mistake> {
  gap = day.card_gap() else return []
  [:card_gap(gap)]
}

fn wrong_entries(day: Day) -> List<Mistake> {
  claim every mistake: Mistake {
    if mistake is :wrong_tender(_) | :repeated_sale(_) | :unpaid_payout(_)
        and is_possible(mistake, day) {
      result.has(mistake)
    }
  }

  tenders = List.filled_by(day.sales.size, at => Mistake.wrong_tender(at))
  repeats = List.filled_by(day.sales.size, at => Mistake.repeated_sale(at))
  unpaid = List.filled_by(day.payouts.size, at => Mistake.unpaid_payout(at))

  prove every mistake: Mistake {
    match mistake {
      :wrong_tender(at) => if at < tenders.size { tenders[at] == mistake and tenders.has(mistake) }
      :repeated_sale(at) => if at < repeats.size { repeats[at] == mistake and repeats.has(mistake) }
      :unpaid_payout(at) => if at < unpaid.size { unpaid[at] == mistake and unpaid.has(mistake) }
      else => true
    }
  }

  tenders + repeats + unpaid
}

fn miscounts(pieces: [Piece], count: Size) -> List<Mistake> {
  claim every mistake: Mistake {
    if mistake is :miscount(piece, missed) and pieces.has(piece) and missed.abs() == count {
      result.has(mistake)
    }
  }

  pieces.flat_map(piece => [Mistake.miscount(piece, count), Mistake.miscount(piece, -count)])
}

fn mix_ups(counted: [Piece], real: [Piece]) -> List<Mistake> {
  claim every mistake: Mistake {
    if mistake is :mixed_up(counted_as, really)
        and counted.has(counted_as)
        and real.has(really)
        and really.kind == counted_as.kind {
      result.has(mistake)
    }
  }

  counted.flat_map(counted_as => {
    alike = real.filter(really => really.kind == counted_as.kind)
    alike.map(really => Mistake.mixed_up(counted_as, really))
  })
}

fn mistyped_sales(sales: [Sale]) -> List<Mistake> {
  claim every at, sale in sales {
    every really: Amount {
      if is_digit_swap(really, sale.amount) { result.has(:mistyped_sale(at, really)) }
    }
  }

  var mistakes = List<Mistake>()
  for at, sale in sales {
    mistakes += with_digits_swapped(sale.amount).map(really => Mistake.mistyped_sale(at, really))
  }

  mistakes
}

fn mistyped_payouts(payouts: [Payout]) -> List<Mistake> {
  claim every at, payout in payouts {
    every really: Amount {
      if is_digit_swap(really, payout.amount) { result.has(:mistyped_payout(at, really)) }
    }
  }

  var mistakes = List<Mistake>()
  for at, payout in payouts {
    mistakes += with_digits_swapped(payout.amount)
      .map(really => Mistake.mistyped_payout(at, really))
  }

  mistakes
}

// What a digit is worth in cents, for each place that can have another to its left.
const places: [Int; 10] = [
  1_000_000_000, 100_000_000, 10_000_000, 1_000_000, 100_000, 10_000, 1000, 100, 10, 1,
]

// The amounts that differ from this one by a swap of two neighboring digits.
fn with_digits_swapped(amount: Amount) -> List<Amount> {
  claim every other: Amount {
    if is_digit_swap(other, amount) { result.has(other) }
  }

  // The list has every power of ten that an amount can need.
  prove every power in 0..10 { places[9 - power] == Int(10).pow(power) }
  prove every other: Amount { not is_swap_at(other, amount, Int(10).pow(10)) }

  places.filter_map(place => with_swap_at(amount, place))
}

fn with_swap_at(amount: Amount, place: Int) -> Amount? {
  proved require places.has(place)
  claim every other: Amount {
    if is_swap_at(other, amount, place) { result == other }
  }

  cents = amount.units.abs()
  (left, right) = (cents / (10 * place) % 10, cents / place % 10)
  prove every other: Amount {
    if is_swap_at(other, amount, place) { other.units.abs() == cents + 9 * place * (right - left) }
  } by {
    swap_moves_by_nines(other, amount, place)
  }

  if left == right { return none }
  Amount(Usd.units((cents + 9 * place * (right - left)) * amount.units.sign()))
}
