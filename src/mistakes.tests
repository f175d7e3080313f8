import ./cash { Tally }
import ./cashier { card_sale, cash_sale }
import ./day { Tender }

// A day whose opening cash is whatever leaves it out by `difference`.
fn day_off_by(
  difference: Usd,
  counts: [(Piece, Size)] = [],
  sales: [Sale] = [],
  payouts: [Amount] = [],
) -> Day {
  day = Day {
    counted: Tally.of(counts),
    sales: copy sales,
    payouts: payouts.map(amount => Payout { amount, reason: "" }),
  }

  Day { ..day, opening: day.difference() - difference }
}

test "a drawer that balances gets no suggestion" {
  expect suggested(day_off_by(0, [(:one, 1), (:dollar, 1)], [card_sale(5), card_sale(5)])) == []
}

test "a shortage can be a card sale rung up as cash, and an excess the other way round" {
  sales = [card_sale(23.45), cash_sale(7), cash_sale(23.45)]
  expect suggested(day_off_by(-23.45, sales: sales)) == [:wrong_tender(2)]
  expect suggested(day_off_by(23.45, sales: sales)) == [:wrong_tender(0)]
  expect suggested(day_off_by(-23.44, sales: sales)) == []
}

test "a refund that went to a card explains an excess" {
  expect suggested(day_off_by(8.15, sales: [cash_sale(-8.15)])) == [:wrong_tender(0)]
}

test "a missed roll comes before pieces that the drawer has none of" {
  expect suggested(day_off_by(-10, [(:quarter_roll, 2)]))
    == [:miscount(:quarter_roll, 1), :miscount(:ten, 1), :miscount(:half_roll, 1)]
}

test "only what was counted can have been counted twice" {
  expect suggested(day_off_by(10, [(:quarter_roll, 2)])) == [:miscount(:quarter_roll, -1)]
  expect suggested(day_off_by(0.03, [(:penny, 3)])) == [:miscount(:penny, -3)]
  expect suggested(day_off_by(0.03, [(:penny, 2)])) == []
  expect suggested(day_off_by(0.04, [(:penny, 9)])) == []
}

test "a note can be in the wrong slot, but not in a roll's" {
  expect suggested(day_off_by(19, [(:twenty, 1), (:one, 1)])) == [:mixed_up(:twenty, :one)]
  expect suggested(day_off_by(18, [(:twenty, 1), (:nickel_roll, 1)])) == [:mixed_up(:twenty, :two)]
}

test "the drawer's only $50 note can have been counted with the twenties" {
  expect suggested(day_off_by(-30, [(:twenty, 4)])) == [:mixed_up(:twenty, :fifty)]
}

test "a sale is repeated only if it follows its twin" {
  expect suggested(day_off_by(-4.44, sales: [
    cash_sale(4.44),
    cash_sale(4.44),
    card_sale(1),
    cash_sale(4.44),
  ])) == [:wrong_tender(0), :wrong_tender(1), :wrong_tender(3), :repeated_sale(1)]
}

test "a payout that never left the drawer explains only an excess" {
  expect suggested(day_off_by(12.34, payouts: [7, 12.34])) == [:unpaid_payout(1)]
  expect suggested(day_off_by(-12.34, payouts: [7, 12.34])) == []
}

test "two digits can be swapped in a cash sale or a payout" {
  expect suggested(day_off_by(-0.09, sales: [cash_sale(12.54), card_sale(12.54)], payouts: [3.67]))
    == [:mistyped_sale(0, 12.45), :mistyped_payout(0, 3.76)]
  expect with_digits_swapped(-0.05) == [-0.50]
  expect with_digits_swapped(999_999_999.89) == [999_999_998.99, 999_999_999.98]
}

test "a swap is found when it put a zero first, as when 50.00 is typed as 05.00" {
  expect suggested(day_off_by(45, sales: [cash_sale(5)])) == [:mistyped_sale(0, 50)]
  expect suggested(day_off_by(-270, payouts: [35])) == [:mistyped_payout(0, 305)]
}

test "a gap in card sales is suggested only if closing it balances the drawer" {
  short = day_off_by(-18.75, sales: [cash_sale(7.35), cash_sale(11.40), card_sale(8)])
  expect suggested(Day { ..short, terminal_total: 26.75 }) == [:card_gap(18.75)]

  // These are a cent off, only a part of it, the wrong way round, and no gap at all.
  totals: List<Amount> = [26.74, 26.76, 15.35, -10.75, 8]
  for total in totals {
    expect suggested(Day { ..short, terminal_total: total }) == []
  }

  balanced = day_off_by(0, sales: short.sales)
  for total in totals {
    expect suggested(Day { ..balanced, terminal_total: total }) == []
  }
}

test "a gap can be more than one entry holds, and more than was rung up with that tender" {
  most: Amount = 999_999_999.99
  day = Day { sales: [cash_sale(-most), cash_sale(-most), card_sale(most)], terminal_total: -most }
  expect suggested(day) == [:card_gap(-1_999_999_999.98)]
  fixed = mended(day, suggested(day)[0])
  expect fixed.difference() == 0 and fixed.card_gap() == 0
}

type Cents = Int where -9 <= it <= 9
type Entries = List<(Cents, Tender)> where it.size <= 5

// What that tender's sales come to, or with a `sign` of -1 its refunds.
fn unsigned_cents(sales: [Sale], tender: Tender, sign: Int) -> Int {
  sales
    .filter(sale => sale.tender == tender and sale.amount.units.sign() == sign)
    .sum(sale => sale.amount.units.abs())
}

test "a gap that matches is suggested exactly if the list has enough to account for it" (
  entries: Entries,
) {
  sales = entries.map(((cents, tender)) => Sale { amount: Usd.units(cents), tender })
  for cents in -46..=46 {
    if cents == 0 { continue }
    gap = Usd.units(cents)
    day = day_off_by(-gap, sales: sales)
    enough = if cents > 0 {
      unsigned_cents(sales, :cash, 1) + unsigned_cents(sales, :card, -1)
    } else {
      unsigned_cents(sales, :card, 1) + unsigned_cents(sales, :cash, -1)
    }

    found = suggested(Day { ..day, terminal_total: day.sales_by(:card) + gap })
    first: List<Mistake> = if enough >= cents.abs() { [:card_gap(gap)] } else { [] }
    expect found == first + suggested(day)
  }
}

type Few = Int where 0 <= it <= 3

test "a piece that's miscounted by one is always found" (
  counts: [Few; 19],
  piece: Piece,
  is_extra: Bool,
) {
  var day = day_off_by(0, List.filled_by(19, at => (Piece.all[at], Size(counts[at]))))
  missed = if is_extra or day.counted.get(piece) == 0 { -1 } else { 1 }
  day.counted.set(piece, day.counted.get(piece) - missed)
  expect suggested(day).has(:miscount(piece, missed))
}

test "a sale with the wrong tender is always found" (
  others: List<(u16, Tender)>,
  cents: u16,
  tender: Tender,
) {
  sale = Sale { amount: Usd.units(Int(cents) + 1), tender }
  sales = others.map(((units, paid_by)) => Sale { amount: Usd.units(units), tender: paid_by })
  var day = day_off_by(0, sales: sales + [sale])
  day.sales[others.size] = sale.with_other_tender()
  found = suggested(day)
  expect found.has(:wrong_tender(others.size))
  expect found.all(mistake => mended(day, mistake).difference() == 0)
}

// Swaps the digits in the amount's text, as a finger would. The largest amount has 11.
fn plain_swaps(amount: Amount) -> List<Amount> {
  digits = amount.units.abs().zero_pad(11).into_bytes()
  var amounts = List<Amount>()
  for at in 1..digits.size {
    if digits[at - 1] == digits[at] { continue }
    var swapped = copy digits
    swapped.swap(at - 1, at)
    cents = swapped.to_int() else panic("those are all digits")
    amounts.push(Usd.units(cents * amount.units.sign()))
  }

  amounts
}

test "swapping digits by arithmetic is the same as swapping them in the text" (amount: Amount) {
  expect with_digits_swapped(amount) == plain_swaps(amount)
}

test "digits are swapped as in the text up to $20, and where an amount gains a digit" {
  edges = places.flat_map(place => [10 * place - 1, 10 * place, 10 * place + 1])
  for cents in List.filled_by(4001, at => at - 2000) + edges {
    amount = Usd.units(cents)
    expect with_digits_swapped(amount) == plain_swaps(amount)
  }
}
