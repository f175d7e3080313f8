import ./cash { Tally }
import ./cashier {
  Blunder, Correction, Sketch, card_sale_cents, corrected, excess_cents, read_advice,
}
import ./day { Sale }

// Doing what any sentence says, to any entry that it numbers, has to balance the drawer.
fn check_suggestions(day: Day) -> List<Correction> {
  var corrections = List<Correction>(), unlisted = 0
  for sentence in Closeout.new(day, day, 0).suggestions {
    advice = read_advice(sentence, day)
    corrections += advice.corrections
    unlisted += advice.unlisted
  }

  for correction in corrections { expect excess_cents(corrected(day, correction)) == 0 }

  // No mistake is lost on its way into words, and none is given twice.
  expect corrections.size + unlisted == mistakes.suggested(day).size
  expect Set.of(corrections).size == corrections.size
  expect corrections.map(correction => rank(correction, day)).is_sorted()
  corrections
}

// The order that NOTES.md gives.
fn rank(correction: Correction, day: Day) -> Int {
  match correction {
    :move_to_card(_) => 0
    :switch_tender(_) => 1
    :remove_sale(_) => 2
    :remove_payout(_) => 3
    :recount(piece, more) if day.counted.get(piece) == 0 and more == 1 => 8
    :recount(_, 1 | -1) => 4
    :move_one(_, to) => if day.counted.get(to) == 0 { 9 } else { 5 }
    :recount(_, _) => 6
    :retype_sale(_, _) | :retype_payout(_, _) => 7
  }
}

test "every sentence balances the drawer, and one of them names the mistake that was made" (
  sketch: Sketch,
) {
  for blunder in Blunder.all {
    (day, wanted) = sketch.with_blunder(blunder)
    corrections = check_suggestions(day)
    if excess_cents(day) == 0 {
      expect corrections == []
    } else {
      expect corrections.has(wanted) or follows_five_alike(wanted, day)
    }
  }
}

// Only the first five of the sales that are alike are listed by number.
fn follows_five_alike(correction: Correction, day: Day) -> Bool {
  :switch_tender(number) | :remove_sale(number) | :retype_sale(number, _) =
    correction else return false
  day.sales[..number - 1].count(sale => sale == day.sales[number - 1]) >= 5
}

test "a sentence balances the drawer even if the real cause is something else" (
  sketch: Sketch,
  blunder: Blunder,
  stolen: u16,
) {
  (day, _) = sketch.with_blunder(blunder)
  _ = check_suggestions(Day { ..day, opening: day.opening + Usd.units(stolen) })
}

test "a mistyped refund is given without its sign, like the refund itself" {
  day = Day { opening: 12.45, sales: [Sale { amount: -12.54, tender: :cash }] }
  expect Closeout.new(day, day, 0).suggestions
    == ["A refund of $12.54 may really have been $12.45 (no. 1)."]
  expect check_suggestions(day) == [:retype_sale(1, -1245)]
}

test "of many sales that are alike, five are numbered and the rest are counted" {
  day = Day {
    counted: Tally.of([(:one, 36)]),
    sales: List.filled(9, Sale { amount: 4.50, tender: :cash }),
  }

  expect check_suggestions(day).size == 10
}

test "sales with the wrong tender are suggested first, in all, and the rest stay as they were" (
  sketch: Sketch,
  is_switched: [Bool; 8],
) {
  (mistaken, correction) = sketch.with_blunder(:wrong_tender)
  truth = corrected(mistaken, correction)
  var blank = truth
  for at in 0..truth.sales.size {
    if is_switched[at] { blank = corrected(blank, :switch_tender(at + 1)) }
  }

  gap = card_sale_cents(truth) - card_sale_cents(blank)
  first: List<Correction> = if gap == 0 { [] } else { [:move_to_card(gap)] }
  expect check_suggestions(Day { ..blank, terminal_total: Usd.units(card_sale_cents(truth)) })
    == first + check_suggestions(blank)
}

test "a gap that doesn't match the difference changes no suggestion" (
  sketch: Sketch,
  blunder: Blunder,
  other: i16,
) {
  (blank, _) = sketch.with_blunder(blunder)
  short = -excess_cents(blank)
  for gap in [short + 1, short - 1, -short, 0, Int(other)] {
    if gap == short { continue }
    day = Day { ..blank, terminal_total: Usd.units(card_sale_cents(blank) + gap) }
    expect check_suggestions(day) == check_suggestions(blank)
  }
}
