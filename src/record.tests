import ./cash { Tally }
import ./cashier { Blunder, Sketch, check_outcome, corrected }
import ./closeout { Closeout }
import ./day { Day, Payout, Sale }
import ./money { Usd }

test "the record has the five amounts, the difference and the warning, and nothing else" {
  first_day = Day {
    opening: 150,
    counted: Tally.of([(:twenty, 7)]),
    payouts: [Payout { amount: 12, reason: "milk" }],
    sales: [Sale { amount: 17, tender: :cash }, Sale { amount: 99, tender: :card }],
  }

  day = Day { ..first_day, counted: Tally.of([(:twenty, 7), (:five, 2)]) }
  expect text(Balance.new(day, first_day), "2027-01-06 21:30 UTC") == """
    UNFINISHED CLOSEOUT
    2027-01-06 21:30 UTC

    Opening cash   $150.00
    Cash sales      $17.00
    Payouts        -$12.00
    Expected cash  $155.00
    Counted        $150.00

    The drawer is $5.00 short.
    Entries changed after the expected cash was shown. At first: $15.00 short.

    """
}

test "the record gives the right amounts, in the slip's words" (sketch: Sketch, blunder: Blunder) {
  (mistaken, correction) = sketch.with_blunder(blunder)
  mended = corrected(mistaken, correction)
  for (first_day, day) in [(mistaken, mistaken), (mistaken, mended), (mended, mistaken)] {
    record = text(Balance.new(day, first_day), "today")
    check_outcome(record, day, first_day)
    expect record.lines().size == if day == first_day { 10 } else { 11 }

    body = record.trim_prefix("UNFINISHED CLOSEOUT\ntoday")
    expect slip.text(Closeout.new(day, first_day, 0), "today").contains(body)
  }
}

test "the terminal's total isn't in the record" (sketch: Sketch, blunder: Blunder, cents: i32) {
  (blank, _) = sketch.with_blunder(blunder)
  day = Day { ..blank, terminal_total: Usd.units(cents) }
  expect text(Balance.new(day, day), "today") == text(Balance.new(blank, blank), "today")
}
