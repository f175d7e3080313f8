import ./cashier { Blunder, Sketch, check_outcome, corrected, follow_deposit, lines_like }
import ./day { Day, Payout, Sale }
import ./money { Usd }

test "the slip has the deposit, the totals, the causes and the payouts" {
  day = Day {
    opening: 150,
    counted: Tally.of([(:twenty, 8), (:five, 2), (:one, 8), (:quarter, 1), (:dime_roll, 1)]),
    payouts: [Payout { amount: 12, reason: "milk" }, Payout { amount: 1, reason: "" }],
    sales: [Sale { amount: 46.25, tender: :cash }, Sale { amount: 23.45, tender: :cash }],
  }

  expect text(Closeout.new(day, day, 150), "2027-01-06 21:30 UTC") == """
    CASH DRAWER CLOSEOUT
    2027-01-06 21:30 UTC

    Deposit $33.25, and keep $150.00 as starting change.

                      Count     Keep  Remove  Deposit
    $20 notes             8        7       1   $20.00
    $5 notes              2        1       1    $5.00
    $1 notes              8        5       3    $3.00
    quarters              1        0       1    $0.25
    rolls of dimes        1        0       1    $5.00
    Total           $183.25  $150.00           $33.25

    Opening cash   $150.00
    Cash sales      $69.70
    Payouts        -$13.00
    Expected cash  $206.70
    Counted        $183.25

    The drawer is $23.45 short.
    Any one of these would explain it to the cent:
    - A card sale of $23.45 may have been rung up as cash (no. 2).

    Payout 1: $12.00 milk
    Payout 2: $1.00

    Counted by ____________________   Checked by ____________________

    """
}

test "a record is named by itself above the signatures, and changes nothing else" (
  sketch: Sketch,
  blunder: Blunder,
) {
  (day, _) = sketch.with_blunder(blunder)
  closeout = Closeout.new(day, day, 0)
  expect text(closeout, "today", "left.txt") == text(closeout, "today").replace(
    "\n\nCounted by",
    "\n\nAnother closeout was left unfinished today: see left.txt.\n\nCounted by",
  )
}

test "it says which roll to open, and counts its coins as loose" {
  split = Split.choose(Tally.of([(:twenty, 8), (:quarter_roll, 2)]), 155)
  expect instructions(split) + split_table(split) == [
    "Deposit $25.00, and keep $155.00 as starting change.",
    "First open one roll of quarters. Its 40 coins count as loose below.",
    "                     Count     Keep  Remove  Deposit",
    "$20 notes                8        7       1   $20.00",
    "quarters                40       20      20    $5.00",
    "rolls of quarters        1        1       0    $0.00",
    "Total              $180.00  $155.00           $25.00",
  ]
}

test "it says by how much the target is missed" {
  twenties = Tally.of([(:twenty, 9)])
  expect instructions(Split.choose(twenties, 145)) == [
    "Deposit $40.00, and keep $140.00 as starting change.",
    "The drawer can't make $145.00, so that's $5.00 under the target.",
  ]
  expect instructions(Split.choose(twenties, 155))[1].contains("$5.00 over the target")
}

test "a payout's reason can't control the terminal that the slip is printed on" {
  day = Day { payouts: [Payout { amount: 1, reason: "a\x1b[2Jb" }] }
  expect not text(Closeout.new(day, day, 0), "").contains("\x1b")
}

// The slip's second and third sections.
fn deposit_lines(counted: Tally, target: Usd) -> List<Text> {
  day = Day { counted }
  slip = text(Closeout.new(day, day, target), "today")
  slip.split_text("\n\n").list()[1..3].flat_map(section => section.lines().map(line => Text(line)))
}

// With so few of each piece, rolls often have to be opened, and the target is often missed.
table Heap | count: Size {
  empty    | 0
  bare     | 0
  one      | 1
  three    | 3
  huge     | 999_999
}

test "doing what the slip says uses up the drawer, and comes to its totals" (
  heaps: [Heap; 19],
  cents: u16,
) {
  counted = Tally.of(List.filled_by(19, at => (Piece.all[at], heaps[at].count)))
  target = Usd.units(cents)
  expect follow_deposit(deposit_lines(counted, target), counted, target)
    == Split.choose(counted, target).kept.total().units
}

test "every piece has its row, and every roll can be opened" {
  for piece in Piece.all {
    counted = Tally.of([(piece, 3)])
    expect follow_deposit(deposit_lines(counted, piece.value), counted, piece.value)
      == piece.value.units
  }

  for coin in Coin.all {
    (counted, target) = (Tally.of([(coin.roll, each(1, 2))]), coin.loose.value)
    expect follow_deposit(deposit_lines(counted, target), counted, target) == target.units
  }
}

test "the slip gives the difference and every cause, and the first difference if entries changed" (
  sketch: Sketch,
  blunder: Blunder,
) {
  (mistaken, correction) = sketch.with_blunder(blunder)
  mended = corrected(mistaken, correction)
  for (first_day, day) in [(mistaken, mistaken), (mistaken, mended), (mended, mistaken)] {
    slip = text(Closeout.new(day, first_day, 0), "today")
    check_outcome(slip, day, first_day)
    expect lines_like("- _", slip) == Closeout.new(day, day, 0).causes
  }
}

test "a change that leaves the difference as it was is reported too" {
  first_day = Day { opening: 5 }
  day = Day { ..first_day, sales: [Sale { amount: 9, tender: :card }] }
  expect text(Closeout.new(day, first_day, 0), "today").contains(
    "The drawer is $5.00 short.\nEntries changed after the expected cash was shown. At first: $5.00 short.\n"
  )
}
