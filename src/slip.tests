import ./cashier {
  Blunder, Heap, Sketch, card_sale_cents, cells, check_card_line, check_outcome, corrected,
  follow_deposit, lines_like,
}
import ./day { Day, Payout, Sale }
import ./money { Usd }
import ./owner { Till, cents_held, follow_order, held }
import ./plan { Plan }

test "the slip has the deposit, the totals, the suggestions and the payouts" {
  day = Day {
    opening: 150,
    counted: Tally.of([(:twenty, 8), (:five, 2), (:one, 8), (:quarter, 1), (:dime_roll, 1)]),
    payouts: [Payout { amount: 12, reason: "milk" }, Payout { amount: 1, reason: "" }],
    sales: [Sale { amount: 46.25, tender: :cash }, Sale { amount: 23.45, tender: :cash }],
  }

  expect text(Closeout.new(day, day, 150), "2027-01-06 21:30 UTC") == """
    CASH DRAWER CLOSEOUT
    2027-01-06 21:30 UTC

    Deposit $33.25, and keep $150.00 as starting change.

                      Count     Keep  Remove  Deposit
    $20 notes             8        7       1   $20.00
    $5 notes              2        1       1    $5.00
    $1 notes              8        5       3    $3.00
    quarters              1        0       1    $0.25
    rolls of dimes        1        0       1    $5.00
    Total           $183.25  $150.00           $33.25

    Opening cash   $150.00
    Cash sales      $69.70
    Payouts        -$13.00
    Expected cash  $206.70
    Counted        $183.25

    The drawer is $23.45 short.
    Any one of these would explain it to the cent:
    - A card sale of $23.45 may have been rung up as cash (no. 2).

    Payout 1: $12.00 milk
    Payout 2: $1.00

    Counted by ____________________   Checked by ____________________

    """
}

test "a record is named by itself above the signatures, and changes nothing else" (
  sketch: Sketch,
  blunder: Blunder,
) {
  (day, _) = sketch.with_blunder(blunder)
  closeout = Closeout.new(day, day, 0)
  expect text(closeout, "today", "left.txt") == text(closeout, "today").replace(
    "\n\nCounted by",
    "\n\nAnother closeout was left unfinished today: see left.txt.\n\nCounted by",
  )
}

test "it says which roll to open, and counts its coins as loose" {
  split = Split.choose(Tally.of([(:twenty, 8), (:quarter_roll, 2)]), 155)
  expect instructions(split) + split_table(split) == [
    "Deposit $25.00, and keep $155.00 as starting change.",
    "First open one roll of quarters. Its 40 coins count as loose below.",
    "                     Count     Keep  Remove  Deposit",
    "$20 notes                8        7       1   $20.00",
    "quarters                40       20      20    $5.00",
    "rolls of quarters        1        1       0    $0.00",
    "Total              $180.00  $155.00           $25.00",
  ]
}

test "it says by how much the target is missed" {
  twenties = Tally.of([(:twenty, 9)])
  expect instructions(Split.choose(twenties, 145)) == [
    "Deposit $40.00, and keep $140.00 as starting change.",
    "The drawer can't make $145.00, so that's $5.00 under the target.",
  ]
  expect instructions(Split.choose(twenties, 155))[1].contains("$5.00 over the target")
}

test "a payout's reason can't control the terminal that the slip is printed on" {
  day = Day { payouts: [Payout { amount: 1, reason: "a\x1b[2Jb" }] }
  expect not text(Closeout.new(day, day, 0), "").contains("\x1b")
}

// The slip's second and third sections.
fn deposit_lines(counted: Tally, target: Usd) -> List<Text> {
  day = Day { counted }
  slip = text(Closeout.new(day, day, target), "today")
  slip.split_text("\n\n").list()[1..3].flat_map(section => section.lines().map(line => Text(line)))
}

// With so few of each piece, rolls often have to be opened, and the target is often missed.
test "doing what the slip says uses up the drawer, and comes to its totals" (
  heaps: [Heap; 19],
  cents: u16,
) {
  counted = Tally.of(List.filled_by(19, at => (Piece.all[at], heaps[at].count(huge: 999_999))))
  target = Usd.units(cents)
  expect follow_deposit(deposit_lines(counted, target), counted, target)
    == Split.choose(counted, target).kept.total().units
}

test "every piece has its row, and every roll can be opened" {
  for piece in Piece.all {
    counted = Tally.of([(piece, 3)])
    expect follow_deposit(deposit_lines(counted, piece.value), counted, piece.value)
      == piece.value.units
  }

  for coin in Coin.all {
    (counted, target) = (Tally.of([(coin.roll, each(1, 2))]), coin.loose.value)
    expect follow_deposit(deposit_lines(counted, target), counted, target) == target.units
  }
}

test "the slip gives the difference and every suggestion, and the first difference if entries changed" (
  sketch: Sketch,
  blunder: Blunder,
) {
  (mistaken, correction) = sketch.with_blunder(blunder)
  mended = corrected(mistaken, correction)
  for (first_day, day) in [(mistaken, mistaken), (mistaken, mended), (mended, mistaken)] {
    slip = text(Closeout.new(day, first_day, 0), "today")
    check_outcome(slip, day, first_day)
    expect lines_like("- _", slip) == Closeout.new(day, day, 0).suggestions
  }
}

test "a change that leaves the difference as it was is reported too" {
  first_day = Day { opening: 5 }
  day = Day { ..first_day, sales: [Sale { amount: 9, tender: :card }] }
  expect text(Closeout.new(day, first_day, 0), "today").contains(
    "The drawer is $5.00 short.\nEntries changed after the expected cash was shown. At first: $5.00 short.\n"
  )
}

test "the terminal's total adds a line that's right to the cent, and changes no amount" (
  sketch: Sketch,
  blunder: Blunder,
  till: Till,
  gap: i16,
) {
  (blank, _) = sketch.with_blunder(blunder)
  plan = Plan { needs: till.needs() }
  without_total = text(Closeout.new(blank, blank, blank.opening, plan), "today")
  check_card_line(without_total, blank)
  for cents in [0, 1, -1, Int(gap)] {
    day = Day { ..blank, terminal_total: Usd.units(card_sale_cents(blank) + cents) }
    slip = text(Closeout.new(day, day, day.opening, plan), "today")
    check_card_line(slip, day)
    check_outcome(slip, day, day)
    expect slip.cut_text("Card sales are").0 == without_total.cut_text("The drawer is").0
  }
}

// The change plan. The target is the opening cash, and a semicolon stands for a line break.

fn closeout_with_plan(opening: Usd, counts: [(Piece, Size)], plan: Str) -> Closeout {
  day = Day { opening, counted: Tally.of(counts) }
  Closeout.new(day, day, opening, Plan.read(plan.replace(";", "\n")))
}

// What the slip has between the deposit table and the five amounts.
fn order_lines(closeout: Closeout) -> List<Text> {
  parts = text(closeout, "today").split_text("\n\n").list()
  if parts[3].starts_with("Opening cash") { [] } else { parts[3].lines().map(line => Text(line)) }
}

fn check_order(closeout: Closeout, amount: Str, rows: [Str]) {
  lines = order_lines(closeout)
  expect lines[0] == "Change order: swap {amount} of the starting change at the safe."
  expect lines[2..].map(line => cells(line).join(" | ")) == rows.map(row => Text(row))
}

test "notes that the plan needs aren't given" {
  closeout = closeout_with_plan(
    150,
    [(:twenty, 7), (:five, 3)],
    "20 $1 notes; 40 quarters; 2 $5 notes; 10 pennies",
  )
  check_order(closeout, "$40.00", [
    "$20 notes | 2 | 0",
    "$1 notes | 0 | 29",
    "rolls of quarters | 0 | 1",
    "rolls of pennies | 0 | 2",
  ])
}

test "a drawer that's low on small notes keeps them all, and orders the rest" {
  closeout = closeout_with_plan(
    200,
    [
      (:twenty, 30),
      (:ten, 1),
      (:five, 2),
      (:one, 12),
      (:quarter, 22),
      (:dime, 31),
      (:nickel, 18),
      (:penny, 40),
      (:quarter_roll, 2),
      (:dime_roll, 1),
      (:nickel_roll, 2),
      (:penny_roll, 2),
    ],
    "40 $1 notes; 8 $5 notes; 80 quarters; 100 dimes; 80 nickels; 100 pennies",
  )
  kept = closeout.split.kept
  expect closeout.order.plan.value() == 115
  expect instructions(closeout.split) == ["Deposit $471.90, and keep $200.00 as starting change."]
  expect [Piece.twenty, Piece.ten, Piece.five, Piece.one, Piece.dime].map(
    piece => held(kept, piece)
  ) == [7, 0, 2, 12, 81]
  expect held(kept, :quarter) >= 80 and held(kept, :nickel) >= 80 and held(kept, :penny) >= 100
  check_order(closeout, "$80.00", [
    "$20 notes | 4 | 0",
    "$5 notes | 0 | 6",
    "$1 notes | 0 | 45",
    "rolls of dimes | 0 | 1",
  ])
}

test "if nothing can be got, it only says what's missing" {
  counts: [(Piece, Size); 2] = [(:five, 4), (:one, 20)]
  expect order_lines(closeout_with_plan(20, counts, "12 $1 notes; 3 $5 notes"))
    == ["Still missing 2 of the plan's 3 $5 notes."]
  expect order_lines(closeout_with_plan(20, counts, "3 $5 notes; 12 $1 notes"))
    == ["Still missing 7 of the plan's 12 $1 notes."]
  expect order_lines(closeout_with_plan(0, [], "9999 pennies"))
    == ["Still missing 9,999 of the plan's 9,999 pennies."]
}

test "what the swap can't pay for follows it" {
  closeout = closeout_with_plan(20, [(:twenty, 1), (:one, 3)], "3 $1 notes; 100 quarters")
  expect closeout.split.kept == Tally.of([(:twenty, 1)]) and closeout.split.removed.total() == 3
  check_order(closeout, "$20.00", [
    "$20 notes | 1 | 0",
    "$1 notes | 0 | 10",
    "rolls of quarters | 0 | 1",
    "Still missing 60 of the plan's 100 quarters.",
  ])
}

test "a sealed roll can meet the plan" {
  closeout =
    closeout_with_plan(20, [(:twenty, 1), (:ten, 2), (:quarter_roll, 1)], "\r\n30 quarters\r\n")
  expect closeout.split.kept == Tally.of([(:ten, 1), (:quarter_roll, 1)])
  expect instructions(closeout.split) == ["Deposit $30.00, and keep $20.00 as starting change."]
  expect order_lines(closeout) == ["The starting change meets the plan."]
}

test "a drawer that's under its target still gets an order" {
  closeout = closeout_with_plan(150, [(:fifty, 1), (:twenty, 3), (:five, 2)], "60 $1 notes")
  expect instructions(closeout.split) == [
    "Deposit $0.00, and keep $120.00 as starting change.",
    "The drawer can't make $150.00, so that's $30.00 under the target.",
  ]
  check_order(closeout, "$60.00", ["$50 notes | 1 | 0", "$5 notes | 2 | 0", "$1 notes | 0 | 60"])
}

test "a plan changes only the deposit table's rows, and adds an order that can be followed" (
  till: Till,
  percent: u8,
) {
  day = Day { counted: till.drawer() }
  target = Usd.units(cents_held(day.counted) * (percent % 110) / 100)
  closeout = Closeout.new(day, day, target, Plan { needs: till.needs() })
  follow_order(order_lines(closeout), closeout.split.kept, till.needs())

  (slip, without_plan) = (text(closeout, "today"), text(Closeout.new(day, day, target), "today"))
  (parts, parts_without_plan) =
    (slip.split_text("\n\n").list(), without_plan.split_text("\n\n").list())
  expect parts[..2] == parts_without_plan[..2]
  expect parts[if till.needs().is_empty() { 3 } else { 4 }..] == parts_without_plan[3..]
  _ = follow_deposit(
    parts[1..3].flat_map(part => part.lines().map(line => Text(line))),
    day.counted,
    target,
  )
}
