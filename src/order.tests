import ./owner { Till, cents_held, held, plain_order }

fn order(kept: [(Piece, Size)], plan: Str) -> Order { Order.new(Tally.of(kept), Plan.read(plan)) }

test "what's overpaid comes back as $1 notes, and an odd 50 cents as a roll of pennies" {
  swap = order([(:twenty, 7), (:five, 2)], "20 $1 notes\n40 quarters\n2 $5 notes\n10 pennies")
  expect swap.given == Tally.of([(:twenty, 2)]) and swap.unmet() == []
  expect swap.received == Tally.of([(:one, 29), (:quarter_roll, 1), (:penny_roll, 2)])
}

test "it gives the smallest total, and the largest notes on a tie" {
  expect order([(:fifty, 1), (:twenty, 3), (:five, 2)], "60 $1 notes").given
    == Tally.of([(:fifty, 1), (:five, 2)])
  expect order([(:hundred, 1), (:fifty, 1), (:twenty, 3)], "51 $1 notes").given
    == Tally.of([(:twenty, 3)])
}

test "a line that can't be paid for doesn't stop a later one" {
  swap = order([(:five, 1)], "40 quarters\n3 $2 notes\n200 pennies")
  expect swap.received == Tally.of([(:two, 2), (:penny_roll, 2)])
  expect swap.unmet().map(((need, missing)) => (need.piece, missing))
    == [(:quarter, 40), (:two, 1), (:penny, 100)]
}

test "coins are never spare" {
  swap = order([(:dollar, 30), (:dollar_roll, 2), (:quarter_roll, 3)], "5 $1 notes")
  expect swap.given == Tally {} and swap.received == Tally {}
}

test "the largest plan is paid for from the largest counts" {
  swap = order([(:hundred, 999_999), (:fifty, 999_999)], "9999 $20 notes\n9999 pennies")
  expect swap.given == Tally.of([(:hundred, 2001)])
  expect swap.received == Tally.of([(:twenty, 9999), (:one, 20), (:penny_roll, 200)])
}

test "it's the order that the owner would work out by hand" (till: Till) {
  (kept, needs) = (till.drawer(), till.needs())
  swap = Order.new(kept, Plan { needs })
  expect (swap.given, swap.received) == plain_order(kept, needs)
}

test "a swap loses no money, sets no line back, and never gives a piece to get it back" (
  till: Till,
) {
  (kept, needs) = (till.drawer(), till.needs())
  swap = Order.new(kept, Plan { needs })
  after = kept.minus(swap.given).plus(swap.received)
  expect cents_held(after) == cents_held(kept)
  expect needs.all(need => held(after, need.piece) >= min(held(kept, need.piece), need.count))
  expect Piece.all.all(piece => swap.given.get(piece) == 0 or swap.received.get(piece) == 0)
}
