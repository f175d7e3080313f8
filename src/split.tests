import ./cash { piece_count }
import ./owner { Till, best_served, cents_held, held, served }

const ordinary = Tally { counts: [2, 1, 18, 9, 14, 1, 63, 2, 0, 47, 38, 22, 61, 0, 0, 3, 2, 2, 3] }

test "an ordinary drawer keeps a useful mix" {
  split = Split.choose(ordinary, 150)
  expect split.kept
    == Tally { counts: [0, 0, 0, 2, 9, 0, 44, 0, 0, 37, 38, 22, 35, 0, 0, 2, 1, 0, 3] }
  expect split.excess() == 0
}

test "a large note stays if the target needs it" {
  split = Split.choose(Tally.of([(:hundred, 1), (:fifty, 1), (:twenty, 4)]), 160)
  expect split.kept == Tally.of([(:hundred, 1), (:twenty, 3)])
  expect split.removed == Tally.of([(:fifty, 1), (:twenty, 1)])
}

test "in a drawer that's low on small notes, unusual pieces can stay in place of tens" {
  split = Split.choose(Tally.of([(:ten, 15), (:two, 50), (:one, 10)]), 150)
  expect split.kept == Tally.of([(:ten, 11), (:two, 15), (:one, 10)])
}

test "a drawer that holds less than the target keeps everything" {
  counted = Tally.of([(:twenty, 2), (:dime, 3)])
  split = Split.choose(counted, 150)
  expect split.kept == counted and split.removed == Tally {} and split.excess() == -109.70
}

test "a target of nothing empties the drawer" {
  expect Split.choose(Tally.of([(:penny, 3)]), 0).kept == Tally {}
}

type Handful = Int where 0 <= it <= 12

test "the amount of any part of the drawer is hit exactly" (
  part: [Handful; piece_count],
  others: [Handful; piece_count],
) {
  var wanted = Tally {}, counted = Tally {}
  for at, piece in Piece.all {
    wanted.set(piece, part[at])
    counted.set(piece, wanted.get(piece) + others[at])
  }

  expect Split.choose(counted, wanted.total()).excess() == 0
}

fn opened_coins(split: Split) -> List<Coin> { Coin.all.filter(coin => split.opens(coin)) }

test "a roll is opened if the target needs some of its coins" {
  split =
    Split.choose(Tally.of([(:twenty, 8), (:five, 1), (:quarter_roll, 3), (:penny_roll, 1)]), 148)
  expect opened_coins(split) == [:quarter] and split.excess() == 0
  expect split.kept == Tally.of([(:twenty, 6), (:five, 1), (:quarter, 12), (:quarter_roll, 2)])
  expect split.removed == Tally.of([(:twenty, 2), (:quarter, 28), (:penny_roll, 1)])
}

test "no roll is opened if the target can be hit with them sealed" (
  part: [Handful; piece_count],
  rolls: [Handful; 6],
) {
  var wanted = Tally {}
  for at, piece in Piece.all { wanted.set(piece, part[at]) }
  var counted = copy wanted
  for at, coin in Coin.all { counted.set(coin.roll, wanted.get(coin.roll) + rolls[at]) }

  expect opened_coins(Split.choose(counted, wanted.total())) == []
}

// Every amount that can be kept from these pieces as they are, found by trying everything.
fn plain_amounts(tally: Tally) -> Set<Int> {
  var amounts = Set.of([0])
  for piece in Piece.all {
    if tally.get(piece) == 0 { continue }
    for amount in amounts.keys() {
      for count in 1..=tally.get(piece) { amounts.add(amount + count * piece.value.units) }
    }
  }

  amounts
}

// A tie goes to the lower amount.
fn plain_nearest(tally: Tally, cents: Int) -> Int {
  plain_amounts(tally).keys().min_by(amount => ((amount - cents).abs(), amount))
    else panic("0 is always there")
}

type Sparse = List<Piece> where it.size <= 5
type SmallTarget = Int where 0 <= it <= 1500

test "a roll is opened only if sealing it would miss by more, and a tie goes to the lower amount" (
  pieces: Sparse,
  roll: Coin,
  cents: SmallTarget,
) {
  var counted = Tally {}
  for piece in pieces + [roll.roll] { counted.set(piece, counted.get(piece) + 1) }
  split = Split.choose(counted, Usd.units(cents))
  miss = split.excess().units.abs()
  expect split.kept.total().units == plain_nearest(split.available, cents)
  if (plain_nearest(counted, cents) - cents).abs() == miss { expect opened_coins(split) == [] }
  for coin in opened_coins(split) {
    var sealed = copy split.available
    sealed.set(coin.loose, counted.get(coin.loose))
    sealed.set(coin.roll, counted.get(coin.roll))
    expect (plain_nearest(sealed, cents) - cents).abs() > miss
  }
}

test "if either of two rolls would do, the larger coins stay sealed" {
  split = Split.choose(Tally.of([(:dime_roll, 1), (:nickel_roll, 1)]), 0.10)
  expect opened_coins(split) == [:nickel] and split.excess() == 0

  // That can open two rolls, where the quarters alone would have done.
  other = Split.choose(Tally.of([(:quarter_roll, 1), (:dime_roll, 1), (:penny_roll, 1)]), 0.75)
  expect opened_coins(other) == [:dime, :penny] and other.excess() == 0
}

test "a tie goes to the higher amount if that leaves a roll sealed" {
  split = Split.choose(Tally.of([(:half_roll, 1)]), 9.75)
  expect opened_coins(split) == [] and split.excess() == 0.25
}

fn split_with_plan(counted: Tally, target: Usd, plan: Str) -> Split {
  Split.choose(counted, target).with_plan(Plan.read(plan))
}

test "an earlier line of the plan comes before a later one" {
  counted = Tally.of([(:five, 4), (:one, 20)])
  expect split_with_plan(counted, 20, "12 $1 notes\n3 $5 notes").kept
    == Tally.of([(:five, 1), (:one, 15)])
  expect split_with_plan(counted, 20, "3 $5 notes\n12 $1 notes").kept
    == Tally.of([(:five, 3), (:one, 5)])
}

test "the plan gives way to the amount, and opens no roll" {
  expect split_with_plan(Tally.of([(:twenty, 1), (:one, 3)]), 20, "3 $1 notes").kept
    == Tally.of([(:twenty, 1)])
  split = split_with_plan(Tally.of([(:one, 5), (:dime_roll, 1)]), 3, "10 dimes")
  expect split.kept == Tally.of([(:one, 3)]) and opened_coins(split) == []
}

test "what the plan doesn't need is a useful mix" {
  expect split_with_plan(ordinary, 150, "20 $1 notes\n40 dimes") == Split.choose(ordinary, 150)

  kept = split_with_plan(ordinary, 150, "200 pennies\n1 $20 notes").kept
  expect held(kept, :penny) >= 200 and kept.counts[..3] == [0, 0, 1]
  expect kept.get(:ten) >= 1 and kept.get(:five) >= 5 and kept.get(:one) >= 30
  expect held(kept, :quarter) >= 40 and held(kept, :dime) >= 40 and held(kept, :nickel) >= 20
}

test "a plan gets the most that it can from the same amount and the same open rolls" (
  till: Till,
  percent: u8,
) {
  counted = till.drawer()
  target = Usd.units(cents_held(counted) * (percent % 110) / 100 / 5 * 5)
  without_plan = Split.choose(counted, target)
  split = without_plan.with_plan(Plan { needs: till.needs() })
  expect split.available == without_plan.available
    and cents_held(split.kept) == cents_held(without_plan.kept)
  expect served(split.kept, till.needs())
    == best_served(without_plan.available, cents_held(without_plan.kept), till.needs())
}

// Drawers with plenty of the usual pieces

const with_dollar_roll = Tally {
  counts: [0, 0, 0, 20, 40, 0, 56, 0, 0, 48, 60, 40, 200, 1, 0, 2, 2, 2, 4],
}

test "a roll of $1 coins isn't kept in place of the usual coins" {
  split = Split.choose(with_dollar_roll, 200)
  expect split.kept.total() == 200 and split.removed.total() == 339 and opened_coins(split) == []
  expect split.removed.get(:dollar_roll) == 1
}

test "halves aren't kept in place of the usual coins" {
  counted = Tally.of([
    (:ten, 1),
    (:five, 3),
    (:one, 14),
    (:half, 36),
    (:quarter_roll, 1),
    (:nickel_roll, 2),
  ])
  split = Split.choose(counted, 50)
  expect split.kept.total() == 50 and split.removed.total() == 21
  expect split.removed.get(:half) == 36
}

test "a low drawer keeps its $2 notes, though its tens and fives would make the target" {
  split = Split.choose(Tally.of([(:ten, 15), (:five, 15), (:two, 15)]), 150)
  expect split.kept == Tally.of([(:ten, 5), (:five, 14), (:two, 15)])
}

test "a drawer that isn't low keeps an odd piece if the amount needs it, and opens no roll" {
  counted = Tally.of([(:ten, 1), (:five, 3), (:one, 15), (:half, 1), (:quarter_roll, 2)])
  split = Split.choose(counted, 50.50)
  expect split.excess() == 0 and split.kept.get(:half) == 1 and opened_coins(split) == []
}

test "a plan can still ask for odd pieces" {
  expect split_with_plan(with_dollar_roll, 200, "25 $1 coins").kept.get(:dollar_roll) == 1
  expect split_with_plan(with_dollar_roll, 200, "20 $1 notes")
    == Split.choose(with_dollar_roll, 200)
}
