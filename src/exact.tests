import ./cashier { Heap, cents_of }

test "it finds what taking the largest piece first would miss" {
  (drawer, cents) = each(
    (Tally.of([(:quarter, 1), (:dime, 3)]), 30),
    (Tally.of([(:five, 1), (:two, 3)]), 600),
    (Tally.of([(:dime_roll, 1), (:nickel_roll, 3)]), 600),
    (Tally.of([(:hundred, 1), (:fifty, 1), (:twenty, 3)]), 11_000),
    (Tally.of([(:dollar_roll, 4), (:twenty, 4)]), 15_500),
  )
  expect find_way(drawer, Tally {}, cents)?.total().units == cents
}

test "it has to keep the least pieces, and can't if the drawer lacks them" {
  drawer = Tally.of([(:quarter, 2), (:dime, 5)])
  expect find_way(drawer, Tally.of([(:dime, 1)]), 50) == Tally.of([(:dime, 5)])
  expect find_way(drawer, Tally.of([(:dime, 1), (:quarter, 1)]), 50) is none
  expect find_way(drawer, Tally.of([(:dime, 1)]), 0) is none
  expect find_way(drawer, Tally.of([(:nickel, 1)]), 5) is none
}

type Few = Int where 0 <= it <= 6
type Stacks = List<(Piece, Few)> where it.size <= 4

test "it finds every amount that the drawer can make, and none beside them" (stacks: Stacks) {
  drawer = Tally.of(stacks.map(((piece, count)) => (piece, Size(count))))
  var amounts = Set.of([0])
  for piece in Piece.all {
    for amount in amounts.keys() {
      for count in 1..=drawer.get(piece) { amounts.add(amount + count * cents_of(piece)) }
    }
  }

  for amount in amounts {
    for cents in [amount, amount + 5, amount + 100] {
      expect find_way(drawer, Tally {}, cents)?.total().units
        == if amounts.has(cents) { cents } else { none }
    }
  }
}

test "it finds the amount of any part of a drawer" (heaps: [[Heap; 3]; 19]) {
  huge = 333_333  // Three of these make the largest count.
  var least = Tally {}, part = Tally {}, drawer = Tally {}
  for at, piece in Piece.all {
    least.set(piece, heaps[at][0].count(huge))
    part.set(piece, least.get(piece) + heaps[at][1].count(huge))
    drawer.set(piece, part.get(piece) + heaps[at][2].count(huge))
  }

  way = find_way(drawer, least, part.total().units) else panic("`part` is one way")
  expect way.total() == part.total() and way.covers(least) and drawer.covers(way)
}
