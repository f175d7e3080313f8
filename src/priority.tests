import ./cash { Piece }
import ./owner { Till, best_served, cents_held, served }
import ./plan { Plan }

fn check_best(drawer: Tally, any_way: Tally, needs: [Need]) {
  way = best_way(drawer, any_way, needs)
  expect cents_held(way.whole) == cents_held(any_way)
  expect drawer.covers(way.whole) and way.whole.covers(way.needed)
  expect served(way.whole, needs) == best_served(drawer, cents_held(any_way), needs)
  expect served(way.needed, needs) == served(way.whole, needs)
}

test "each need gets as much as it does by trying everything" (till: Till, kept: [u8; 19]) {
  drawer = till.drawer()
  var any_way = Tally {}
  for at, piece in Piece.all { any_way.set(piece, kept[at] % (drawer.get(piece) + 1)) }
  check_best(drawer, any_way, till.needs())
}

test "each need gets the most that it can with about a roll's worth of loose coins" {
  drawer = Tally.of([(:nickel, each(3, 39, 41)), (:nickel_roll, 2), (:one, 3), (:dime, 1)])
  any_way = Tally.of([(:nickel, each(0, 2)), (:nickel_roll, each(1, 2)), (:one, 1)])
  nickels = each(2, 40, 43, 90)
  plan = each("{nickels} nickels\n2 $1 notes\n1 dimes", "1 dimes\n{nickels} nickels\n2 $1 notes")
  check_best(drawer, any_way, Plan.read(plan).needs)
}

test "a coin comes in a roll if loose ones would cost a later need" {
  // The loose quarters can be part of $12, but only with the $10 note, and not with the $2 note.
  drawer = Tally.of([(:ten, 1), (:two, 1), (:one, 1), (:quarter, 4), (:quarter_roll, 1)])
  any_way = Tally.of([(:ten, 1), (:two, 1)])
  expect best_way(drawer, any_way, Plan.read("4 quarters").needs).needed.get(:quarter) == 4
  expect best_way(drawer, any_way, Plan.read("4 quarters\n1 $2 notes").needs).whole
    == Tally.of([(:two, 1), (:quarter_roll, 1)])
}

test "a need that loose coins can meet doesn't hold back a whole roll" {
  drawer = Tally.of([(:dollar, 3), (:dollar_roll, 4), (:one, 100)])
  way = best_way(drawer, Tally.of([(:one, 100)]), Plan.read("2 $1 coins").needs)
  expect way.needed == Tally.of([(:dollar, 2)])
}
