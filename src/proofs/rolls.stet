// Terms and a lemma for the proof that one open roll of each coin is enough.
part of rolls

// Whether `opened` is `counted` with one roll opened of every coin that has any.
spec fn has_one_of_each_open(opened: Tally, counted: Tally) -> Bool {
  is_opened_from(opened, counted)
    and every coin: Coin { opened.get(coin.roll) == max(counted.get(coin.roll) - 1, 0) }
}

// These two hold the same coins as `part`, with as many of them in rolls as `drawer` can supply.
spec fn in_rolls(part: Tally, drawer: Tally, coin: Coin) -> Int {
  min(coins_in(part, coin) / coin.per_roll, drawer.get(coin.roll))
}

spec fn left_loose(part: Tally, drawer: Tally, coin: Coin) -> Int {
  coins_in(part, coin) - in_rolls(part, drawer, coin) * coin.per_roll
}

proof fn one_open_roll_is_enough(part: Tally, counted: Tally, opened: Tally) {
  require has_one_of_each_open(opened, counted) and can_take(part, counted)
  claim any same: Tally { is_within(same, opened) and cents_in(same) == cents_in(part) }

  same = Tally {
    counts: [
      part.get(:hundred),
      part.get(:fifty),
      part.get(:twenty),
      part.get(:ten),
      part.get(:five),
      part.get(:two),
      part.get(:one),
      left_loose(part, opened, :dollar),
      left_loose(part, opened, :half),
      left_loose(part, opened, :quarter),
      left_loose(part, opened, :dime),
      left_loose(part, opened, :nickel),
      left_loose(part, opened, :penny),
      in_rolls(part, opened, :dollar),
      in_rolls(part, opened, :half),
      in_rolls(part, opened, :quarter),
      in_rolls(part, opened, :dime),
      in_rolls(part, opened, :nickel),
      in_rolls(part, opened, :penny),
    ],
  }

  prove is_within(same, opened) and cents_in(same) == cents_in(part)
}
