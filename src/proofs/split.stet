// Terms and lemmas that carry the proof about picking over to a drawer with rolls in it.
part of split

import arrays

spec fn is_within(part: Tally, whole: Tally) -> Bool {
  every piece: Piece { part.get(piece) <= whole.get(piece) }
}

proof fn worth_is_cents_in(picks: [Int], tally: Tally, stacks: [Stack]) {
  require picks.size == piece_count and stacks.size == piece_count
  require every at in 0..piece_count {
    picks[at] == tally.counts[at] and stacks[at].cents == Piece.all[at].value.units
  }

  claim picking.worth(picks, stacks, 0) == cents_in(tally)
}

// Whether `opened` is `counted` with one roll opened of every coin that has any.
spec fn has_one_of_each_open(opened: Tally, counted: Tally) -> Bool {
  is_opened_from(opened, counted)
    and every coin: Coin { opened.get(coin.roll) == max(counted.get(coin.roll) - 1, 0) }
}

// The same coins as `part` has, with as many of them in rolls as `drawer` can supply.
spec fn rolled_count(part: Tally, drawer: Tally, piece: Piece) -> Int {
  coin = Coin.all.first_where(each => each.loose == piece or each.roll == piece)
    else return part.get(piece)
  rolls = min(coins_in(part, coin) / coin.per_roll, drawer.get(coin.roll))
  if piece == coin.roll { rolls } else { coins_in(part, coin) - rolls * coin.per_roll }
}

proof fn one_open_roll_is_enough(part: Tally, counted: Tally, opened: Tally) {
  require has_one_of_each_open(opened, counted) and can_take(part, counted)
  claim any same: Tally { is_within(same, opened) and cents_in(same) == cents_in(part) }

  same = Tally { counts: arrays.map(Piece.all, piece => rolled_count(part, opened, piece)) }
  prove is_within(same, opened) and cents_in(same) == cents_in(part)
}

proof fn split_keeps_value(split: Split) {
  claim cents_in(split.kept) + cents_in(split.removed) == cents_in(split.counted)
}
