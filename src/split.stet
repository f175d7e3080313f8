// Splits the counted drawer into tomorrow's starting change and the deposit.
part proofs/split

import ./cash { Coin, Piece, Tally, cents_in, coins_in, is_within, piece_count }
import ./money { Usd }
import ./picking { Stack }
import ./plan { Plan }
import ./priority

pub type Split {
  pub readonly counted: Tally,
  // The same money, after any rolls that the target needs have been opened.
  pub readonly available: Tally,
  pub readonly target: Usd,
  pub readonly kept: Tally,
  pub readonly removed: Tally,
}
  claim is_opened_from(@available, @counted)
  claim every piece: Piece {
    @kept.get(piece) + @removed.get(piece) == @available.get(piece)
  }

// The percentage of the starting change that should be in each piece, if the drawer has enough.
// Large notes and unusual pieces are little use as change, so they only fill in for the others.
table usual_share(piece: Piece) -> u8 {
  :ten                                  => 16
  :five                                 => 28
  :one                                  => 28
  :quarter                              => 6
  :dime                                 => 3
  :nickel                               => 1
  :penny                                => 1
  :quarter_roll                         => 10
  :dime_roll                            => 4
  :nickel_roll                          => 2
  :penny_roll                           => 1
  :hundred or :fifty or :twenty or :two => 0
  :dollar or :half or :dollar_roll or :half_roll => 0
}

// Whether `available` is `counted` with at most one roll of each coin opened.
pub spec fn is_opened_from(available: Tally, counted: Tally) -> Bool {
  (every piece: Piece {
    if piece.kind is :note { available.get(piece) == counted.get(piece) }
  })
    and every coin: Coin {
      coins_in(available, coin) == coins_in(counted, coin)
        and 0 <= counted.get(coin.roll) - available.get(coin.roll) <= 1
    }
}

// Whether `part` could be taken from `drawer` by someone who may open any number of rolls.
pub spec fn can_take(part: Tally, drawer: Tally) -> Bool {
  (every piece: Piece {
    if piece.kind is :note { part.get(piece) <= drawer.get(piece) }
  }) and every coin: Coin { coins_in(part, coin) <= coins_in(drawer, coin) }
}

pub spec fn cents_off(tally: Tally, target: Usd) -> Int { (cents_in(tally) - target.units).abs() }

// Nothing that the drawer allows is nearer to the target. So if that can be hit, it is.
pub spec fn is_nearest(kept: Tally, drawer: Tally, target: Usd) -> Bool {
  every other: Tally {
    if can_take(other, drawer) { cents_off(kept, target) <= cents_off(other, target) }
  }
}

// Whether the drawer isn't low, in the owner's figures. These two stay apart from `usual_share`.
pub spec fn has_plenty(drawer: Tally, target: Usd) -> Bool {
  coin_cents = 25 * coins_in(drawer, :quarter)
    + 10 * coins_in(drawer, :dime)
    + 5 * coins_in(drawer, :nickel)
    + coins_in(drawer, :penny)
  100 * 1000 * drawer.get(:ten) >= 16 * target.units
    and 100 * 500 * drawer.get(:five) >= 28 * target.units
    and 100 * 100 * drawer.get(:one) >= 28 * target.units
    and 100 * coin_cents >= 28 * target.units
}

pub spec fn is_all_usual(tally: Tally) -> Bool {
  every piece: Piece {
    tally.get(piece) == 0
      or piece is :ten | :five | :one | :quarter | :dime | :nickel | :penny
      or piece is :quarter_roll | :dime_roll | :nickel_roll | :penny_roll
  }
}

// Whether usual pieces alone could make what's kept, with no other roll opened.
pub spec fn has_usual_way(split: Split) -> Bool {
  any way: Tally {
    is_all_usual(way) and is_within(way, split.available) and cents_in(way) == cents_in(split.kept)
  }
}

pub fn Split.choose(counted: Tally, target: Usd) -> Split {
  require target >= 0
  claim result.counted == counted and result.target == target

  // No money appears or goes missing.
  claim cents_in(result.kept) + cents_in(result.removed) == cents_in(counted)

  claim is_nearest(result.kept, counted, target)

  // A drawer that isn't low keeps no odd piece that it could do without.
  claim if has_plenty(counted, target) and has_usual_way(result) { is_all_usual(result.kept) }

  // One open roll of each coin is as good as all of them open.
  var opened = counted
  for coin in Coin.all { open_one_roll(edit opened, coin) }
  var best = Split.without_opening_more(counted, opened, target)
  spec nearest = cents_off(best.kept, target)
  prove every other: Tally {
    if can_take(other, counted) { nearest <= cents_off(other, target) }
  } by {
    one_open_roll_is_enough(other, counted, opened)
  }

  // Each roll stays sealed if the result is no worse for it.
  for coin in Coin.all {
    invariant best.counted == counted and best.target == target
    invariant cents_off(best.kept, target) <= nearest

    if not best.opens(coin) { continue }
    var sealed = copy best.available
    sealed.set(coin.loose, counted.get(coin.loose))
    sealed.set(coin.roll, counted.get(coin.roll))
    candidate = Split.without_opening_more(counted, sealed, target)
    if candidate.excess().abs() <= best.excess().abs() { best = candidate }
  }

  split = best.without_odd_pieces()
  proof split_keeps_value(split)
  split
}

// The usual mix goes by shares, so it can leave a remainder that only odd pieces make.
fn Split.without_odd_pieces(self) -> Split {
  claim result.counted == @counted and result.available == @available and result.target == @target
  claim cents_in(result.kept) == cents_in(@kept)
  claim if has_plenty(@counted, @target) and has_usual_way(self) { is_all_usual(result.kept) }
  claim if not has_plenty(@counted, @target) or is_all_usual(@kept) { result == self }

  if usual_part(@kept) == @kept or is_low(@counted, @target) { return self }
  kept = usual_mix(usual_part(@available), @kept.total())
  if kept.total() != @kept.total() { return self }
  Split { ..self, kept, removed: @available.minus(kept) }
}

fn usual_part(tally: Tally) -> Tally {
  claim is_all_usual(result) and is_within(result, tally)
  claim every part: Tally {
    if is_all_usual(part) and is_within(part, tally) { is_within(part, result) }
  }

  var usual = Tally {}
  for at in 0..piece_count {
    if usual_share(Piece.all[at]) > 0 { usual.counts[at] = tally.counts[at] }
  }

  usual
}

// Each of the usual notes needs its own share of the target, and the usual coins need theirs in
// all.
fn is_low(drawer: Tally, target: Usd) -> Bool {
  claim result == not has_plenty(drawer, target)

  lacks_share(drawer, [:ten], target)
    or lacks_share(drawer, [:five], target)
    or lacks_share(drawer, [:one], target)
    or lacks_share(drawer, usual_coins, target)
}

const usual_coins: List<Piece> =
  Piece.all.filter(piece => piece.kind != :note and usual_share(piece) > 0)

fn lacks_share(drawer: Tally, pieces: [Piece], target: Usd) -> Bool {
  pieces.sum(piece => drawer.value_of(piece)) * 100
    < target * pieces.sum(piece => Int(usual_share(piece)))
}

fn open_one_roll(edit tally: Tally, coin: Coin) {
  if tally.get(coin.roll) == 0 { return }
  tally.set(coin.roll, tally.get(coin.roll) - 1)
  tally.set(coin.loose, tally.get(coin.loose) + coin.per_roll)
}

fn Split.without_opening_more(counted: Tally, available: Tally, target: Usd) -> Split {
  require target >= 0
  proved require is_opened_from(available, counted)
  claim result.counted == counted and result.available == available and result.target == target
  claim every other: Tally {
    if is_within(other, available) { cents_off(result.kept, target) <= cents_off(other, target) }
  }

  kept = usual_mix(available, target)
  Split { counted, available, target, kept, removed: available.minus(kept) }
}

fn usual_mix(pieces: Tally, target: Usd) -> Tally {
  require target >= 0
  claim is_within(result, pieces)
  claim every other: Tally {
    if is_within(other, pieces) { cents_off(result, target) <= cents_off(other, target) }
  }

  stacks = Piece.all.map(piece => Stack {
    cents: piece.value.units,
    count: pieces.get(piece),
    share: usual_share(piece),
  })

  picks = picking.pick(stacks, target.units)
  var kept = Tally {}
  for at in 0..piece_count { kept.counts[at] = picks[at] }

  proof worth_is_cents_in(picks, kept, stacks)
  prove every other: Tally {
    if is_within(other, pieces) { cents_off(kept, target) <= cents_off(other, target) }
  } by {
    other_picks = Piece.all.map(piece => Int(other.get(piece)))
    worth_is_cents_in(other_picks, other, stacks)
    prove picking.fits(other_picks, stacks)
  }

  kept
}

// Keeps the pieces that the plan needs first, and makes up the same amount with the usual mix.
pub fn Split.with_plan(self, plan: Plan) -> Split {
  claim result.counted == @counted and result.available == @available and result.target == @target
  claim cents_in(result.kept) == cents_in(@kept) and cents_in(result.removed) == cents_in(@removed)
  claim if plan.is_empty() { result == self }

  if plan.needs.all(need => need.missing_from(@kept) == 0) { return self }
  way = priority.best_way(@available, @kept, plan.needs)
  unneeded = @available.minus(way.needed)
  any_rest = way.whole.minus(way.needed)
  rest = usual_mix(unneeded, any_rest.total())

  // The mix is the nearest to its amount, and `any_rest` shows that this can be hit.
  prove is_within(any_rest, unneeded)
  prove cents_in(rest) == cents_in(any_rest)
  kept = way.needed.plus(rest)
  Split { ..self, kept, removed: @available.minus(kept) }
}

// Whether the cashier has to open a roll of this coin.
pub fn Split.opens(self, coin: Coin) -> Bool { @available.get(coin.roll) < @counted.get(coin.roll) }

// How far the starting change is above its target. It's negative if it's below.
pub fn Split.excess(self) -> Usd { @kept.total() - @target }
