// Chooses which pieces make up an amount, so that they're of use as change.
//
// The usual pieces are those that have a share of the starting change, and the others are odd.
part proofs/mix

import ./cash { Piece, Tally, cents_in, coins_in, is_within, piece_count }
import ./money { Usd }
import ./picking { Stack }

// The percentage of the starting change that should be in each piece, if the drawer has enough.
// Large notes and unusual pieces are little use as change, so they only fill in for the others.
table usual_share(piece: Piece) -> u8 {
  :ten                                  => 16
  :five                                 => 28
  :one                                  => 28
  :quarter                              => 6
  :dime                                 => 3
  :nickel                               => 1
  :penny                                => 1
  :quarter_roll                         => 10
  :dime_roll                            => 4
  :nickel_roll                          => 2
  :penny_roll                           => 1
  :hundred or :fifty or :twenty or :two => 0
  :dollar or :half or :dollar_roll or :half_roll => 0
}

pub spec fn cents_off(tally: Tally, target: Usd) -> Int { (cents_in(tally) - target.units).abs() }

// The nearest amount to the target that these pieces can make, as near to the shares as it can be.
pub fn by_shares(pieces: Tally, target: Usd) -> Tally {
  require target >= 0
  claim is_within(result, pieces)
  claim every other: Tally {
    if is_within(other, pieces) { cents_off(result, target) <= cents_off(other, target) }
  }

  stacks = Piece.all.map(piece => Stack {
    cents: piece.value.units,
    count: pieces.get(piece),
    share: usual_share(piece),
  })

  picks = picking.pick(stacks, target.units)
  var kept = Tally {}
  for at in 0..piece_count { kept.counts[at] = picks[at] }

  proof worth_is_cents_in(picks, kept, stacks)
  prove every other: Tally {
    if is_within(other, pieces) { cents_off(kept, target) <= cents_off(other, target) }
  } by {
    other_picks = Piece.all.map(piece => Int(other.get(piece)))
    worth_is_cents_in(other_picks, other, stacks)
    prove picking.fits(other_picks, stacks)
  }

  kept
}

// Doing without odd pieces

// This lists the usual pieces itself, and stays apart from `usual_share`.
pub spec fn is_all_usual(tally: Tally) -> Bool {
  every piece: Piece {
    tally.get(piece) == 0
      or piece is :ten | :five | :one | :quarter | :dime | :nickel | :penny
      or piece is :quarter_roll | :dime_roll | :nickel_roll | :penny_roll
  }
}

// Whether usual pieces alone could make the amount.
pub spec fn has_usual_way(pieces: Tally, cents: Int) -> Bool {
  any way: Tally {
    is_all_usual(way) and is_within(way, pieces) and cents_in(way) == cents
  }
}

// Going by shares can leave a remainder that only odd pieces make. This makes the amount of
// `change` from usual pieces alone if it can, and otherwise returns `change`.
pub fn preferring_usual(change: Tally, pieces: Tally) -> Tally {
  proved require is_within(change, pieces)
  claim is_within(result, pieces) and cents_in(result) == cents_in(change)
  claim if has_usual_way(pieces, cents_in(change)) { is_all_usual(result) }
  claim if is_all_usual(change) { result == change }

  if usual_part(change) == change { return change }
  usual = by_shares(usual_part(pieces), change.total())
  if usual.total() == change.total() { usual } else { change }
}

fn usual_part(tally: Tally) -> Tally {
  claim is_all_usual(result) and is_within(result, tally)
  claim every part: Tally {
    if is_all_usual(part) and is_within(part, tally) { is_within(part, result) }
  }

  var usual = Tally {}
  for at in 0..piece_count {
    if usual_share(Piece.all[at]) > 0 { usual.counts[at] = tally.counts[at] }
  }

  usual
}

// Low drawers

// Whether the drawer isn't low, in the owner's figures. It stays apart from `usual_share`.
pub spec fn has_plenty(drawer: Tally, target: Usd) -> Bool {
  coin_cents = 25 * coins_in(drawer, :quarter)
    + 10 * coins_in(drawer, :dime)
    + 5 * coins_in(drawer, :nickel)
    + coins_in(drawer, :penny)
  100 * 1000 * drawer.get(:ten) >= 16 * target.units
    and 100 * 500 * drawer.get(:five) >= 28 * target.units
    and 100 * 100 * drawer.get(:one) >= 28 * target.units
    and 100 * coin_cents >= 28 * target.units
}

// Each usual note has a share to itself, and the usual coins pool theirs.
const share_groups: List<List<Piece>> = [
  [:ten],
  [:five],
  [:one],
  Piece.all.filter(piece => piece.kind != :note and usual_share(piece) > 0),
]

// A drawer is low if any of those groups is worth less than its share of the target.
pub fn is_low(drawer: Tally, target: Usd) -> Bool {
  claim result == not has_plenty(drawer, target)

  share_groups.any(group => {
    percent = group.sum(piece => Int(usual_share(piece)))
    group.sum(piece => drawer.value_of(piece)) * 100 < target * percent
  })
}
