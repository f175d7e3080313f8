// Splits the counted drawer into tomorrow's starting change and the deposit.
import ./cash { Coin, Piece, Tally, cents_in, is_within }
import ./mix { has_plenty, has_usual_way, is_all_usual }
import ./money { Usd }
import ./plan { Plan }
import ./priority
import ./rolls { is_nearest, is_opened_from }

pub type Split {
  pub readonly counted: Tally,
  // The same money, after any rolls that the target needs have been opened.
  pub readonly available: Tally,
  pub readonly target: Usd,
  pub readonly kept: Tally,
  pub readonly removed: Tally,
}
  claim is_opened_from(@available, @counted)
  claim every piece: Piece {
    @kept.get(piece) + @removed.get(piece) == @available.get(piece)
  }

// Whatever isn't kept is removed.
fn Split.keeping(kept: Tally, available: Tally, counted: Tally, target: Usd) -> Split {
  proved require is_opened_from(available, counted) and is_within(kept, available)
  claim result.kept == kept and result.available == available
  claim result.counted == counted and result.target == target

  Split { counted, available, target, kept, removed: available.minus(kept) }
}

// The split when there's no plan.
pub fn Split.choose(counted: Tally, target: Usd) -> Split {
  require target >= 0
  claim result.counted == counted and result.target == target

  // No money appears or goes missing.
  claim cents_in(result.kept) + cents_in(result.removed) == cents_in(counted)

  claim is_nearest(result.kept, counted, target)

  // A drawer that isn't low keeps no odd piece that it could do without.
  claim if has_plenty(counted, target) and has_usual_way(result.available, cents_in(result.kept)) {
    is_all_usual(result.kept)
  }

  // A low drawer keeps the mix that goes by shares, and so does any whose mix has no odd piece.
  spec by_shares = rolls.open_as_needed(counted, target).nearest
  claim if not has_plenty(counted, target) or is_all_usual(by_shares) { result.kept == by_shares }

  // Choosing the rolls settles the amount. Odd pieces may then fill in freely only in a low drawer.
  opened = rolls.open_as_needed(counted, target)
  kept = if mix.is_low(counted, target) {
    opened.nearest
  } else {
    mix.preferring_usual(opened.nearest, opened.available)
  }

  split = Split.keeping(kept, opened.available, counted, target)
  proof split_keeps_value(split)
  split
}

// Keeps the same amount, with the same rolls opened, in the pieces that serve the plan best.
pub fn Split.with_plan(self, plan: Plan) -> Split {
  claim result.counted == @counted and result.available == @available and result.target == @target
  claim cents_in(result.kept) == cents_in(@kept) and cents_in(result.removed) == cents_in(@removed)
  claim if plan.is_empty() { result == self }

  if plan.is_met_by(@kept) { return self }
  Split.keeping(priority.best_change(@available, @kept, plan.needs), @available, @counted, @target)
}

// Whether the cashier has to open a roll of this coin.
pub fn Split.opens(self, coin: Coin) -> Bool { @available.get(coin.roll) < @counted.get(coin.roll) }

// How far the starting change is above its target. It's negative if it's below.
pub fn Split.excess(self) -> Usd { @kept.total() - @target }

proof fn split_keeps_value(split: Split) {
  claim cents_in(split.kept) + cents_in(split.removed) == cents_in(split.counted)
}
