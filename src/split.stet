// Splits the counted drawer into tomorrow's starting change and the deposit.
import ./cash { Piece, Tally, piece_count }
import ./money { Usd }
import ./picking { Stack }

pub type Split {
  pub readonly counted: Tally,
  pub readonly target: Usd,
  pub readonly kept: Tally,
  pub readonly removed: Tally,
}
  claim every piece: Piece {
    @kept.get(piece) + @removed.get(piece) == @counted.get(piece)
  }

// The percentage of the starting change that should be in each piece, if the drawer has enough.
// Large notes and unusual pieces are little use as change, so they stay only when they're needed.
table usual_share(piece: Piece) -> u8 {
  :ten                                  => 16
  :five                                 => 28
  :one                                  => 28
  :quarter                              => 6
  :dime                                 => 3
  :nickel                               => 1
  :penny                                => 1
  :quarter_roll                         => 10
  :dime_roll                            => 4
  :nickel_roll                          => 2
  :penny_roll                           => 1
  :hundred or :fifty or :twenty or :two => 0
  :dollar or :half or :dollar_roll or :half_roll => 0
}

pub spec fn cents_in(tally: Tally) -> Int {
  Piece.all.sum(piece => tally.get(piece) * piece.value.units)
}

pub spec fn is_within(part: Tally, whole: Tally) -> Bool {
  every piece: Piece { part.get(piece) <= whole.get(piece) }
}

pub spec fn cents_off(tally: Tally, target: Usd) -> Int { (cents_in(tally) - target.units).abs() }

pub fn Split.choose(counted: Tally, target: Usd) -> Split {
  require target >= 0
  claim result.counted == counted and result.target == target
  claim result.kept.total() + result.removed.total() == counted.total()
  claim every other: Tally {
    if is_within(other, counted) { cents_off(result.kept, target) <= cents_off(other, target) }
  }

  stacks = Piece.all.map(piece => Stack {
    cents: piece.value.units,
    count: counted.get(piece),
    share: usual_share(piece),
  })

  picks = picking.pick(stacks, target.units)
  var kept = Tally {}, removed = Tally {}
  for at in 0..piece_count {
    invariant every done in 0..at {
      kept.counts[done] == picks[done]
        and removed.counts[done] == counted.counts[done] - picks[done]
    }

    kept.counts[at] = picks[at]
    removed.counts[at] = counted.counts[at] - picks[at]
  }

  proof worth_is_cents_in(picks, kept, stacks)
  prove every other: Tally {
    if is_within(other, counted) { cents_off(kept, target) <= cents_off(other, target) }
  } by {
    other_picks = Piece.all.map(piece => Int(other.get(piece)))
    worth_is_cents_in(other_picks, other, stacks)
    prove picking.fits(other_picks, stacks)
  }

  Split { counted, target, kept, removed }
}

// How far the starting change is above its target. It's negative if it's below.
pub fn Split.excess(self) -> Usd { @kept.total() - @target }

proof fn worth_is_cents_in(picks: [Int], tally: Tally, stacks: [Stack]) {
  require picks.size == piece_count and stacks.size == piece_count
  require every at in 0..piece_count {
    picks[at] == tally.counts[at] and stacks[at].cents == Piece.all[at].value.units
  }

  claim picking.worth(picks, stacks, 0) == cents_in(tally)
  prove picking.worth(picks, stacks, 0) == cents_in(tally) by {
    unfold picking.worth(picks, stacks, 0) 20
  }
}
