// Decides which rolls to open, so that the starting change can be as near to its target as any.
part proofs/rolls

import ./cash { Coin, Piece, Tally, cents_in, coins_in, is_within }
import ./mix { cents_off }
import ./money { Usd }

// Whether `available` is `counted` with at most one roll of each coin opened.
pub spec fn is_opened_from(available: Tally, counted: Tally) -> Bool {
  (every piece: Piece {
    if piece.kind is :note { available.get(piece) == counted.get(piece) }
  })
    and every coin: Coin {
      coins_in(available, coin) == coins_in(counted, coin)
        and 0 <= counted.get(coin.roll) - available.get(coin.roll) <= 1
    }
}

// Whether `part` could be taken from `drawer` by someone who may open any number of rolls.
pub spec fn can_take(part: Tally, drawer: Tally) -> Bool {
  (every piece: Piece {
    if piece.kind is :note { part.get(piece) <= drawer.get(piece) }
  }) and every coin: Coin { coins_in(part, coin) <= coins_in(drawer, coin) }
}

// Nothing that the drawer allows is nearer to the target. So if that can be hit, it is.
pub spec fn is_nearest(kept: Tally, drawer: Tally, target: Usd) -> Bool {
  every other: Tally {
    if can_take(other, drawer) { cents_off(kept, target) <= cents_off(other, target) }
  }
}

// A drawer with some rolls opened, and the change from it that's nearest to the target. That can
// take a second to work out, so it's handed on.
pub type Opened { pub readonly available: Tally, pub readonly nearest: Tally }
  claim is_within(@nearest, @available)

pub fn open_as_needed(counted: Tally, target: Usd) -> Opened {
  require target >= 0
  claim is_opened_from(result.available, counted)
  claim is_nearest(result.nearest, counted, target)

  // One open roll of each coin is as good as all of them open.
  opened = with_one_of_each_open(counted)
  var best = Opened { available: opened, nearest: mix.by_shares(opened, target) }
  spec least_miss = cents_off(best.nearest, target)
  prove every other: Tally {
    if can_take(other, counted) { least_miss <= cents_off(other, target) }
  } by {
    one_open_roll_is_enough(other, counted, opened)
  }

  // Each roll stays sealed if the result is no worse for it.
  for coin in Coin.all {
    invariant cents_off(best.nearest, target) <= least_miss

    if best.available.get(coin.roll) == counted.get(coin.roll) { continue }
    var sealed = copy best.available
    sealed.set(coin.loose, counted.get(coin.loose))
    sealed.set(coin.roll, counted.get(coin.roll))
    nearest = mix.by_shares(sealed, target)
    if miss(nearest, target) <= miss(best.nearest, target) {
      best = Opened { available: sealed, nearest }
    }
  }

  best
}

fn miss(change: Tally, target: Usd) -> Usd { (change.total() - target).abs() }

fn with_one_of_each_open(counted: Tally) -> Tally {
  claim has_one_of_each_open(result, counted)

  var opened = counted
  for coin in Coin.all { open_one_roll(edit opened, coin) }
  opened
}

fn open_one_roll(edit tally: Tally, coin: Coin) {
  if tally.get(coin.roll) == 0 { return }
  tally.set(coin.roll, tally.get(coin.roll) - 1)
  tally.set(coin.loose, tally.get(coin.loose) + coin.per_roll)
}
