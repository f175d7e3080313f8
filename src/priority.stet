// Of the ways to make an amount, finds one that serves a list of needs in their order.
import ./cash { Tally, cents_in, is_within }
import ./exact { find_way, is_way }
import ./mix
import ./plan { Need }

// `needed` is the part of `whole` that gives each need what it gets. Any other way to make the
// amount that includes those pieces is as good.
pub data Way { needed: Tally, whole: Tally }

// Makes the amount of `change` from the pieces that the needs get, and the rest of it by shares.
pub fn best_change(drawer: Tally, change: Tally, needs: [Need]) -> Tally {
  proved require is_within(change, drawer)
  claim is_within(result, drawer) and cents_in(result) == cents_in(change)

  way = best_way(drawer, change, needs)
  unneeded = drawer.minus(way.needed)
  any_rest = way.whole.minus(way.needed)
  rest = mix.by_shares(unneeded, any_rest.total())

  // `any_rest` shows that this amount can be hit.
  prove is_within(any_rest, unneeded)

  // The mix is the nearest to it, and so is exact.
  prove cents_in(rest) == cents_in(any_rest)
  way.needed.plus(rest)
}

// The amount is that of `any_way`. The first need gets as much of its count as any way can give,
// the second as much as it can without taking from the first's, and so on.
pub fn best_way(drawer: Tally, any_way: Tally, needs: [Need]) -> Way {
  proved require is_within(any_way, drawer)
  claim is_way(result.whole, drawer, result.needed, cents_in(any_way))

  cents = any_way.total().units
  var best = Way { needed: Tally {}, whole: any_way }

  // To give the needs so far what they got, a way has to include one of these. They all stay open,
  // since whether a coin comes loose or in a roll can decide what a later need gets.
  var bases: List<Tally> = [Tally {}]
  for need in needs {
    var got = 0, too_many = need.count + 1
    while got + 1 < too_many {
      count = (got + too_many) / 2
      if first_way(drawer, with_need(bases, Need { ..need, count }, drawer), cents) is some(way) {
        (best, got) = (way, count)
      } else {
        too_many = count
      }
    }

    bases = with_need(bases, Need { ..need, count: got }, drawer)
  }

  best
}

fn first_way(drawer: Tally, bases: [Tally], cents: Int) -> Way? {
  claim if result is some(way) { is_way(way.whole, drawer, way.needed, cents) }

  for needed in bases {
    if find_way(drawer, needed, cents) is some(whole) { return Way { needed, whole } }
  }

  none
}

// Each of the six coins can double the bases, so there are never more than 64.
fn with_need(bases: [Tally], need: Need, drawer: Tally) -> List<Tally> {
  choices = least_pieces(need, drawer).filter(pieces => drawer.covers(pieces))
  bases.flat_map(base => choices.map(pieces => base.plus(pieces)))
}

// A roll is worth the same as its coins, so a coin's count may as well use all the rolls that fit
// in it. What's left of the count comes loose, or else in one more roll.
fn least_pieces(need: Need, drawer: Tally) -> List<Tally> {
  coin = need.piece.coin() else return [Tally.of([(need.piece, need.count)])]
  rolls = min(need.count / coin.per_roll, drawer.get(coin.roll))
  [
    Tally.of([(coin.roll, rolls), (coin.loose, need.count - rolls * coin.per_roll)]),
    Tally.of([(coin.roll, rolls + 1)]),
  ]
}
