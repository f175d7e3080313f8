// Finds some way to make an exact amount. Unlike picking, it ignores the mix and needs no table, so
// it can be asked thousands of times, however large the amount is.
//
// Taking the largest piece first does work if each value goes evenly into all the larger ones. That
// holds once a few pieces are taken in batches, such as quarters in pairs. So this tries each way
// to begin with less than a batch of those, and takes the rest largest first.
import ./cash { Piece, Tally, cents_in, is_within }

table batch_size(piece: Piece) -> Size {
  :fifty or :five or :quarter or :dime_roll => 2
  :dollar_roll                              => 4
  else                                      => 1
}

fn batch_cents(piece: Piece) -> Int { batch_size(piece) * piece.value.units }

claim every a: Piece {
  every b: Piece {
    batch_cents(a) < batch_cents(b) or batch_cents(a) % batch_cents(b) == 0
  }
}

const batched: List<Piece> = Piece.all.filter(piece => batch_size(piece) > 1)
const by_batch: List<Piece> = Piece.all.sorted_by(piece => -batch_cents(piece))

// Whether `way` makes the amount from the drawer, with at least the pieces in `least`.
pub spec fn is_way(way: Tally, drawer: Tally, least: Tally, cents: Int) -> Bool {
  is_within(least, way) and is_within(way, drawer) and cents_in(way) == cents
}

// Returns none if there's no such way.
pub fn find_way(drawer: Tally, least: Tally, cents: Int) -> Tally? {
  claim if result is some(way) { is_way(way, drawer, least, cents) }

  with_odd_pieces(drawer, least, cents, batched)
}

fn with_odd_pieces(drawer: Tally, least: Tally, cents: Int, pieces: [Piece]) -> Tally? {
  claim if result is some(way) { is_way(way, drawer, least, cents) }

  if not drawer.covers(least) { return none }
  piece = pieces.first() else return largest_first(drawer, least, cents)
  for odd in 0..batch_size(piece) {
    var start = least
    start.add(piece, odd)
    if with_odd_pieces(drawer, start, cents, pieces[1..]) is some(way) { return way }
  }

  none
}

fn largest_first(drawer: Tally, start: Tally, cents: Int) -> Tally? {
  proved require is_within(start, drawer)
  claim if result is some(way) { is_way(way, drawer, start, cents) }

  var way = start, left = cents - start.total().units
  if left < 0 { return none }
  for piece in by_batch {
    invariant left >= 0 and is_way(way, drawer, start, cents - left)

    unused = drawer.get(piece) - way.get(piece)
    count = min(unused / batch_size(piece), left / batch_cents(piece)) * batch_size(piece)
    way.add(piece, count)
    left -= count * piece.value.units
  }

  if left == 0 { way } else { none }
}
