// The notes, coins and rolls that a drawer can hold, and counts of them.
import ./money { Usd }

pub table Kind | title: Str {
  note         | "Notes"
  coin         | "Loose coins"
  roll         | "Coin rolls"
}

// These are in the order in which they're counted.
pub table Piece | kind: Kind | value: Usd | label: Str {
  hundred       | :note      | 100        | "$100"
  fifty         | :note      | 50         | "$50"
  twenty        | :note      | 20         | "$20"
  ten           | :note      | 10         | "$10"
  five          | :note      | 5          | "$5"
  two           | :note      | 2          | "$2"
  one           | :note      | 1          | "$1"
  dollar        | :coin      | 1          | "$1 coins"
  half          | :coin      | 0.50       | "Halves"
  quarter       | :coin      | 0.25       | "Quarters"
  dime          | :coin      | 0.10       | "Dimes"
  nickel        | :coin      | 0.05       | "Nickels"
  penny         | :coin      | 0.01       | "Pennies"
  dollar_roll   | :roll      | 25         | "$1 coins"
  half_roll     | :roll      | 10         | "Halves"
  quarter_roll  | :roll      | 10         | "Quarters"
  dime_roll     | :roll      | 5          | "Dimes"
  nickel_roll   | :roll      | 2          | "Nickels"
  penny_roll    | :roll      | 0.50       | "Pennies"
}

pub const piece_count = Piece.all.size

// As in "$20 notes", "dimes" or "rolls of dimes".
pub fn Piece.plural(self) -> Text {
  match @kind {
    :note => "{@label} notes"
    :coin => @label.lower_ascii()
    :roll => "rolls of {@label.lower_ascii()}"
  }
}

pub table Coin | loose: Piece | roll: Piece   | per_roll: Size {
  dollar       | :dollar      | :dollar_roll  | 25
  half         | :half        | :half_roll    | 20
  quarter      | :quarter     | :quarter_roll | 40
  dime         | :dime        | :dime_roll    | 50
  nickel       | :nickel      | :nickel_roll  | 40
  penny        | :penny       | :penny_roll   | 50
}

claim every coin: Coin { coin.roll.value == coin.loose.value * coin.per_roll }

// The coin that this is a loose one of.
pub fn Piece.coin(self) -> Coin? { Coin.all.first_where(coin => coin.loose == self) }

// How many there are of each piece.
pub data Tally { counts: [Size; piece_count] = [0; piece_count] }

pub fn Tally.of(counts: [(Piece, Size)]) -> Tally {
  var tally = Tally {}
  for (piece, count) in counts { tally.set(piece, count) }
  tally
}

pub fn Tally.get(self, piece: Piece) -> Size { @counts[Int(piece)] }

pub fn Tally.set(edit self, piece: Piece, count: Size) { @counts[Int(piece)] = count }

// Like `get`, but a loose coin's count includes those in rolls.
pub fn Tally.with_rolled(self, piece: Piece) -> Int {
  coin = piece.coin() else return @get(piece)
  @get(piece) + @get(coin.roll) * coin.per_roll
}

pub fn Tally.add(edit self, piece: Piece, count: Size) {
  claim cents_in(self) == cents_in(old self) + count * piece.value.units

  @set(piece, @get(piece) + count)
}

pub fn Tally.plus(self, more: Tally) -> Tally {
  claim every piece: Piece { result.get(piece) == @get(piece) + more.get(piece) }
  claim cents_in(result) == cents_in(self) + cents_in(more)

  var sum = Tally {}
  for at in 0..piece_count { sum.counts[at] = @counts[at] + more.counts[at] }
  sum
}

pub fn Tally.minus(self, part: Tally) -> Tally {
  require @covers(part)
  claim every piece: Piece { result.get(piece) == @get(piece) - part.get(piece) }
  claim cents_in(result) == cents_in(self) - cents_in(part)

  var rest = Tally {}
  for at in 0..piece_count { rest.counts[at] = @counts[at] - part.counts[at] }
  rest
}

pub fn Tally.value_of(self, piece: Piece) -> Usd { piece.value * @get(piece) }

pub fn Tally.total(self) -> Usd {
  claim result.units == cents_in(self)

  Piece.all.sum(piece => @value_of(piece))
}

// Whether this has at least as many of every piece as `part` has.
pub fn Tally.covers(self, part: Tally) -> Bool {
  claim result == is_within(part, self)

  Piece.all.all(piece => part.get(piece) <= @get(piece))
}

pub spec fn is_within(part: Tally, whole: Tally) -> Bool {
  every piece: Piece { part.get(piece) <= whole.get(piece) }
}

pub spec fn cents_in(tally: Tally) -> Int {
  Piece.all.sum(piece => tally.get(piece) * piece.value.units)
}

// The coins of one denomination, whether they're loose or in rolls.
pub spec fn coins_in(tally: Tally, coin: Coin) -> Int {
  tally.get(coin.loose) + tally.get(coin.roll) * coin.per_roll
}

expect Tally.of([(:dime, 4), (:dime_roll, 2)]).with_rolled(:dime) == 104
expect Tally.of([(:one, 4), (:dollar, 1), (:dollar_roll, 2)]).with_rolled(:one) == 4

expect Tally {}.total() == 0
expect Tally.of([(:twenty, 3), (:dime, 4), (:quarter_roll, 2)]).total() == 80.40

// That's $188 in notes, $1.91 in coins and $52.50 in rolls.
expect Tally { counts: [1; piece_count] }.total() == 242.41
