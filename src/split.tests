test "an ordinary drawer keeps a useful mix" {
  counted = Tally { counts: [2, 1, 18, 9, 14, 1, 63, 2, 0, 47, 38, 22, 61, 0, 0, 3, 2, 2, 3] }
  split = Split.choose(counted, 150)
  expect split.kept
    == Tally { counts: [0, 0, 0, 2, 9, 0, 44, 0, 0, 37, 38, 22, 35, 0, 0, 2, 1, 0, 3] }
  expect split.excess() == 0
}

test "a large note stays if the target needs it" {
  split = Split.choose(Tally.of([(:hundred, 1), (:fifty, 1), (:twenty, 4)]), 160)
  expect split.kept == Tally.of([(:hundred, 1), (:twenty, 3)])
  expect split.removed == Tally.of([(:fifty, 1), (:twenty, 1)])
}

test "a drawer that holds less than the target keeps everything" {
  counted = Tally.of([(:twenty, 2), (:dime, 3)])
  split = Split.choose(counted, 150)
  expect split.kept == counted and split.removed == Tally {} and split.excess() == -109.70
}

test "a target of nothing empties the drawer" {
  expect Split.choose(Tally.of([(:penny, 3)]), 0).kept == Tally {}
}

type Handful = Int where 0 <= it <= 12

test "the amount of any part of the drawer is hit exactly" (
  part: [Handful; piece_count],
  others: [Handful; piece_count],
) {
  var wanted = Tally {}, counted = Tally {}
  for at, piece in Piece.all {
    wanted.set(piece, part[at])
    counted.set(piece, wanted.get(piece) + others[at])
  }

  expect Split.choose(counted, wanted.total()).excess() == 0
}

fn opened_coins(split: Split) -> List<Coin> { Coin.all.filter(coin => split.opens(coin)) }

test "a roll is opened if the target needs some of its coins" {
  split =
    Split.choose(Tally.of([(:twenty, 8), (:five, 1), (:quarter_roll, 3), (:penny_roll, 1)]), 148)
  expect opened_coins(split) == [:quarter] and split.excess() == 0
  expect split.kept == Tally.of([(:twenty, 6), (:five, 1), (:quarter, 12), (:quarter_roll, 2)])
  expect split.removed == Tally.of([(:twenty, 2), (:quarter, 28), (:penny_roll, 1)])
}

test "no roll is opened if the target can be hit with them sealed" (
  part: [Handful; piece_count],
  rolls: [Handful; 6],
) {
  var wanted = Tally {}
  for at, piece in Piece.all { wanted.set(piece, part[at]) }
  var counted = copy wanted
  for at, coin in Coin.all { counted.set(coin.roll, wanted.get(coin.roll) + rolls[at]) }

  expect opened_coins(Split.choose(counted, wanted.total())) == []
}
