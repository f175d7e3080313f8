test "a drawer is low once it's short of any of the four shares" {
  enough = Tally.of([(:ten, 4), (:five, 14), (:one, 70), (:quarter_roll, 7), (:half, 99)])
  expect not is_low(enough, 250) and is_low(enough, 250.01)
  var short = copy enough
  piece = each(Piece.ten, Piece.five, Piece.one, Piece.quarter_roll)
  short.set(piece, enough.get(piece) - 1)
  expect is_low(short, 250)
}
