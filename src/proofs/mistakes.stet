// Lemmas for the proof that every swap of two neighboring digits is tried.
part of mistakes

proof fn is_its_digits(number: Int, place: Int) {
  require number >= 0 and place > 0
  claim number
    == number / (100 * place) * (100 * place)
      + number / (10 * place) % 10 * (10 * place)
      + number / place % 10 * place
      + number % place
}

proof fn swap_moves_by_nines(really: Amount, typed: Amount, place: Int) {
  require is_swap_at(really, typed, place)
  claim really.units.abs()
    == typed.units.abs()
      + 9 * place * (typed.units.abs() / place % 10 - typed.units.abs() / (10 * place) % 10)

  is_its_digits(really.units.abs(), place)
  is_its_digits(typed.units.abs(), place)
}
