// Carries the proof about picking from stacks over to a tally.
part of mix

proof fn worth_is_cents_in(picks: [Int], tally: Tally, stacks: [Stack]) {
  require picks.size == piece_count and stacks.size == piece_count
  require every at in 0..piece_count {
    picks[at] == tally.counts[at] and stacks[at].cents == Piece.all[at].value.units
  }

  claim picking.worth(picks, stacks, 0) == cents_in(tally)
}
