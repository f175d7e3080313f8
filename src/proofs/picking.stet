// Terms and lemmas for the proof that `pick` gets as near to its target as any pieces can.
part of picking

spec fn leaves_makeable(later: [Bool], cents: Int, amount: Int, count: Int) -> Bool {
  count >= 0 and 0 <= amount - count * cents < later.size and later[amount - count * cents]
}

spec fn can_add(later: [Bool], stack: Stack, amount: Int) -> Bool {
  any count in 0..=stack.count { leaves_makeable(later, stack.cents, amount, count) }
}

spec fn is_fewest(fewest: Int?, later: [Bool], cents: Int, amount: Int) -> Bool {
  (if fewest is some(count) { leaves_makeable(later, cents, amount, count) }) and every other: Int {
    if leaves_makeable(later, cents, amount, other) { fewest is some(count) and count <= other }
  }
}

spec fn adds_stack(row: [Bool], later: [Bool], stack: Stack) -> Bool {
  row.size == later.size
    and every amount in 0..row.size { row[amount] == can_add(later, stack, amount) }
}

// Whether the rows from `from` on are as `makeable_amounts` describes them.
spec fn is_table_of(rows: [List<Bool>], stacks: [Stack], highest: Int, from: Int) -> Bool {
  rows.size == stacks.size + 1
    and (every row in rows { row.size == highest + 1 })
    and (every amount in 0..=highest { rows[stacks.size][amount] == (amount == 0) })
    and every at in max(from, 0)..stacks.size { adds_stack(rows[at], rows[at + 1], stacks[at]) }
}

proof fn worth_of_one_more(picks: [Int], count: Int, stacks: [Stack], from: Int) {
  require 0 <= from <= picks.size < stacks.size
  claim worth(picks + [count], stacks, from)
    == worth(picks, stacks, from) + count * stacks[picks.size].cents

  if from < picks.size { worth_of_one_more(picks, count, stacks, from + 1) }
}

proof fn table_has_every_pick(rows: [List<Bool>], stacks: [Stack], highest: Int) {
  require highest >= 0 and is_table_of(rows, stacks, highest, 0)
  claim rows[0][0]
  claim every picks: [Int] {
    if fits(picks, stacks) { is_listed(rows, stacks, picks, 0) }
  }

  table_has_zero(rows, stacks, highest, 0)
  prove every picks: [Int] {
    if fits(picks, stacks) { is_listed(rows, stacks, picks, 0) }
  } by {
    table_has_pick(rows, stacks, highest, picks, 0)
  }
}

spec fn is_listed(rows: [List<Bool>], stacks: [Stack], picks: [Int], at: Int) -> Bool {
  amount = worth(picks, stacks, at)
  0 <= at < rows.size and amount >= 0 and (amount >= rows[at].size or rows[at][amount])
}

proof fn table_has_zero(rows: [List<Bool>], stacks: [Stack], highest: Int, at: Int) {
  require highest >= 0 and is_table_of(rows, stacks, highest, 0) and 0 <= at <= stacks.size
  claim rows[at][0]

  if at < stacks.size {
    table_has_zero(rows, stacks, highest, at + 1)
    prove leaves_makeable(rows[at + 1], stacks[at].cents, 0, 0)
  }
}

proof fn table_has_pick(rows: [List<Bool>], stacks: [Stack], highest: Int, picks: [Int], at: Int) {
  require is_table_of(rows, stacks, highest, 0) and fits(picks, stacks) and 0 <= at <= stacks.size
  claim is_listed(rows, stacks, picks, at)

  if at < stacks.size {
    table_has_pick(rows, stacks, highest, picks, at + 1)
    if worth(picks, stacks, at) <= highest {
      prove leaves_makeable(rows[at + 1], stacks[at].cents, worth(picks, stacks, at), picks[at])
    }
  }
}
