// Terms and lemmas for the proof that `pick` gets as near to its target as any pieces can.
part of picking

spec fn leaves_makeable(later: [Bool], cents: Int, amount: Int, count: Int) -> Bool {
  count >= 0 and 0 <= amount - count * cents < later.size and later[amount - count * cents]
}

spec fn can_add(later: [Bool], stack: Stack, amount: Int) -> Bool {
  any count in 0..=stack.count { leaves_makeable(later, stack.cents, amount, count) }
}

spec fn is_fewest(fewest: Int?, later: [Bool], cents: Int, amount: Int) -> Bool {
  (if fewest is some(count) { leaves_makeable(later, cents, amount, count) }) and every other: Int {
    if leaves_makeable(later, cents, amount, other) { fewest is some(count) and count <= other }
  }
}

spec fn adds_stack(row: [Bool], later: [Bool], stack: Stack) -> Bool {
  row.size == later.size
    and every amount in 0..row.size { row[amount] == can_add(later, stack, amount) }
}

// Whether the rows from `from` on are as `makeable_amounts` describes them.
spec fn is_table_of(rows: [List<Bool>], stacks: [Stack], highest: Int, from: Int) -> Bool {
  rows.size == stacks.size + 1
    and (every row in rows { row.size == highest + 1 })
    and (every amount in 0..=highest { rows[stacks.size][amount] == (amount == 0) })
    and every at in max(from, 0)..stacks.size { adds_stack(rows[at], rows[at + 1], stacks[at]) }
}

proof fn worth_of_one_more(picks: [Int], count: Int, stacks: [Stack], from: Int) {
  require 0 <= from <= picks.size < stacks.size
  claim worth(picks + [count], stacks, from)
    == worth(picks, stacks, from) + count * stacks[picks.size].cents

  if from < picks.size { worth_of_one_more(picks, count, stacks, from + 1) }
}

proof fn table_has_every_pick(rows: [List<Bool>], stacks: [Stack], highest: Int) {
  require highest >= 0 and is_table_of(rows, stacks, highest, 0)
  claim rows[0][0]
  claim every picks: [Int] {
    if fits(picks, stacks) { is_listed(rows, stacks, picks, 0) }
  }

  table_has_zero(rows, stacks, highest, 0)
  prove every picks: [Int] {
    if fits(picks, stacks) { is_listed(rows, stacks, picks, 0) }
  } by {
    table_has_pick(rows, stacks, highest, picks, 0)
  }
}

spec fn is_listed(rows: [List<Bool>], stacks: [Stack], picks: [Int], at: Int) -> Bool {
  amount = worth(picks, stacks, at)
  0 <= at < rows.size and amount >= 0 and (amount >= rows[at].size or rows[at][amount])
}

proof fn table_has_zero(rows: [List<Bool>], stacks: [Stack], highest: Int, at: Int) {
  require highest >= 0 and is_table_of(rows, stacks, highest, 0) and 0 <= at <= stacks.size
  claim rows[at][0]

  if at < stacks.size { table_has_zero(rows, stacks, highest, at + 1) }
}

proof fn table_has_pick(rows: [List<Bool>], stacks: [Stack], highest: Int, picks: [Int], at: Int) {
  require is_table_of(rows, stacks, highest, 0) and fits(picks, stacks) and 0 <= at <= stacks.size
  claim is_listed(rows, stacks, picks, at)

  if at < stacks.size {
    table_has_pick(rows, stacks, highest, picks, at + 1)
    if worth(picks, stacks, at) <= highest {
      prove leaves_makeable(rows[at + 1], stacks[at].cents, worth(picks, stacks, at), picks[at])
    }
  }
}

proof fn whole_is_most(stacks: [Stack], whole: [Int]) {
  require whole.size == stacks.size and every at in 0..stacks.size { whole[at] == stacks[at].count }
  claim worth(whole, stacks, 0) == stacks.sum(stack => stack.count * stack.cents)
  claim every other: [Int] {
    if fits(other, stacks) { worth(other, stacks, 0) <= worth(whole, stacks, 0) }
  }

  worth_of_whole(stacks, whole, 0)
  prove every other: [Int] {
    if fits(other, stacks) { worth(other, stacks, 0) <= worth(whole, stacks, 0) }
  } by {
    fewer_are_worth_less(other, whole, stacks, 0)
  }
}

proof fn worth_of_whole(stacks: [Stack], whole: [Int], from: Int) {
  require whole.size == stacks.size and every at in 0..stacks.size { whole[at] == stacks[at].count }
  require 0 <= from <= stacks.size
  claim worth(whole, stacks, from) == stacks[from..].sum(stack => stack.count * stack.cents)

  if from < stacks.size { worth_of_whole(stacks, whole, from + 1) }
}

proof fn fewer_are_worth_less(fewer: [Int], more: [Int], stacks: [Stack], from: Int) {
  require fewer.size == more.size and every at in 0..more.size { fewer[at] <= more[at] }
  claim worth(fewer, stacks, from) <= worth(more, stacks, from)

  if 0 <= from < stacks.size { fewer_are_worth_less(fewer, more, stacks, from + 1) }
}

// Bundles

spec fn per_bundle(stack: Stack) -> Int {
  claim result >= 1 and result * stack.cents == bundle_cents

  bundle_cents / stack.cents
}

spec fn gets_within(stacks: [Stack], target: Int, gap: Int) -> Bool {
  any picks: [Int] { fits(picks, stacks) and miss(picks, stacks, target) <= gap }
}

spec fn has_same_pieces(a: [Stack], b: [Stack]) -> Bool {
  a.size == b.size and every at in 0..a.size { a[at].cents == b[at].cents }
}

// Whether `rest` is what remains of `stacks` once `bundled` is taken out.
spec fn is_split(stacks: [Stack], rest: [Stack], bundled: [Int]) -> Bool {
  has_same_pieces(stacks, rest) and bundled.size == stacks.size and every at in 0..stacks.size {
    bundled[at] >= 0 and rest[at].count + bundled[at] == stacks[at].count
  }
}

// Whether `after` is `before` with a bundle taken from one stack, which still has another.
spec fn gives_bundle(before: [Stack], after: [Stack], at: Int) -> Bool {
  has_same_pieces(before, after)
    and 0 <= at < before.size
    and after[at].count == before[at].count - per_bundle(before[at])
    and after[at].count >= per_bundle(before[at])
    and every other in 0..before.size { other == at or after[other].count == before[other].count }
}

proof fn worth_of_change(picks: [Int], stacks: [Stack], at: Int, count: Int, from: Int) {
  require picks.size == stacks.size and 0 <= at < picks.size and from >= 0
  claim worth(picks.with_item_at(at, count), stacks, from)
    == worth(picks, stacks, from)
      + if from <= at { (count - picks[at]) * stacks[at].cents } else { 0 }

  if from < picks.size { worth_of_change(picks, stacks, at, count, from + 1) }
}

proof fn worth_ignores_counts(picks: [Int], a: [Stack], b: [Stack], from: Int) {
  require has_same_pieces(a, b)
  claim worth(picks, a, from) == worth(picks, b, from)

  if 0 <= from < a.size { worth_ignores_counts(picks, a, b, from + 1) }
}

proof fn worth_without_bundles(picks: [Int], stacks: [Stack], from: Int) {
  require fits(picks, stacks) and 0 <= from <= stacks.size
  require every at in 0..stacks.size { picks[at] < per_bundle(stacks[at]) }
  claim worth(picks, stacks, from) <= (stacks.size - from) * bundle_cents

  if from < stacks.size { worth_without_bundles(picks, stacks, from + 1) }
}

// Picks that hold a bundle can swap it for the one that was taken out. Those that hold none are at
// least a bundle short of the target, so one more bundle brings them nearer.
proof fn picks_survive_bundle(before: [Stack], after: [Stack], at: Int, target: Int, picks: [Int]) {
  require gives_bundle(before, after, at) and target >= (before.size + 1) * bundle_cents
  require fits(picks, before)
  claim gets_within(after, target - bundle_cents, miss(picks, before, target))

  holder = if picks[at] >= per_bundle(before[at]) {
    some(at)
  } else {
    range_list(0, before.size).find_where(other => picks[other] >= per_bundle(before[other]))
  }

  if holder is some(other) {
    swapped = picks.with_item_at(other, picks[other] - per_bundle(before[other]))
    worth_of_change(picks, before, other, picks[other] - per_bundle(before[other]), 0)
    worth_ignores_counts(swapped, before, after, 0)
  } else {
    worth_without_bundles(picks, before, 0)
  }
}

proof fn bundle_loses_nothing(before: [Stack], after: [Stack], at: Int, target: Int) {
  require gives_bundle(before, after, at) and target >= (before.size + 1) * bundle_cents
  claim every gap: Int {
    if gets_within(before, target, gap) { gets_within(after, target - bundle_cents, gap) }
  }

  prove every picks: [Int] {
    if fits(picks, before) {
      gets_within(after, target - bundle_cents, miss(picks, before, target))
    }
  } by {
    picks_survive_bundle(before, after, at, target, picks)
  }
}

proof fn worth_of_joined(a: [Int], b: [Int], joined: [Int], stacks: [Stack], from: Int) {
  require a.size == joined.size and b.size == joined.size
  require every at in 0..joined.size { joined[at] == a[at] + b[at] }
  claim worth(joined, stacks, from) == worth(a, stacks, from) + worth(b, stacks, from)

  if 0 <= from < stacks.size { worth_of_joined(a, b, joined, stacks, from + 1) }
}
