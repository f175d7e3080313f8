// Picks pieces from stacks so that they add up to a target, or as near to it as any pieces can.
//
// Taking the largest piece first won't do: it misses 30 cents in a quarter and three dimes. So this
// works out every amount that the stacks can make, and then walks back from the best one.
part proofs/picking

pub type PieceCents = Int where 1 <= it <= 10_000

// Pieces of one value. `share` is how much of the target should come from them, relative to the
// other stacks' shares. It only chooses among picks that are equally near the target.
pub data Stack { cents: PieceCents, count: Size, share: u8 }

// Whether `picks` has a number for each stack, which that stack can supply.
pub spec fn fits(picks: [Int], stacks: [Stack]) -> Bool {
  picks.size == stacks.size and every at in 0..stacks.size { 0 <= picks[at] <= stacks[at].count }
}

// The cents that are picked from the stack at `from` and those after it.
pub spec fn worth(picks: [Int], stacks: [Stack], from: Int) -> Int {
  if from < 0 or from >= min(picks.size, stacks.size) { return 0 }
  picks[from] * stacks[from].cents + worth(picks, stacks, from + 1)
}

pub spec fn miss(picks: [Int], stacks: [Stack], target: Int) -> Int {
  (worth(picks, stacks, 0) - target).abs()
}

// Returns how many pieces to take from each stack. Of two amounts that are equally near the target,
// it makes the lower.
pub fn pick(stacks: [Stack], target: Size) -> List<Int> {
  claim fits(result, stacks)
  claim every other: [Int] {
    if fits(other, stacks) { miss(result, stacks, target) <= miss(other, stacks, target) }
  }

  // Picking nothing misses by the whole target, so no amount above twice that can be the nearest.
  makeable = makeable_amounts(stacks, 2 * target)
  proof table_has_every_pick(makeable, stacks, 2 * target)
  best = nearest(makeable[0], target)
  var left = best, picks = List<Int>()
  for at, stack in stacks {
    invariant fits(picks, stacks[..at]) and worth(picks, stacks, 0) + left == best
    invariant 0 <= left <= 2 * target and makeable[at][left]

    count = nearest_count(stack, makeable[at + 1], left, fair_cents(stacks[at..], left, target))
    proof worth_of_one_more(picks, count, stacks, 0)
    picks.push(count)
    left -= count * stack.cents
  }

  picks
}

// In the result, `[at][amount]` says whether `stacks[at..]` can make that amount exactly.
fn makeable_amounts(stacks: [Stack], highest: Size) -> List<List<Bool>> {
  claim is_table_of(result, stacks, highest, 0)

  var rows = List.filled(stacks.size + 1, List.filled(highest + 1, false))
  rows[stacks.size][0] = true
  for at in reverse 0..stacks.size {
    invariant is_table_of(rows, stacks, highest, at)

    rows[at] = with_stack(rows[at + 1], stacks[at])
  }

  rows
}

// Given the amounts that can be made without this stack, returns those that can be made with it.
fn with_stack(without: [Bool], stack: Stack) -> List<Bool> {
  claim adds_stack(result, without, stack)

  // This is the fewest pieces that each amount needs from the stack, if it had no end.
  var fewest = List<Int?>()
  for amount, needs_none in without {
    invariant fewest.size == amount
    invariant every done in 0..amount { is_fewest(fewest[done], without, stack.cents, done) }

    fewest.push(
      if needs_none {
        0
      } else if amount >= stack.cents and fewest[amount - stack.cents] is some(count) {
        count + 1
      } else {
        none
      }
    )
  }

  fewest.map(needed => needed is some(count) and count <= stack.count)
}

fn nearest(makeable: [Bool], target: Size) -> Int {
  proved require makeable.size > 0 and makeable[0]
  claim 0 <= result < makeable.size and makeable[result]
  claim every amount in 0..makeable.size {
    if makeable[amount] { (result - target).abs() <= (amount - target).abs() }
  }

  var best = 0
  for amount, can_make in makeable {
    if can_make and (amount - target).abs() < (best - target).abs() { best = amount }
  }

  best
}

// Of the counts that leave an amount that the later stacks can make, returns the one whose worth is
// nearest to `wanted_cents`.
fn nearest_count(stack: Stack, later: [Bool], left: Int, wanted_cents: Int) -> Int {
  proved require 0 <= left < later.size and can_add(later, stack, left)
  claim 0 <= result <= stack.count and leaves_makeable(later, stack.cents, left, result)

  var best: Int? = none
  for count in 0..min(stack.count, left / stack.cents) + 1 {
    if not later[left - count * stack.cents] { continue }
    is_nearer = best is not some(so_far)
      or (count * stack.cents - wanted_cents).abs() < (so_far * stack.cents - wanted_cents).abs()
    if is_nearer { best = count }
  }

  best else panic("the table says that some count works")
}

// How much of `left` the first of these stacks should supply. A stack that's too small for its
// share of the target counts for only what it holds.
fn fair_cents(stacks: [Stack], left: Int, target: Size) -> Int {
  weights = stacks.map(stack => min(stack.share * target, stack.count * stack.cents * 100))
  total = weights.sum()
  if total == 0 { 0 } else { left * weights[0] / total }
}
