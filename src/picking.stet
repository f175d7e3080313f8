// Picks pieces from stacks so that they add up to a target, or as near to it as any pieces can.
//
// Taking the largest piece first won't do: it misses 30 cents in a quarter and three dimes. So this
// works out every amount that the stacks can make, and then walks back from the best one.
part proofs/picking

// Every piece goes evenly into $100, so each stack can be counted out in bundles of that much.
const bundle_cents = 10_000

pub type PieceCents = Int where 1 <= it <= bundle_cents and bundle_cents % it == 0

// Pieces of one value. `share` is how much of the target should come from them, relative to the
// other stacks' shares. It only chooses among picks that are equally near the target.
pub data Stack { cents: PieceCents, count: Size, share: u8 }

// Whether `picks` has a number for each stack, which that stack can supply.
pub spec fn fits(picks: [Int], stacks: [Stack]) -> Bool {
  picks.size == stacks.size and every at in 0..stacks.size { 0 <= picks[at] <= stacks[at].count }
}

// The cents that are picked from the stack at `from` and those after it.
pub spec fn worth(picks: [Int], stacks: [Stack], from: Int) -> Int {
  if from < 0 or from >= min(picks.size, stacks.size) { return 0 }
  picks[from] * stacks[from].cents + worth(picks, stacks, from + 1)
}

pub spec fn miss(picks: [Int], stacks: [Stack], target: Int) -> Int {
  (worth(picks, stacks, 0) - target).abs()
}

// Returns how many pieces to take from each stack. Of two amounts that are equally near the target,
// it makes the lower.
pub fn pick(stacks: [Stack], target: Size) -> List<Int> {
  claim fits(result, stacks)
  claim every other: [Int] {
    if fits(other, stacks) { miss(result, stacks, target) <= miss(other, stacks, target) }
  }

  // The table grows with the target. But one bundle is as good as another, so most of a large
  // target can be met by bundles first. What's left for the table is then a few thousand dollars at
  // most, in the target or in the stacks.
  var rest = copy stacks, left = target, bundled = List.filled(stacks.size, 0)
  while left >= (stacks.size + 1) * bundle_cents {
    invariant is_split(stacks, rest, bundled) and worth(bundled, stacks, 0) + left == target

    // However near the stacks could get to the target, the rest can get as near to what's left.
    invariant every gap: Int {
      if gets_within(stacks, target, gap) { gets_within(rest, left, gap) }
    }

    at = next_to_bundle(rest, bundled) else break
    spec before = rest
    proof worth_of_change(bundled, stacks, at, bundled[at] + rest[at].bundle_size(), 0)
    bundled[at] += rest[at].bundle_size()
    rest[at].count -= rest[at].bundle_size()
    proof bundle_loses_nothing(before, rest, at, left)
    left -= bundle_cents
  }

  loose = pick_by_table(rest, left)
  picks = List.filled_by(stacks.size, at => bundled[at] + loose[at])
  proof worth_of_joined(bundled, loose, picks, stacks, 0)
  proof worth_ignores_counts(loose, stacks, rest, 0)
  prove every other: [Int] {
    if fits(other, stacks) { gets_within(rest, left, miss(other, stacks, target)) }
  }

  picks
}

fn Stack.bundle_size(self) -> Int { bundle_cents / @cents }

// Of the stacks that would still have a bundle to spare, returns the one that's furthest behind its
// share.
fn next_to_bundle(stacks: [Stack], bundled: [Int]) -> Size? {
  claim if result is some(at) { at < stacks.size and stacks[at].has_two_bundles() }

  at = try List.filled_by(stacks.size, at => at).min_by(at => {
    stack = stacks[at]
    cents_after = bundled[at] * stack.cents + bundle_cents
    (not stack.has_two_bundles(), stack.share == 0, cents_after / max(stack.share, 1))
  })

  if stacks[at].has_two_bundles() { at } else { none }
}

fn Stack.has_two_bundles(self) -> Bool { @count >= 2 * @bundle_size() }

fn pick_by_table(stacks: [Stack], target: Size) -> List<Int> {
  claim fits(result, stacks)
  claim every other: [Int] {
    if fits(other, stacks) { miss(result, stacks, target) <= miss(other, stacks, target) }
  }

  if target >= stacks.sum(stack => stack.count * stack.cents) {
    whole = stacks.map(stack => Int(stack.count))
    proof whole_is_most(stacks, whole)
    return whole
  }

  // Picking nothing misses by the whole target, so no amount above twice that can be the nearest.
  makeable = makeable_amounts(stacks, 2 * target)
  proof table_has_every_pick(makeable, stacks, 2 * target)
  best = nearest(makeable[0], target)
  var left = best, picks = List<Int>()
  for at, stack in stacks {
    invariant fits(picks, stacks[..at]) and worth(picks, stacks, 0) + left == best
    invariant 0 <= left <= 2 * target and makeable[at][left]

    count = nearest_count(stack, makeable[at + 1], left, fair_cents(stacks[at..], left, target))
    proof worth_of_one_more(picks, count, stacks, 0)
    picks.push(count)
    left -= count * stack.cents
  }

  picks
}

// In the result, `[at][amount]` says whether `stacks[at..]` can make that amount exactly.
fn makeable_amounts(stacks: [Stack], highest: Size) -> List<List<Bool>> {
  claim is_table_of(result, stacks, highest, 0)

  var rows = List.filled(stacks.size + 1, List.filled(highest + 1, false))
  rows[stacks.size][0] = true
  for at in reverse 0..stacks.size { rows[at] = with_stack(rows[at + 1], stacks[at]) }

  rows
}

// Given the amounts that can be made without this stack, returns those that can be made with it.
fn with_stack(without: [Bool], stack: Stack) -> List<Bool> {
  claim adds_stack(result, without, stack)

  // This is the fewest pieces that each amount needs from the stack, if it had no end.
  var fewest = List<Int?>()
  for amount, needs_none in without {
    invariant fewest.size == amount
    invariant every done in 0..amount { is_fewest(fewest[done], without, stack.cents, done) }

    fewest.push(
      if needs_none {
        0
      } else if amount >= stack.cents and fewest[amount - stack.cents] is some(count) {
        count + 1
      } else {
        none
      }
    )
  }

  fewest.map(needed => needed is some(count) and count <= stack.count)
}

fn nearest(makeable: [Bool], target: Size) -> Int {
  proved require makeable.size > 0 and makeable[0]
  claim 0 <= result < makeable.size and makeable[result]
  claim every amount in 0..makeable.size {
    if makeable[amount] { (result - target).abs() <= (amount - target).abs() }
  }

  var best = 0
  for amount, can_make in makeable {
    if can_make and (amount - target).abs() < (best - target).abs() { best = amount }
  }

  best
}

// Of the counts that leave an amount that the later stacks can make, returns the one whose worth is
// nearest to `wanted_cents`.
fn nearest_count(stack: Stack, later: [Bool], left: Int, wanted_cents: Int) -> Int {
  proved require 0 <= left < later.size and can_add(later, stack, left)
  claim 0 <= result <= stack.count and leaves_makeable(later, stack.cents, left, result)

  var best: Int? = none
  for count in 0..min(stack.count, left / stack.cents) + 1 {
    invariant if best is some(found) {
      found <= stack.count and leaves_makeable(later, stack.cents, left, found)
    } else {
      every tried in 0..count { not leaves_makeable(later, stack.cents, left, tried) }
    }

    if not later[left - count * stack.cents] { continue }
    is_nearer = best is not some(so_far)
      or (count * stack.cents - wanted_cents).abs() < (so_far * stack.cents - wanted_cents).abs()
    if is_nearer { best = count }
  }

  // So the search can't meet its claims by giving up.
  prove best is not none
  best else panic("the table says that some count works")
}

// How much of `left` the first of these stacks should supply. A stack that's too small for its
// share of the target counts for only what it holds.
fn fair_cents(stacks: [Stack], left: Int, target: Size) -> Int {
  weights = stacks.map(stack => min(stack.share * target, stack.count * stack.cents * 100))
  total = weights.sum()
  if total == 0 { 0 } else { left * weights[0] / total }
}
