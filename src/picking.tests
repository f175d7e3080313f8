fn stack(cents: PieceCents, count: Size, share: u8 = 0) -> Stack { Stack { cents, count, share } }

fn cents_in(picks: [Int], stacks: [Stack]) -> Int {
  var cents = 0
  for at, count in picks { cents += count * stacks[at].cents }
  cents
}

test "it finds what taking the largest first would miss" {
  expect pick([stack(25, 1, 100), stack(10, 3)], 30) == [0, 3]
  expect pick([stack(5000, 1, 100), stack(2000, 4)], 6000) == [0, 3]
}

test "it gets as near as it can, and goes under on a tie" {
  expect pick([stack(2000, 9)], 15_000) == [7]
  expect pick([stack(2000, 9)], 15_001) == [8]
  expect pick([stack(2000, 2), stack(1, 3)], 15_000) == [2, 3]
  expect pick([], 100) == [] and pick([stack(5, 5)], 0) == [0]
}

test "the stacks supply their shares" {
  expect pick([stack(2000, 50), stack(500, 50, 60), stack(100, 500, 40)], 10_000) == [0, 12, 40]
}

test "what one stack lacks is spread over the others" {
  expect pick([stack(1000, 50, 25), stack(500, 0, 50), stack(100, 500, 25)], 10_000) == [5, 0, 50]
}

// Tries every way to pick from the stacks.
fn every_amount(stacks: [Stack]) -> Set<Int> {
  var amounts = Set.of([0])
  for each_stack in stacks {
    for amount in amounts.keys() {
      for count in 0..=each_stack.count { amounts.add(amount + count * each_stack.cents) }
    }
  }

  amounts
}

fn plain_nearest(stacks: [Stack], target: Int) -> Int {
  every_amount(stacks).keys().min_by(amount => ((amount - target).abs(), amount))
    else panic("0 is always there")
}

type Few = Int where 0 <= it <= 6

test "it makes the same amount as trying everything" (
  counts: [Few; 5],
  shares: [u8; 5],
  target: u8,
) {
  values: [PieceCents; 5] = [50, 25, 10, 5, 1]
  stacks = List.filled_by(5, at => stack(values[at], counts[at], shares[at]))
  expect cents_in(pick(stacks, target), stacks) == plain_nearest(stacks, target)
}

type Dozens = Int where 0 <= it <= 24

test "bundles don't change the amount" (counts: [Dozens; 3], shares: [u8; 3], tens: u8) {
  values: [PieceCents; 3] = [10_000, 5000, 2000]
  stacks = List.filled_by(3, at => stack(values[at], counts[at], shares[at]))
  target = 1000 * Int(tens)
  expect cents_in(pick(stacks, target), stacks) == plain_nearest(stacks, target)
}

test "a large target is met, and by the shares" {
  stacks = [stack(10_000, 999_999), stack(500, 999_999, 75), stack(100, 999_999, 25), stack(1, 7)]
  expect pick(stacks, 100_000_007) == [0, 150_000, 250_000, 7]
  expect pick(stacks, 1 << 50) == [999_999, 999_999, 999_999, 7]
}
