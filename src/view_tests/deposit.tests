// The Deposit step.
import /src/cash { Piece, Tally }
import /src/cashier { follow_deposit }
import /src/day { Day }
import /src/money { Usd, read_amount }
import /src/slip
import ./register {
  Register, after, back, down, keys_for, plain_words, to_count, to_result, without_bars,
}

test "the last step says what to keep and what to remove, for the target that was chosen" {
  expect after(to_result + "\t").screen.contains("Deposit $20.00, and keep $148.25")
  screen = after(to_result + back.repeat(4) + "\r103\t\t\t\t\t").screen
  expect screen.contains("Deposit $65.25, and keep $103.00 as starting change.")
  expect screen.lines()
    .any(line => line.words().list() == ["$20", "notes", "8", "5", "3", "$60.00"])
}

test "a deposit that doesn't fit on the screen says so, and scrolls" {
  expect not after(to_result + "\t").screen.contains("show the rest")
  var register = after(to_count + "1\r".repeat(19) + "\t\ty\t")
  expect register.screen.contains("show the rest") and not register.screen.contains("Total")
  register.press(down.repeat(5))
  expect register.screen.contains("Total")
}

// What the deposit step shows between the rule and the keys, once it has been scrolled through.
fn Register.deposit_lines(edit self) -> List<Text> {
  var lines = List<Text>()
  for _ in 0..=Piece.all.size {
    for line in without_bars(@screen).lines()[2..22] {
      if not line.is_blank() and not line.contains("show the rest") {
        lines.push_unique(line.trim())
      }
    }

    if @screen.contains("Total") { break }
    @press(down)
  }

  // With the largest amounts, the sentence about a missed target is wrapped.
  if lines[1].starts_with("The drawer can't") and not lines[1].ends_with(".") {
    rest = lines.remove(2)
    lines[1].add(" {rest}")
  }

  lines
}

type Few = Int where 0 <= it <= 2

test "doing what the deposit step says uses up the drawer, and comes to its totals" (
  counts: [Few; 19],
  cents: u16,
) {
  day = Day {
    opening: Usd.units(cents),
    counted: Tally.of(List.filled_by(19, at => (Piece.all[at], Size(counts[at])))),
  }

  var register = after(keys_for(day) + "\ty\t")
  expect follow_deposit(register.deposit_lines(), day.counted, day.opening)
    == register.result().split.kept.total().units
}

test "the whole table can be read with rolls to open, and with the largest counts" {
  set_time_limit(120s)
  day = each(
    Day {
      opening: 13.41,
      counted: Tally { counts: [1, 1, 1, 0, 0, 0, 0, 0, 0, 0, 0, 0, 0, 2, 2, 2, 2, 2, 2] },
    },
    Day { opening: 999_999_999.99, counted: Tally { counts: [999_999; 19] } },
  )
  var register = after(keys_for(day) + "\ty\t")
  expect day.opening > 100 or register.screen.contains("First open one roll")
  _ = follow_deposit(register.deposit_lines(), day.counted, day.opening)
}

test "a target of $2,000 can keep a $100 note while $20 notes are deposited" {
  day = Day { opening: 2000, counted: Tally.of([(:hundred, 40), (:fifty, 20), (:twenty, 200)]) }
  register = after(keys_for(day) + "\ty\t")
  expect register.result().split.kept == Tally.of([(:hundred, 1), (:twenty, 95)])
  expect register.screen.contains("Deposit $7,000.00, and keep $2,000.00")
}

// With a plan

test "the deposit step keeps what the plan asks for" {
  day = Day { opening: 20, counted: Tally.of([(:five, 4), (:one, 20)]) }
  screen = after(keys_for(day) + "\ty\t", "3 $5 notes").screen
  expect screen.lines().map(plain_words).has("$5 notes 4 3 1 $5.00")
}

test "a plan can leave odd pieces in the starting change of a drawer that isn't low" {
  notes: List<(Piece, Size)> = [(:ten, 20), (:five, 40), (:one, 56)]
  coins: List<(Piece, Size)> = [(:quarter, 48), (:dime, 60), (:nickel, 40), (:penny, 200)]
  rolls: List<(Piece, Size)> = [
    (:dollar_roll, 1),
    (:quarter_roll, 2),
    (:dime_roll, 2),
    (:nickel_roll, 2),
    (:penny_roll, 4),
  ]
  day = Day { opening: 200, counted: Tally.of(notes + coins + rolls) }
  register = after(keys_for(day) + "\ty\t", "160 dimes")
  kept = register.result().split.kept
  expect kept.get(:dime) == 60 and kept.get(:dime_roll) == 2 and kept.get(:dollar_roll) == 1
  expect register.screen.contains("Deposit $339.00, and keep $200.00")
  expect register.screen.contains("The starting change meets the plan.")
}

// Only the deposit table's rows end in an amount.
fn is_deposit_row(line: Str) -> Bool {
  without_bars(line).words().list().last() is some(word)
    and read_amount(word) is not none
    and word.starts_with("$")
}

test "a long order can be read to its end, and not under the deposit table's headings" {
  // The $100 notes are spare. They pay for the first five lines, and leave the rest unmet.
  plan = """
    1000 $50 notes
    1 $20 notes
    1 $10 notes
    1 $5 notes
    1 $2 notes
    9999 $1 coins
    9999 halves
    9999 quarters
    9999 dimes
    9999 nickels
    9999 pennies
    9999 $1 notes
    """
  day = each(
    Day { opening: 50_100, counted: Tally.of([(:hundred, 501)]) },
    Day {
      opening: 50_138.41,
      counted: Tally { counts: [501, 0, 0, 0, 0, 0, 0, 0, 0, 0, 0, 0, 0, 2, 2, 2, 2, 2, 2] },
    },
    Day { opening: 0, counted: Tally { counts: [1; 19] } },
  )
  var register = after(keys_for(day) + "\ty\t", plan), seen = Set<Text>()
  closeout = copy register.result()
  expect register.screen.contains("Up and Down show the rest.")
  for _ in 0..40 {
    for line in without_bars(register.screen).lines() { seen.add(line.trim()) }
    expect register.screen.contains("Keep  Remove")
      == register.screen.lines().any(line => is_deposit_row(line))
    register.press(down)
  }

  split = closeout.split
  for line in slip.instructions(split)
      + slip.split_table(split)
      + slip.change_order(closeout.order) {
    expect seen.has(line.trim())
  }
}
