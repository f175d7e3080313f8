// The deposit slip. The screen shows its part about the starting change in the same words, and a
// record has its part about the balance.
import printf
import unicode
import ./balance { Balance }
import ./cash { Coin, Piece, Tally, cents_in }
import ./closeout { Closeout }
import ./money { dollars }
import ./order { Order }
import ./split { Split }

// `record_name` is the day's first record of an unfinished closeout, if there is one.
pub fn text(closeout: Closeout, closed_at: Str, record_name: Text? = none) -> Text {
  page(sections(closeout, closed_at, record_name))
}

// Puts a blank line between the parts that have any lines.
pub fn page(parts: [List<Text>]) -> Text {
  filled = parts.filter(lines => not lines.is_empty())
  filled.map(lines => lines.join("\n")).join("\n\n") + "\n"
}

fn sections(closeout: Closeout, closed_at: Str, record_name: Text?) -> List<List<Text>> {
  claim result.has(instructions(closeout.split)) and result.has(split_table(closeout.split))
  claim result.has(change_order(closeout.order))

  // Whoever checks the slip learns of the difference, and of any change to the entries.
  claim result.any(lines => lines.has(closeout.balance.verdict()))
  claim if closeout.balance.change_warning() is some(warning) {
    result.any(lines => lines.has(warning))
  }

  // The line about card sales comes right after the five amounts.
  claim if closeout.balance.card_line() is some(line) {
    result is [_heading, _instructions, _table, _order, five_amounts, below_amounts, ..]
      and five_amounts == amounts(closeout.balance)
      and below_amounts == [line]
  }

  // They learn of an unfinished closeout too, just above where they sign.
  claim if record_name is some(name) {
    result is [.., above_signatures, _signatures]
      and above_signatures == ["Another closeout was left unfinished today: see {name}."]
  }

  [
    ["CASH DRAWER CLOSEOUT", closed_at],
    instructions(closeout.split),
    split_table(closeout.split),
    change_order(closeout.order),
    amounts(closeout.balance),
    card_sales(closeout.balance),
    outcome(closeout),
    payouts(closeout),
    unfinished(record_name),
    ["Counted by ____________________   Checked by ____________________"],
  ]
}

pub fn instructions(split: Split) -> List<Text> {
  var lines: List<Text> = [
    "Deposit {dollars(split.removed.total())}, and keep {dollars(split.kept.total())} as starting change.",
  ]
  if split.excess() != 0 {
    direction = if split.excess() < 0 { "under" } else { "over" }
    lines.push(
      "The drawer can't make {dollars(split.target)}, so that's {dollars(split.excess().abs())} {direction} the target."
    )
  }

  for coin in Coin.all {
    if not split.opens(coin) { continue }
    lines.push(
      "First open one roll of {coin.loose.plural()}. Its {coin.per_roll} coins count as loose below."
    )
  }

  lines
}

// A line of headings, a line for each piece that the drawer has, and a line of totals.
pub fn split_table(split: Split) -> List<Text> { aligned(split_cells(split)) }

fn split_cells(split: Split) -> List<List<Text>> {
  claim result.size == listed_pieces(split).size + 2
  claim every at, piece in listed_pieces(split) {
    result[at + 1] is [name, count, keep, remove, deposit]
      and name == piece.plural()
      and count == (split.kept.get(piece) + split.removed.get(piece)).with_commas()
      and keep == split.kept.get(piece).with_commas()
      and remove == split.removed.get(piece).with_commas()
      and deposit == dollars(split.removed.value_of(piece))
  }

  claim result[result.size - 1] is [_, count, keep, _, deposit]
    and count == dollars(split.counted.total())
    and keep == dollars(split.kept.total())
    and deposit == dollars(split.removed.total())

  var rows: List<List<Text>> = [["", "Count", "Keep", "Remove", "Deposit"]]
  for piece in listed_pieces(split) {
    rows.push([
      piece.plural(),
      split.available.get(piece).with_commas(),
      split.kept.get(piece).with_commas(),
      split.removed.get(piece).with_commas(),
      dollars(split.removed.value_of(piece)),
    ])
  }

  rows.push([
    "Total",
    dollars(split.counted.total()),
    dollars(split.kept.total()),
    "",
    dollars(split.removed.total()),
  ])
  rows
}

fn listed_pieces(split: Split) -> List<Piece> {
  claim every piece: Piece { result.has(piece) == (split.available.get(piece) > 0) }

  // The rows add up to the totals below them.
  claim cents_listed(result, split.available) == cents_in(split.counted)
  claim cents_listed(result, split.kept) == cents_in(split.kept)
  claim cents_listed(result, split.removed) == cents_in(split.removed)

  prove cents_in(split.available) == cents_in(split.counted)
  Piece.all.filter(piece => split.available.get(piece) > 0)
}

spec fn cents_listed(pieces: [Piece], tally: Tally) -> Int {
  pieces.sum(piece => tally.get(piece) * piece.value.units)
}

// What to swap at the safe, and what the plan lacks after that. It's empty if there's no plan.
pub fn change_order(order: Order) -> List<Text> {
  if order.plan.is_empty() { return [] }
  var lines = List<Text>()
  if order.given.total() > 0 {
    lines.push(
      "Change order: swap {dollars(order.given.total())} of the starting change at the safe."
    )
    lines += aligned(order_cells(order))
  }

  for (need, missing) in order.unmet() {
    lines.push(
      "Still missing {missing.with_commas()} of the plan's {need.count.with_commas()} {need.piece.plural()}."
    )
  }

  if lines.is_empty() { ["The starting change meets the plan."] } else { lines }
}

fn order_cells(order: Order) -> List<List<Text>> {
  claim result.size == moved_pieces(order).size + 1
  claim every at, piece in moved_pieces(order) {
    result[at + 1] is [name, give, get]
      and name == piece.plural()
      and give == order.given.get(piece).with_commas()
      and get == order.received.get(piece).with_commas()
  }

  var rows: List<List<Text>> = [["", "Give", "Get"]]
  for piece in moved_pieces(order) {
    rows.push([
      piece.plural(),
      order.given.get(piece).with_commas(),
      order.received.get(piece).with_commas(),
    ])
  }

  rows
}

fn moved_pieces(order: Order) -> List<Piece> {
  // The rows give the whole amount of the swap, and get all of it back.
  claim cents_listed(result, order.given) == cents_in(order.given)
  claim cents_listed(result, order.received) == cents_in(order.given)

  Piece.all.filter(piece => order.given.get(piece) > 0 or order.received.get(piece) > 0)
}

pub fn amounts(balance: Balance) -> List<Text> {
  aligned(balance.totals().map(((title, amount)) => [title, dollars(amount)]))
}

fn card_sales(balance: Balance) -> List<Text> {
  line = balance.card_line() else return []
  [line]
}

pub fn difference(balance: Balance) -> List<Text> {
  var lines: List<Text> = [balance.verdict()]
  if balance.change_warning() is some(warning) { lines.push(warning) }
  lines
}

fn outcome(closeout: Closeout) -> List<Text> {
  var lines = difference(closeout.balance)
  if closeout.suggestions_heading() is some(heading) { lines.push(heading) }
  lines + closeout.suggestions.map(suggestion => "- {suggestion}")
}

fn payouts(closeout: Closeout) -> List<Text> {
  var lines = List<Text>()
  for at, payout in closeout.balance.day.payouts {
    reason = printf.replace_control_chars(payout.reason)
    lines.push("Payout {at + 1}: {dollars(payout.amount)} {reason}".trim_end())
  }

  lines
}

fn unfinished(record_name: Text?) -> List<Text> {
  name = record_name else return []
  ["Another closeout was left unfinished today: see {name}."]
}

// Lines up a column of titles and the columns of numbers after it.
fn aligned(rows: [List<Text>]) -> List<Text> {
  table_text = unicode.format_table(rows, [:left, :right, :right, :right, :right])
  table_text.lines().map(line => Text(line))
}
