// Helpers that play the cashier: they make up a day with a mistake in it, and read what the program
// says. They do their own arithmetic and have their own names, so they can't share its slips.
import ./cash { Piece, Tally }
import ./day { Day, Payout, Sale, Tender }
import ./money { Amount, Usd }

pub table worth(piece: Piece) -> (Str, Int) {
  :hundred      => ("$100 notes", 10_000)
  :fifty        => ("$50 notes", 5000)
  :twenty       => ("$20 notes", 2000)
  :ten          => ("$10 notes", 1000)
  :five         => ("$5 notes", 500)
  :two          => ("$2 notes", 200)
  :one          => ("$1 notes", 100)
  :dollar       => ("$1 coins", 100)
  :half         => ("halves", 50)
  :quarter      => ("quarters", 25)
  :dime         => ("dimes", 10)
  :nickel       => ("nickels", 5)
  :penny        => ("pennies", 1)
  :dollar_roll  => ("rolls of $1 coins", 2500)
  :half_roll    => ("rolls of halves", 1000)
  :quarter_roll => ("rolls of quarters", 1000)
  :dime_roll    => ("rolls of dimes", 500)
  :nickel_roll  => ("rolls of nickels", 200)
  :penny_roll   => ("rolls of pennies", 50)
}

pub fn cash_sale(amount: Amount) -> Sale { Sale { amount, tender: :cash } }

pub fn card_sale(amount: Amount) -> Sale { Sale { amount, tender: :card } }

pub fn cents_of(piece: Piece) -> Int { worth(piece).1 }

pub fn piece_named(name: Str) -> Piece {
  Piece.all.first_where(piece => worth(piece).0 == name) else panic("no piece is called {name}")
}

pub fn read_number(text: Str) -> Int {
  text.replace(",", "").to_int() else panic("{text} isn't a number")
}

pub fn read_cents(text: Str) -> Int {
  [sign, whole, cents] = blanks("_$_._", text) else panic("{text} isn't an amount")
  expect cents.size == 2
  read_number("{sign}{whole}{cents}")
}

// What the text has in place of each _ in the pattern, if the rest is the same.
pub fn blanks(pattern: Str, text: Str) -> List<Text>? {
  fixed = pattern.split('_').list()
  var rest = try text.strip_prefix(fixed[0]), found = List<Text>()
  for part in fixed[1..fixed.size - 1] {
    (blank, after) = rest.cut_text(part)
    found.push(blank)
    rest = try after
  }

  found.push(try rest.strip_suffix(fixed[fixed.size - 1]))
  found
}

pub fn counted_cents(day: Day) -> Int {
  Piece.all.sum(piece => day.counted.get(piece) * cents_of(piece))
}

pub fn expected_cents(day: Day) -> Int {
  day.opening.units
    + day.sales.filter(sale => sale.tender is :cash).sum(sale => sale.amount.units)
    - day.payouts.sum(payout => payout.amount.units)
}

pub fn excess_cents(day: Day) -> Int { counted_cents(day) - expected_cents(day) }

pub fn card_sale_cents(day: Day) -> Int {
  day.sales.filter(sale => sale.tender is :card).sum(sale => sale.amount.units)
}

// Reads "balanced", "$1.00 short" or "$1.00 over" as cents.
pub fn read_standing(text: Str) -> Int {
  if text == "balanced" { return 0 }
  [amount, side] = text.words().list() else panic("it's unknown: {text}")
  expect read_cents(amount) > 0 and side is "short" | "over"
  if side == "short" { -read_cents(amount) } else { read_cents(amount) }
}

// The blanks of each line that has this pattern.
pub fn lines_like(pattern: Str, text: Str) -> List<Text> {
  text.lines().flat_map(line => blanks(pattern, line.trim()) else [])
}

// Checks what the slip or the result page says of the expected cash and the difference.
pub fn check_outcome(text: Str, day: Day, first_day: Day) {
  for (title, cents) in [
    ("Opening cash", day.opening.units),
    ("Expected cash", expected_cents(day)),
    ("Counted", counted_cents(day)),
  ] {
    expect lines_like("{title}  _", text).map(amount => read_cents(amount.trim())) == [cents]
  }

  expect lines_like("The drawer is _.", text).map(read_standing) == [excess_cents(day)]
  firsts = lines_like("Entries changed after the expected cash was shown. At first: _.", text)
  expect firsts.map(read_standing) == if day == first_day { [] } else { [excess_cents(first_day)] }
}

// Checks that the line about card sales follows the five amounts by itself, and leads to the
// terminal's total. Without a total, there's no such line.
pub fn check_card_line(text: Str, day: Day) {
  found = lines_like("Card sales are _, and the terminal has _.", text)
  total = day.terminal_total else {
    expect found == []
    return
  }

  [sales, comparison] = found else panic("it should have one line about card sales: {text}")
  expect read_cents(sales) == card_sale_cents(day)
  expect read_cents(sales) + read_comparison(comparison) == total.units

  lines = text.lines().map(line => Text(line.trim()))
  at = lines.find_where(line => line.starts_with("Card sales are")) else panic("it was found")
  expect lines[at - 2].starts_with("Counted  ") and lines[at - 1] == "" and lines[at + 1] == ""
}

// Reads "the same", "$1.00 less" or "$1.00 more" as cents.
fn read_comparison(text: Str) -> Int {
  if text == "the same" { return 0 }
  [amount, side] = text.words().list() else panic("it's unknown: {text}")
  expect read_cents(amount) > 0 and side is "less" | "more"
  if side == "less" { -read_cents(amount) } else { read_cents(amount) }
}

// Entries are numbered from 1, as they are on the screen.
pub type Correction =
  | move_to_card(cents: Int)
  | recount(piece: Piece, more: Int)
  | move_one(from: Piece, to: Piece)
  | switch_tender(number: Int)
  | remove_sale(number: Int)
  | retype_sale(number: Int, cents: Int)
  | remove_payout(number: Int)
  | retype_payout(number: Int, cents: Int)

pub fn corrected(day: Day, correction: Correction) -> Day {
  var after = day
  match correction {
    :move_to_card(cents) => {
      after.sales.push(Sale { amount: Usd.units(-cents), tender: :cash })
      after.sales.push(Sale { amount: Usd.units(cents), tender: :card })
    }
    :recount(piece, more) => after.counted.set(piece, day.counted.get(piece) + more)
    :move_one(from, to) => after = corrected(corrected(day, :recount(from, -1)), :recount(to, 1))
    :switch_tender(number) => {
      edit sale = after.sales[number - 1]
      sale.tender = if sale.tender is :card { :cash } else { :card }
    }
    :remove_sale(number) => _ = after.sales.remove(number - 1)
    :retype_sale(number, cents) => after.sales[number - 1].amount = Usd.units(cents)
    :remove_payout(number) => _ = after.payouts.remove(number - 1)
    :retype_payout(number, cents) => after.payouts[number - 1].amount = Usd.units(cents)
  }

  after
}

// What a sentence says to try. `unlisted` is the 2 of "or 2 more".
pub data Advice { corrections: List<Correction>, unlisted: Int = 0 }

// Fails the test if the sentence is unknown, or says something of an entry that isn't so.
pub fn read_advice(sentence: Str, day: Day) -> Advice {
  if blanks("_ sales of _ in all may have been rung up as _.", sentence)
      is some([really, amount, rung_up]) {
    expect read_cents(amount) > 0 and "{really} {rung_up}" is "Card cash" | "Cash card"
    cents = if really == "Card" { read_cents(amount) } else { -read_cents(amount) }
    expect day.terminal_total?.units == card_sale_cents(day) + cents
    return Advice { corrections: [:move_to_card(cents)] }
  }

  if blanks("Recount the _: there may be _, not _.", sentence) is some([name, really, count]) {
    piece = piece_named(name)
    expect read_number(count) == day.counted.get(piece)
    return Advice { corrections: [:recount(piece, read_number(really) - read_number(count))] }
  }

  if blanks("One of the _ may belong with the _.", sentence) is some([from, to]) {
    return Advice { corrections: [:move_one(piece_named(from), piece_named(to))] }
  }

  [statement, list] = blanks("_ (no. _).", sentence) else panic("it has no number: {sentence}")
  var numbers = list.replace(" or ", ", ").split_text(", ").map(word => Text(word)), unlisted = 0
  if numbers[numbers.size - 1].strip_suffix(" more") is some(count) {
    unlisted = read_number(count)
    _ = numbers.pop()
    expect numbers.size == 5
  }

  corrections = numbers.map(number => read_statement(statement, read_number(number), day))
  Advice { corrections, unlisted }
}

fn read_statement(text: Str, number: Int, day: Day) -> Correction {
  if blanks("A payout of _ may _", text) is some([amount, rest]) {
    expect day.payouts[number - 1].amount.units == read_cents(amount)
    if rest == "be listed twice, or never have been paid" { return :remove_payout(number) }
    [really] = blanks("really have been _", rest) else panic("it's unknown: {text}")
    return :retype_payout(number, read_cents(really))
  }

  [what, amount, rest] = blanks("A _ of _ may _", text) else panic("it's unknown: {text}")
  sale = day.sales[number - 1]
  sign = if what.ends_with("refund") { -1 } else { 1 }
  expect read_cents(amount) > 0 and sale.amount.units == sign * read_cents(amount)
  if blanks("have been rung up as _", rest) is some([tender]) {
    expect tender == sale.tender.name
    expect what.starts_with(if tender == "cash" { "card " } else { "cash " })
    return :switch_tender(number)
  }

  if rest == "have been rung up twice" {
    expect sale == day.sales[number - 2]
    return :remove_sale(number)
  }

  [really] = blanks("really have been _", rest) else panic("it's unknown: {text}")
  :retype_sale(number, sign * read_cents(really))
}

// Does what the lines about the deposit say, to a drawer that holds `counted`. That has to use up
// every piece, and come to the amounts that they give. Returns the cents that stay in the drawer.
pub fn follow_deposit(lines: [Text], counted: Tally, target: Usd) -> Int {
  [deposit, change] = blanks("Deposit _, and keep _ as starting change.", lines[0])
    else panic("it begins with {lines[0]}")
  var drawer = Day { counted }, kept = 0, removed = 0, miss = 0
  for line in lines[1..lines.size - 1] {
    if blanks("The drawer can't make _, so that's _ _ the target.", line)
        is some([wanted, by, side]) {
      expect read_cents(wanted) == target.units and read_cents(by) > 0
      miss = if side == "under" { -read_cents(by) } else { read_cents(by) }
    } else if blanks("First open one roll of _. Its _ coins count as loose below.", line)
        is some([name, size]) {
      drawer = corrected(drawer, :recount(piece_named("rolls of {name}"), -1))
      drawer = corrected(drawer, :recount(piece_named(name), read_number(size)))
    } else if cells(line) != ["Count", "Keep", "Remove", "Deposit"] {
      [name, count, keep, remove, value] = cells(line) else panic("it's unknown: {line}")
      piece = piece_named(name)
      expect read_number(count) == drawer.counted.get(piece) and read_number(count) > 0
      expect read_number(keep) + read_number(remove) == read_number(count)
      expect read_cents(value) == read_number(remove) * cents_of(piece)
      kept += read_number(keep) * cents_of(piece)
      removed += read_cents(value)
      drawer.counted.set(piece, 0)
    }
  }

  expect drawer.counted == Tally {} and kept + removed == counted_cents(Day { counted })
  expect read_cents(change) == kept
    and read_cents(deposit) == removed
    and kept == target.units + miss
  totals = cells(lines[lines.size - 1])
  expect totals[0] == "Total"
    and totals[1..].map(cell => read_cents(cell)) == [kept + removed, kept, removed]
  kept
}

// Columns are at least two spaces apart.
pub fn cells(line: Str) -> List<Text> {
  line.split_text("  ").map(cell => Text(cell.trim())).filter(cell => not cell.is_empty())
}

// Drawn drawers

// How many there are of a piece. Two cases are empty, so that a drawer lacks more of its pieces.
pub type Heap = empty | also_empty | one | three | huge

pub fn Heap.count(self, huge: Size) -> Size {
  match self {
    :empty | :also_empty => 0
    :one => 1
    :three => 3
    :huge => huge
  }
}

// Drawn days

type Few = Int where 0 <= it <= 5
type Cents = Int where 1 <= it <= 9_999_999

// The usual prices make entries that are alike, and entries that are worth the same as a piece.
type Price = coffee | ten_dollars | lunch | other(Cents)

data Ticket { price: Price, tender: Tender, is_refund: Bool }
type Tickets = List<Ticket> where 1 <= it.size <= 8
type Prices = List<Price> where 1 <= it.size <= 3

pub type Blunder =
  | miscount
  | mix_up
  | wrong_tender
  | repeated_sale
  | mistyped_sale
  | extra_payout
  | mistyped_payout

// The last three fields choose what a blunder is about.
pub data Sketch {
  counts: [Few; 19],
  sales: Tickets,
  payouts: Prices,
  piece: Piece,
  entry: u8,
  detail: u8,
}

table price_cents(price: Price) -> Int {
  :coffee       => 450
  :ten_dollars  => 1000
  :lunch        => 1254
  :other(cents) => cents
}

// Returns a day that has this one blunder in it, and the correction that balances it. It balances
// already if the blunder did no harm, as when a card sale is mistyped.
pub fn Sketch.with_blunder(self, blunder: Blunder) -> (Day, Correction) {
  var day = Day {
    payouts: @payouts.map(price => Payout { amount: Usd.units(price_cents(price)), reason: "ice" }),
    sales: @sales.map(ticket => Sale {
      amount: Usd.units(price_cents(ticket.price) * if ticket.is_refund { -1 } else { 1 }),
      tender: ticket.tender,
    }),
  }

  for at, piece in Piece.all { day.counted.set(piece, @counts[at]) }
  (sale, payout) = (@entry % day.sales.size, @entry % day.payouts.size)
  correction: Correction = match blunder {
    :miscount => {
      count = day.counted.get(@piece)
      more = [1, -1, 2, -2, 3, -3][@detail % 6]
      :recount(@piece, if count == 0 or count + more < 0 { 1 } else { more })
    }
    :mix_up => {
      others = Piece.all.filter(piece => piece.kind == @piece.kind and piece != @piece)
      other = others[@detail % others.size]
      day.counted.set(@piece, max(day.counted.get(@piece), 1))
      :move_one(@piece, other)
    }
    :wrong_tender => :switch_tender(sale + 1)
    :repeated_sale => {
      day.sales.insert(sale, day.sales[sale])
      :remove_sale(sale + 2)
    }
    :mistyped_sale => :retype_sale(sale + 1, mistyped(day.sales[sale].amount.units, @detail))
    :extra_payout => :remove_payout(payout + 1)
    :mistyped_payout =>
      :retype_payout(payout + 1, mistyped(day.payouts[payout].amount.units, @detail))
  }

  // The opening cash is whatever balances the corrected day. It can't be negative, so a day that
  // sold more than the drawer holds gets more $100 notes.
  lacking = max(-excess_cents(corrected(day, correction)), 0)
  day = corrected(day, :recount(:hundred, lacking.ceil_div(10_000)))
  day.opening = Usd.units(excess_cents(corrected(day, correction)))
  (day, correction)
}

// What was typed may have begun with a zero.
fn mistyped(cents: Int, choice: Int) -> Int {
  var digits = "0{cents.abs().zero_pad(2)}".into_bytes()
  at = choice % (digits.size - 1)
  digits.swap(at, at + 1)
  cents.sign() * (digits.to_int() else panic("those are all digits"))
}
