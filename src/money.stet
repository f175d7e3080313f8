// Dollars and cents, as the cashier types and reads them.

pub type Usd = Decimal(2)

// This keeps totals far from overflowing.
pub const largest_amount: Usd = 999_999_999.99

// An amount that's typed in.
pub type Amount = Usd where -largest_amount <= it <= largest_amount

// Reads dollars, with up to two decimal places, and with or without a dollar sign. It refuses 12,50
// and 1.500, which mean different amounts to different people.
pub fn read_amount(text: Str) -> Amount? {
  (_, cents) = text.cut('.')
  if (cents else "").size > 2 or text.bytes.any(byte => byte.is_letter()) { return none }
  digits: Text = if text.strip_prefix("-$") is some(rest) {
    "-{rest}"
  } else {
    text.trim_prefix("$")
  }

  Amount.of(try Usd.read(digits))
}

expect read_amount("12") == 12 and read_amount("12.5") == 12.50 and read_amount("-0.05") == -0.05
expect read_amount(".25") == 0.25 and read_amount("7.") == 7
expect read_amount("$12") == 12 and read_amount("-$0.05") == -0.05

expect ["", ".", "-", "1.500", "12,50", "1.2.3", "1-2", "1e2", "$", "5$", "5 ", "1000000000"].all(
  text => read_amount(text) is none
)

// As in $1,234.50 or -$3.00.
pub fn dollars(amount: Usd) -> Text {
  sign = if amount < 0 { "-" } else { "" }
  "{sign}${amount.abs().text().with_commas()}"
}

expect dollars(1234.5) == "$1,234.50" and dollars(0) == "$0.00" and dollars(-0.03) == "-$0.03"
