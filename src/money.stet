// Dollars and cents, as the cashier reads them.

pub type Usd = Decimal(2)

// An amount that's typed in. The range keeps totals far from overflowing.
pub type Amount = Usd where -999_999_999.99 <= it <= 999_999_999.99

// As in $1,234.50 or -$3.00.
pub fn dollars(amount: Usd) -> Text {
  sign = if amount < 0 { "-" } else { "" }
  "{sign}${amount.abs().text().with_commas()}"
}

expect dollars(1234.5) == "$1,234.50" and dollars(0) == "$0.00" and dollars(-0.03) == "-$0.03"
