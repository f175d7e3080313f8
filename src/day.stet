// One day at a register, and whether its drawer balances.
import ./cash { Tally, cents_in }
import ./money { Amount, Usd }

pub type Tender = cash | card

// A refund is a sale with a negative amount.
pub data Sale { amount: Amount, tender: Tender }

// Cash that left the drawer for something other than a refund.
pub data Payout { amount: Amount, reason: Text }

pub data Day {
  opening: Amount = 0,
  counted: Tally = Tally {},
  payouts: List<Payout> = [],
  sales: List<Sale> = [],
  // The card terminal's batch total, if the cashier gave it.
  terminal_total: Amount? = none,
}

pub fn Sale.paid_by(self, tender: Tender) -> Usd {
  if @tender == tender { @amount } else { 0 }
}

pub fn Sale.with_other_tender(self) -> Sale {
  Sale { ..self, tender: if @tender is :cash { :card } else { :cash } }
}

pub fn Day.sales_by(self, tender: Tender) -> Usd { @sales.sum(sale => sale.paid_by(tender)) }

pub fn Day.paid_out(self) -> Usd { @payouts.sum(payout => payout.amount) }

pub fn Day.expected(self) -> Usd { @opening + @sales_by(:cash) - @paid_out() }

// This is negative if the drawer is short.
pub fn Day.difference(self) -> Usd {
  claim result.units == cents_over(self)

  @counted.total() - @expected()
}

// What the terminal has beyond the card sales, if its total was given. This is negative if it has
// less.
pub fn Day.card_gap(self) -> Usd? {
  claim if @terminal_total is some(total) {
    result is some(gap) and card_cents(self) + gap.units == total.units
  } else {
    result is none
  }

  total = try @terminal_total
  total - @sales_by(:card)
}

// The cash that's accounted for, less the cash that came in.
pub spec fn cents_over(day: Day) -> Int {
  cents_in(day.counted)
    + day.payouts.sum(payout => payout.amount.units)
    - day.opening.units
    - day.sales.sum(sale => if sale.tender is :cash { sale.amount.units } else { 0 })
}

// The card sales, net of card refunds.
pub spec fn card_cents(day: Day) -> Int {
  day.sales.sum(sale => if sale.tender is :card { sale.amount.units } else { 0 })
}

test "cash sales add to the expected cash, payouts and refunds take from it, and cards do neither" {
  day = Day {
    opening: 150,
    counted: Tally.of([(:twenty, 8)]),
    payouts: [Payout { amount: 12, reason: "milk" }],
    sales: [
      Sale { amount: 30.25, tender: :cash },
      Sale { amount: 99, tender: :card },
      Sale { amount: -5, tender: :cash },
    ],
  }

  expect day.expected() == 163.25 and day.difference() == -3.25 and day.sales_by(:card) == 99
}
