import ./cash { Tally }
import ./day { Payout }

fn sample_day() -> Day {
  Day {
    counted: Tally.of([(:twenty, 4), (:quarter_roll, 2)]),
    payouts: [Payout { amount: 12.54, reason: "milk" }],
    sales: List.filled(7, Sale { amount: 4.50, tender: :cash })
      + [Sale { amount: -8, tender: :card }],
  }
}

test "each kind of mistake says what to check" {
  found: List<Mistake> = [
    :card_gap(18.75),
    :card_gap(-5),
    :miscount(:quarter_roll, 1),
    :miscount(:twenty, -2),
    :mixed_up(:twenty, :ten),
    :wrong_tender(0),
    :wrong_tender(7),
    :repeated_sale(1),
    :mistyped_sale(2, 5.40),
    :unpaid_payout(0),
    :mistyped_payout(0, 12.45),
  ]
  expect describe(found, sample_day()) == [
    "Card sales of $18.75 in all may have been rung up as cash.",
    "Cash sales of $5.00 in all may have been rung up as card.",
    "Recount the rolls of quarters: there may be 3, not 2.",
    "Recount the $20 notes: there may be 2, not 4.",
    "One of the $20 notes may belong with the $10 notes.",
    "A card sale of $4.50 may have been rung up as cash (no. 1).",
    "A cash refund of $8.00 may have been rung up as card (no. 8).",
    "A sale of $4.50 may have been rung up twice (no. 2).",
    "A sale of $4.50 may really have been $5.40 (no. 3).",
    "A payout of $12.54 may be listed twice, or never have been paid (no. 1).",
    "A payout of $12.54 may really have been $12.45 (no. 1).",
  ]
}

test "sales that are alike share a sentence" {
  expect describe([:wrong_tender(2), :wrong_tender(6)], sample_day())
    == ["A card sale of $4.50 may have been rung up as cash (no. 3 or 7)."]
  expect describe(List.filled_by(7, at => Mistake.wrong_tender(at)), sample_day())
    == ["A card sale of $4.50 may have been rung up as cash (no. 1, 2, 3, 4, 5 or 2 more)."]
}
