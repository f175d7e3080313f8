// What the result step, the slip and the record make of the card terminal's total. Each day has a
// target of $150, and counts seven $20 and three $5 notes.
import server/scenarios { HostProcess, read_file }
import /src/cashier { lines_like }
import ./machine {
  Entries, at_closing_time, at_result, back, check_exit, first_record, first_slip, holds, press,
  screen, second_slip, short_day_record, write_slip,
}

const short_day_suggestions: List<Text> = [
  "A card sale of $10.00 may have been rung up as cash (no. 2).",
  "Recount the $5 notes: there may be 5, not 3.",
  "Recount the $10 notes: there may be 1, not 0.",
  "Recount the rolls of halves: there may be 1, not 0.",
  "Recount the rolls of quarters: there may be 1, not 0.",
]

// `total` and `sales` are the keys to press on the terminal's total and on the sales step.
fn with_total(total: Str, sales: Str = Entries {}.sales, opening: Str = "150") -> Entries {
  Entries { start: "{opening}\r150\r{total}", sales }
}

// Writes the slip. It and the result step both have these lines, and just these suggestions.
fn check_result(app: HostProcess, lines: [Str], suggestions: [Text]) {
  shown = screen(app)
  write_slip(app)
  saved = read_file(first_slip) else panic("there's no slip")
  expect saved.contains("Deposit $5.00, and keep $150.00")
  for text in [shown, saved] {
    for line in lines { expect text.lines().any(other => other.trim() == line) }
    expect lines_like("- _", text) == suggestions
  }
}

// The line about card sales

test "card sales are net of card refunds" with scenarios {
  at_closing_time(() => {
    check_result(
      at_result(with_total("-12", "5\r8c-20c")),
      ["Card sales are -$12.00, and the terminal has the same.", "The drawer is balanced."],
      [],
    )
  })
}

test "a terminal's total of zero isn't blank" with scenarios {
  at_closing_time(() => {
    check_result(
      at_result(with_total("0")),
      ["Card sales are $0.00, and the terminal has the same."],
      short_day_suggestions,
    )
  })
}

test "a terminal's total that's blanked again leaves no trace on the slip" with scenarios {
  at_closing_time(() => {
    write_slip(at_result())
    write_slip(at_result(with_total("10\r{back}\r\rx")))
    expect read_file(second_slip) == read_file(first_slip)
  })
}

test "a total that's added after the reveal is a change, and the record has only the warning"
    with scenarios {
  at_closing_time(() => {
    app = at_result()
    press(app, back.repeat(4) + "\r\r10\t\t\t\t", "Card sales are")
    warning = "Entries changed after the expected cash was shown. At first: $10.00 short."
    if each(true, false) {
      first: List<Text> = ["Card sales of $10.00 in all may have been rung up as cash."]
      check_result(
        app,
        ["Card sales are $0.00, and the terminal has $10.00 more.", warning],
        first + short_day_suggestions,
      )
    } else {
      check_exit(app, :quit)
      expect read_file(first_record) == "{short_day_record}{warning}\n"
    }
  })
}

// Suggesting a gap

test "two card sales that were rung up as cash are explained, but only with the terminal's total"
    with scenarios {
  at_closing_time(() => {
    sales = "5\r7.35\r11.40\r8c"
    if each(true, false) {
      check_result(
        at_result(with_total("26.75", sales)),
        ["Card sales are $8.00, and the terminal has $18.75 more.", "The drawer is $18.75 short."],
        ["Card sales of $18.75 in all may have been rung up as cash."],
      )
      expect not holds(first_slip, "No single")
    } else {
      app = at_result(with_total("", sales))
      check_result(app, ["No single simple mistake matches that amount."], [])
      expect not app.terminal_output().contains("Card sales") and not holds(first_slip, "Card")
    }
  })
}

test "cash sales that were rung up as card are suggested, if the terminal has that much less"
    with scenarios {
  at_closing_time(() => {
    check_result(
      at_result(with_total("8", "1.85c3.15c8c")),
      ["Card sales are $13.00, and the terminal has $5.00 less.", "The drawer is $5.00 over."],
      [
        "Cash sales of $5.00 in all may have been rung up as card.",
        "Recount the $5 notes: there may be 2, not 3.",
      ],
    )
  })
}

test "switching the sales that were rung up as cash closes the gap" with scenarios {
  at_closing_time(() => {
    app = at_result(with_total("26.75", "5\r7.35\r11.40\r8c"))
    press(app, "{back}\x1b[A\x1b[A \x1b[A \t", "The drawer is balanced.")
    check_result(
      app,
      [
        "Card sales are $26.75, and the terminal has the same.",
        "The drawer is balanced.",
        "Entries changed after the expected cash was shown. At first: $18.75 short.",
      ],
      [],
    )
  })
}

test "a gap isn't suggested if the list has too little to account for it" with scenarios {
  at_closing_time(() => {
    recounts = short_day_suggestions[1..]
    match each(1..=3) {
      1 => check_result(
        at_result(with_total("18", "8c", opening: "165")),
        ["Card sales are $8.00, and the terminal has $10.00 more.", "The drawer is $10.00 short."],
        recounts,
      )
      2 => check_result(
        at_result(with_total("-5", "")),
        ["The drawer is $5.00 over."],
        ["Recount the $5 notes: there may be 2, not 3."],
      )
      else => check_result(
        at_result(with_total("5", "4.99\r-5c", opening: "160.01")),
        ["The drawer is $10.00 short."],
        recounts,
      )
    }
  })
}

test "refunds help to account for a gap" with scenarios {
  at_closing_time(() => {
    (app, verdict, first) = if each(true, false) {
      (
        at_result(with_total("5", "5\r-5c", opening: "160")),
        "$10.00 short",
        "Card sales of $10.00 in all may have been rung up as cash.",
      )
    } else {
      (
        at_result(with_total("-5", "-5\r", opening: "155")),
        "$5.00 over",
        "Cash sales of $5.00 in all may have been rung up as card.",
      )
    }

    expect screen(app).contains(verdict) and lines_like("- _", screen(app)).first() == first
  })
}
