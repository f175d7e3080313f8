import ./cashier { cents_of, worth }

test "a plan keeps its lines in order, and is worth their sum" {
  plan = Plan.read("80 quarters\n40 $1 notes\n")
  expect plan.needs == [Need { piece: :quarter, count: 80 }, Need { piece: :one, count: 40 }]
  expect plan.value() == 60
}

test "each of the slip's names for notes and loose coins is read, and none for rolls" {
  (piece, count) = (each(Piece.all), each(1, 9999))
  line = "{count} {worth(piece).0}"
  if line.contains("rolls") {
    expect Plan.read(line) fails BadLine { number: 1, problem: :not_a_name }
  } else {
    expect Plan.read(line).needs == [Need { piece, count }]
    expect Plan.read(line).value().units == count * cents_of(piece)
  }
}

test "blank lines, white space around a line and a byte-order mark are ignored" {
  text = each(
    "\r\n30 quarters\r\n",
    " \t30 quarters \t\n \n",
    "\u{a0}\n30 quarters\u{a0}",
    "\u{feff}30 quarters",
    "030 quarters",
  )
  expect Plan.read(text).needs == [Need { piece: :quarter, count: 30 }]
  expect Plan.read(each("", "\n \r\n\t", "\u{feff}")).is_empty()
}

test "any other line is refused by its number" {
  (line, problem) = each(
    ("dimes", Problem.not_a_line),
    ("5", Problem.not_a_line),
    ("5\tdimes", Problem.not_a_line),
    ("0 dimes", Problem.not_a_count),
    ("10000 dimes", Problem.not_a_count),
    ("99999999999999999999 dimes", Problem.not_a_count),
    ("1,000 pennies", Problem.not_a_count),
    ("+5 dimes", Problem.not_a_count),
    ("-5 dimes", Problem.not_a_count),
    ("5.0 dimes", Problem.not_a_count),
    ("$5 notes", Problem.not_a_count),
    ("2 rolls of dimes", Problem.not_a_name),
    ("5  dimes", Problem.not_a_name),
    ("5 Dimes", Problem.not_a_name),
    ("1 dime", Problem.not_a_name),
    ("5 dimes; 5 pennies", Problem.not_a_name),
    ("5 $1 notes", Problem.repeated),
  )
  expect Plan.read("40 $1 notes\n\n{line}\nwrong too") fails BadLine { number: 3, problem: found }
    and found == problem
}
