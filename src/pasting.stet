// Reads a sales list that's pasted in, as from two columns of a spreadsheet.
import ./day { Sale, Tender }
import ./money { read_amount }

pub data BadLine { number: Size }

// Each line is an amount and then "cash" or "card", as in "12.50 card" or "$12.50,Card".
pub fn read_sales(text: Str) -> List<Sale> {
  var sales = List<Sale>()

  // A terminal sends the line breaks of a paste as CR.
  lines = text.replace("\r\n", "\n").replace("\r", "\n")
  for at, line in lines.lines() {
    if line.is_blank() { continue }
    sales.push(read_sale(line) else fail BadLine { number: at + 1 })
  }

  sales
}

fn read_sale(line: Str) -> Sale? {
  // A comma separates the columns, but ",50" may be half a dollar, and mustn't be read as $50.
  if line.trim_start().starts_with(",") { return none }
  plain = line.lower_ascii().replace(",", " ")
  [number, word] = plain.words().list() else return none
  amount = try read_amount(number)
  if amount == 0 { return none }
  Sale { amount, tender: try Tender.from_name(word) }
}

test "a list can use spaces, tabs or commas, and any line ending" {
  expect read_sales(" 4.5 cash\r$20\tCard\r\n\n-$3,CASH\n") == [
    Sale { amount: 4.50, tender: :cash },
    Sale { amount: 20, tender: :card },
    Sale { amount: -3, tender: :cash },
  ]
}

test "a line that's in any doubt is refused by its number" {
  bad = each(
    "5",
    "cash",
    "5 check",
    "0 cash",
    "1,250.00 cash",
    "12,50 card",
    ",50 cash",
    " ,50,card",
    "5 cash 2",
    "-$-5 cash",
  )
  expect read_sales("1 cash\r\n\r\n{bad}") fails BadLine { number: 3 }
}
