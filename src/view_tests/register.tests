// Helpers for this folder's tests, which type into the view as a Session runs it with no terminal.
import extra/term_ui as ui
import extra/tui
import /src/cash { Piece }
import /src/cashier { Correction, lines_like }
import /src/closeout { Closeout }
import /src/day { Day }
import /src/form { Form }
import /src/money { Usd }
import /src/plan { Plan }
import /src/view

pub const up = "\x1b[A"
pub const down = "\x1b[B"
pub const back = "\x1b[Z"
pub const escape = "\x1b"
pub const backspace = "\x7f"
pub const delete = "\x1b[3~"

pub data Register {
  form: Form,
  session: ui.Session,
  screen: Text = "",
  styled: List<List<tui.Run>> = [],
  highlighted: Text = "",
}

pub fn Register.new(plan: Str) -> Register {
  Register { form: Form.new(Plan.read(plan)), session: ui.Session.new((80, 24)) }
}

pub fn Register.press(edit self, keys: Str) {
  @session.send_keys(keys, uses_alt: false)
  frame = @session.render((edit provider) => with ui.View = edit provider { view.show(edit @form) })
  @screen = frame.text()
  @styled = frame.runs()
  @highlighted = ui.highlighted_text(frame)
}

pub fn after(keys: Str, plan: Str = "") -> Register {
  var register = Register.new(plan)
  register.press(keys)
  register
}

// Keys to press

// These keys open with $150, and reach each step.
pub const to_terminal = "150\r\r"
pub const to_count = "150\t"
pub const to_payouts = "150\t\t"
pub const to_sales = "150\t\t\t"

// These open with $150, count the short day's seven $20 and three $5 notes, and reach the payouts.
pub const usual_drawer = to_count + "\r\r7\r\r3\t"

// Cash sales of 5, 6 and 7, with the first selected.
pub const on_first_sale = to_sales + "5\r6\r7\r" + up.repeat(3)

// This day has a payout and both tenders. It expects $178.25, and the count finds $168.25.
pub const busy_day = "150\t\r\r8\r\r\r\r8\r\r\r1\t12\rmilk\r\t30.25\r99c10\r"
pub const to_result = busy_day + "\ty"

pub fn pasted(text: Str) -> Text { "\x1b[200~{text}\x1b[201~" }

// Enters the whole day, and stops on the sales step.
pub fn keys_for(day: Day) -> Text {
  var keys = "{day.opening}"
  if day.terminal_total is some(total) { keys.add("\r\r{total}") }
  keys.add("\t")
  for piece in Piece.all { keys.add("{day.counted.get(piece)}\r") }
  for payout in day.payouts { keys.add("{payout.amount}\r{payout.reason}\r") }
  keys.add("\t")
  for sale in day.sales {
    keys.add("{sale.amount}{if sale.tender is :cash { "\r" } else { "c" }}")
  }

  keys
}

// Each sort of place where a number is typed, the keys that reach it, and the characters that are
// still keys there once something has been typed.
pub table Field | keys: Str            | shortcuts: Str {
  opening       | "150\r\x1b[A"        | ""
  target        | "150\r"              | ""
  terminal      | to_terminal          | ""
  count         | to_count             | ""
  new_payout    | to_payouts           | ""
  old_payout    | "150\t\t5\r\r\x1b[A" | ""
  new_sale      | to_sales             | "c"
  old_sale      | "150\t\t\t5\r\x1b[A" | ""
}

// The keys that tests draw runs from. Tab is listed twice, so that it's drawn twice as often as
// Shift-Tab and a run tends to reach the later steps.
pub table Key | sends: Str {
  digit       | "7"
  point       | "."
  minus       | "-"
  enter       | "\r"
  next        | "\t"
  next_again  | "\t"
  previous    | back
  row_up      | up
  row_down    | down
  cancel      | escape
  erase       | backspace
  space       | " "
  card        | "c"
  remove      | "x"
  yes         | "y"
  no          | "n"
}

pub const keyboard: List<Char> = List.filled_by(95, at => Char(u8(32 + at)))

// Reading the screen

// Takes out the sides of panels, and scroll bars.
pub fn without_bars(text: Str) -> Text { text.replace("│", " ").replace("┃", " ") }

pub fn plain_words(text: Str) -> Text { without_bars(text).words().list().join(" ") }

pub fn Register.is_asked_to_quit(self) -> Bool { @screen.contains("Quit without a slip?") }

pub fn Register.terminal_field(self) -> Text {
  [value] = lines_like("Card terminal's total_optional", @screen) else panic("it isn't shown")
  value.trim()
}

pub fn Register.result(self) -> read Closeout { @form.closeout else panic("it isn't revealed") }

// Correcting entries after the reveal

// Goes back from the result, makes the correction, and returns to the result.
pub fn Register.correct(edit self, correction: Correction) {
  match correction {
    :move_to_card(cents) => @press("{back}{Usd.units(-cents)}\r{Usd.units(cents)}c\t")
    :recount(piece, more) => @recount(piece, more)
    :move_one(from, to) => {
      @recount(from, -1)
      @recount(to, 1)
    }
    :switch_tender(number) => @change_entry(1, number, " ")
    :remove_sale(number) => @change_entry(1, number, "x")
    :retype_sale(number, cents) => @change_entry(1, number, "{Usd.units(cents)}")
    :remove_payout(number) => @change_entry(2, number, "x")
    :retype_payout(number, cents) => @change_entry(2, number, "{Usd.units(cents)}")
  }
}

fn Register.recount(edit self, piece: Piece, more: Int) {
  @press(back.repeat(3) + down.repeat(Int(piece)) + "{@form.day.counted.get(piece) + more}\t\t\t")
}

// Finds the entry by the number that the screen gives it.
fn Register.change_entry(edit self, steps_back: Size, number: Int, keys: Str) {
  @press(back.repeat(steps_back))
  while not @highlighted.lines().any(line => line.words().first() == "{number}") {
    expect @form.row > 0
    @press(up)
  }

  @press(keys + "\t".repeat(steps_back))
}
