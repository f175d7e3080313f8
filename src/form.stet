// What the cashier has entered, and what each action does to it. Nothing here knows of the screen.
import ./cash { Piece, Tally, piece_count }

// The width of a count's field. It keeps totals far from overflowing.
const max_count_digits = 6

pub type Form {
  pub readonly row: Size = 0,
  // What's been typed on this row and not yet entered.
  pub readonly typed: Text = "",
  pub readonly counted: Tally = Tally {},
}

pub fn Form.new() -> Form { Form {} }

pub fn Form.type_char(edit self, char: Char) {
  if char.is_digit() and @typed.size < max_count_digits { @typed.push_char(char) }
}

pub fn Form.backspace(edit self) { _ = @typed.pop() }

pub fn Form.discard_typed(edit self) { @typed.clear() }

// Moving away enters what was typed. There's no moving past either end.
pub fn Form.select(edit self, row: Int) {
  @store_typed()
  if 0 <= row < piece_count { @row = row }
}

pub fn Form.enter(edit self) { @select(@row + 1) }

fn Form.store_typed(edit self) {
  if @typed.is_empty() { return }
  @counted.set(Piece.all[@row], @typed.to_int() else panic("only digits can be typed in a count"))
  @typed.clear()
}
