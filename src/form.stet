// What the cashier has entered, and what each action does to it. Nothing here knows of the screen.
import ./cash { Piece, piece_count }
import ./day { Day }
import ./money { Amount, read_amount }

// This keeps totals far from overflowing.
const max_count = 999_999

pub table Step | title: Str {
  start        | "Start"
  count        | "Count"
}

pub const opening_row = 0
pub const target_row = 1

// Why what was typed can't be entered.
table Refusal   | message: Str {
  not_a_count   | "A count is a whole number from 0 to 999,999."
  not_an_amount | "Type dollars and cents like 1250.75, with no commas, and under a billion."
  negative      | "That amount can't be negative."
  no_opening    | "Enter the cash that the drawer opened with."
}

pub type Form {
  pub readonly step: Step = :start,
  pub readonly row: Size = 0,
  // What's been typed on this row and not yet entered.
  pub readonly typed: Text = "",
  // This is shown until the next action.
  pub readonly notice: Text = "",
  pub readonly day: Day = Day {},
  pub readonly has_opening: Bool = false,
  chosen_target: Amount? = none,
}

pub fn Form.new() -> Form { Form {} }

// Tomorrow starts as today did, unless the cashier says otherwise.
pub fn Form.target(self) -> Amount { @chosen_target else @day.opening }

pub fn Form.row_count(self) -> Size {
  match @step {
    :start => 2
    :count => piece_count
  }
}

pub fn Form.type_char(edit self, char: Char) {
  @notice.clear()
  @typed.push_char(char)
}

pub fn Form.backspace(edit self) {
  @notice.clear()
  _ = @typed.pop()
}

pub fn Form.discard_typed(edit self) {
  @notice.clear()
  @typed.clear()
}

// There's no moving past either end.
pub fn Form.select(edit self, row: Int) {
  if @leave_row() and 0 <= row < @row_count() { @row = row }
}

pub fn Form.enter(edit self) {
  if @row + 1 < @row_count() { @select(@row + 1) } else { @next_step() }
}

pub fn Form.next_step(edit self) {
  if not @leave_row() { return }
  if not @has_opening {
    @row = opening_row
    return @refuse(:no_opening)
  }

  if Step.all.get(Int(@step) + 1) is some(step) { @open(step) }
}

pub fn Form.previous_step(edit self) {
  if @leave_row() and Step.all.get(Int(@step) - 1) is some(step) { @open(step) }
}

fn Form.open(edit self, step: Step) {
  @step = step
  @row = 0
}

// Enters what was typed, or else says why it can't and returns false.
fn Form.leave_row(edit self) -> Bool {
  @notice.clear()
  if @typed.is_empty() { return true }
  @store_typed() catch refusal {
    @refuse(refusal)
    return false
  }

  @typed.clear()
  true
}

fn Form.refuse(edit self, refusal: Refusal) { @notice = refusal.message }

fn Form.store_typed(edit self) {
  match @step {
    :start if @row == opening_row => {
      @day.opening = read_cash(@typed)
      @has_opening = true
    }
    :start => @chosen_target = read_cash(@typed)
    :count => @day.counted.set(Piece.all[@row], read_count(@typed))
  }
}

fn read_count(text: Str) -> Size {
  if text.to_int() is some(count) and 0 <= count <= max_count { return count }
  fail Refusal.not_a_count
}

fn read_cash(text: Str) -> Amount {
  amount = read_amount(text) else fail Refusal.not_an_amount
  if amount < 0 { fail Refusal.negative }
  amount
}
