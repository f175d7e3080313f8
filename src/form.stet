// What the cashier has entered, and what each action does to it. Nothing here knows of the screen.
import ./balance { Balance, is_first_difference }
import ./cash { Piece, piece_count }
import ./closeout { Closeout }
import ./day { Day, Payout, Sale, Tender }
import ./money { Amount, dollars, read_amount }
import ./pasting
import ./plan { Plan }

// This keeps totals far from overflowing.
const max_count = 999_999

pub table Step | title: Str {
  start        | "Start"
  count        | "Count"
  payouts      | "Payouts"
  sales        | "Sales"
  result       | "Result"
  deposit      | "Deposit"
}

pub fn Step.is_entry(self) -> Bool { self is :start | :count | :payouts | :sales }

// The Start step's rows, from the top.
pub table StartRow | title: Str {
  opening          | "Cash in the drawer at opening"
  target           | "Starting change for tomorrow"
  terminal_total   | "Card terminal's total"
}

// Why what was typed can't be entered.
table Refusal     | message: Str {
  not_a_count     | "A count is a whole number from 0 to 999,999."
  not_an_amount   | "Type dollars and cents like 1250.75, with no commas, and under a billion."
  negative        | "That amount can't be negative."
  no_opening      | "Enter the cash that the drawer opened with."
  zero            | "That amount can't be zero."
  unfinished      | "Add that amount to the list, or press Esc to drop it."
  paste_elsewhere | "Only the sales list can be pasted."
}

// What the cashier has to answer before doing anything else.
pub type Question = payout_reason(Amount) | reveal

pub type Form {
  pub readonly plan: Plan,
  pub readonly step: Step = :start,
  pub readonly row: Size = 0,
  // What's been typed on this row and not yet entered.
  pub readonly typed: Text = "",
  // This is shown until the next action.
  pub readonly notice: Text = "",
  pub readonly day: Day = Day {},
  pub readonly has_opening: Bool = false,
  pub readonly question: Question? = none,
  // This is asked ahead of any other question, which waits for the answer.
  pub readonly is_asking_to_quit: Bool = false,
  // What's been typed in answer to `:payout_reason`.
  pub reason: Text = "",
  pub readonly closeout: Closeout? = none,
  is_accepted: Bool = false,
  chosen_target: Amount? = none,
  // The entries as they were when the expected cash was first revealed.
  first_day: Day? = none,
}
  // There's nothing to reveal while entries are being made, and what's revealed is never stale.
  claim @step.is_entry() == (@closeout is none)
  claim if @closeout is some(shown) {
    shown.balance.day == @day
      and shown.split.target == (@chosen_target else @day.opening)
      and shown.order.plan == @plan
      and @first_day is some(first_day)
      and is_first_difference(shown.balance.first_difference, first_day, @day)
  }

  // The first entries are fixed for good, and only by leaving the last step that takes any.
  claim every method {
    if old @first_day is none {
      @first_day is none or (old @step is :sales and @first_day == @day)
    } else {
      @first_day == old @first_day
    }
  }

  // While a row holds typing, no action removes, switches or blanks an entry.
  claim every method {
    if not (old @typed).is_empty() { keeps_entries(old @day, @day) }
  }

// Whether every entry is still there, with its tender or its reason. Its amount may have changed.
spec fn keeps_entries(before: Day, after: Day) -> Bool {
  before.sales.size <= after.sales.size
    and before.payouts.size <= after.payouts.size
    and (every at, sale in before.sales { after.sales[at].tender == sale.tender })
    and (every at, payout in before.payouts { after.payouts[at].reason == payout.reason })
    and (before.terminal_total is none or after.terminal_total is not none)
}

pub fn Form.new(plan: Plan) -> Form {
  claim result.step is :start and result.first_day is none and result.plan == plan

  Form { plan }
}

// Whether the expected cash has ever been shown.
pub fn Form.has_revealed(self) -> Bool { @first_day is not none }

// Tomorrow starts as today did, unless the cashier says otherwise.
pub fn Form.target(self) -> Amount { @chosen_target else @day.opening }

// What has been entered on that row, or for the target, what it defaults to.
pub fn Form.start_amount(self, row: StartRow) -> Amount? {
  match row {
    :opening => if @has_opening { @day.opening } else { none }
    :target => @target()
    :terminal_total => @day.terminal_total
  }
}

pub fn Form.row_count(self) -> Size {
  match @step {
    :start => StartRow.all.size
    :count => piece_count
    :payouts => @day.payouts.size + 1
    :sales => @day.sales.size + 1
    :result | :deposit => 0
  }
}

// A list ends in a blank row, for its next entry.
pub fn Form.is_on_blank_row(self) -> Bool {
  @step is :payouts | :sales and @row + 1 == @row_count()
}

pub fn Form.is_on_terminal_row(self) -> Bool {
  @step is :start and @row == Int(StartRow.terminal_total)
}

pub fn Form.is_typing(self) -> Bool { not @typed.is_empty() }

pub fn Form.type_char(edit self, char: Char) {
  @notice.clear()
  @typed.push_char(char)
}

pub fn Form.backspace(edit self) {
  @notice.clear()
  _ = @typed.pop()
}

pub fn Form.discard_typed(edit self) {
  @notice.clear()
  @typed.clear()
}

// There's no moving past either end.
pub fn Form.select(edit self, row: Int) {
  if @leave_row() and 0 <= row < @row_count() { @row = row }
}

pub fn Form.enter(edit self) {
  if @is_on_blank_row() {
    if @step is :sales { @add_sale(:cash) } else { @ask_for_reason() }
  } else if @row + 1 < @row_count() {
    @select(@row + 1)
  } else {
    @next_step()
  }
}

pub fn Form.add_sale(edit self, tender: Tender) {
  require @step is :sales and @is_on_blank_row()

  if @typed.is_empty() { return }
  amount = read_sale(@typed) catch refusal { return @refuse(refusal) }
  @day.sales.push(Sale { amount, tender })
  @row += 1
  @discard_typed()
}

// Adds all of the sales or none, so that a list can be mended and pasted again.
pub fn Form.paste(edit self, text: Str) {
  if @step != :sales { return @refuse(:paste_elsewhere) }
  if not @leave_row() { return }
  sales = pasting.read_sales(text) catch bad {
    @notice = "Nothing was added. Line {bad.number} should be like \"12.50 cash\" or \"8 card\"."
    return
  }

  @notice = "Added {sales.size.with_noun("sale", "sales")}."
  @day.sales += sales
  @row = @day.sales.size
}

fn Form.ask_for_reason(edit self) {
  if @typed.is_empty() { return }
  amount = read_payout(@typed) catch refusal { return @refuse(refusal) }
  @reason.clear()
  @question = :payout_reason(amount)
}

pub fn Form.add_payout(edit self) {
  require @step is :payouts

  some(:payout_reason(amount)) = @question else panic("no payout is waiting for a reason")
  @day.payouts.push(Payout { amount, reason: @reason.trim() })
  @row += 1
  @question = none
  @discard_typed()
}

// Nothing can be entered before one of the start step's fields is.
pub fn Form.is_blank(self) -> Bool {
  not @has_opening and @chosen_target is none and @day.terminal_total is none
}

pub fn Form.ask_to_quit(edit self) { @is_asking_to_quit = true }

pub fn Form.go_on(edit self) { @is_asking_to_quit = false }

pub fn Form.dismiss_question(edit self) { @question = none }

pub fn Form.switch_tender(edit self) {
  require @step is :sales and not @is_on_blank_row()
  proved require not @is_typing()

  @notice.clear()
  @day.sales[@row] = @day.sales[@row].with_other_tender()
}

// There's no undo, so the notice says enough to enter it again.
pub fn Form.remove_entry(edit self) {
  require @step is :payouts | :sales and not @is_on_blank_row()
  proved require not @is_typing()

  if @step is :sales {
    sale = @day.sales.remove(@row)
    @notice = "Removed a {sale.tender.name} sale of {dollars(sale.amount)}."
  } else {
    payout = @day.payouts.remove(@row)
    @notice = "Removed a payout of {dollars(payout.amount)}. {payout.reason}"
  }
}

pub fn Form.blank_terminal_total(edit self) {
  require @is_on_terminal_row()
  proved require not @is_typing()
  claim @day == Day { ..old @day, terminal_total: none } and @target() == (old self).target()

  @notice.clear()
  @day.terminal_total = none
}

pub fn Form.next_step(edit self) {
  if not @leave_row() { return }
  if not @has_opening {
    @row = Int(StartRow.opening)
    return @refuse(:no_opening)
  }

  if @step is :sales and @first_day is none {
    @question = :reveal
  } else if Step.all.get(Int(@step) + 1) is some(step) {
    @open(step)
  }
}

pub fn Form.confirm_reveal(edit self) {
  require @step is :sales and @first_day is none

  @question = none
  @first_day = @day
  @open(:result)
}

pub fn Form.accept(edit self) {
  require @step is :deposit

  @is_accepted = true
}

// The closeout that the cashier has asked for a slip of.
pub fn Form.accepted(self) -> Closeout? {
  claim if result is some(closeout) { @is_accepted and @closeout == closeout }

  if @is_accepted { @closeout } else { none }
}

// What has to be recorded if the form ends now. It's worked out afresh, since the entries may have
// changed since a result was last shown.
pub fn Form.unfinished(self) -> Balance? {
  claim (result is not none) == (@has_revealed() and @accepted() is none)
  claim if result is some(left) {
    left.day == @day
      and @first_day is some(first_day)
      and is_first_difference(left.first_difference, first_day, @day)
  }

  if @accepted() is not none { return none }
  Balance.new(@day, try @first_day)
}

pub fn Form.previous_step(edit self) {
  if @leave_row() and Step.all.get(Int(@step) - 1) is some(step) { @open(step) }
}

fn Form.open(edit self, step: Step) {
  proved require step.is_entry() or @first_day is not none

  // The last two steps share a result, since the largest drawer's takes seconds to work out.
  if step.is_entry() {
    @closeout = none
  } else if @closeout is none {
    @closeout = Closeout.new(@day, @first_day else panic("it has been revealed"), @target(), @plan)
  }

  @step = step
  @row = if step is :payouts | :sales { @row_count() - 1 } else { 0 }
}

// Enters what was typed, or else says why it can't and returns false.
fn Form.leave_row(edit self) -> Bool {
  @notice.clear()
  if @typed.is_empty() { return true }
  @store_typed() catch refusal {
    @refuse(refusal)
    return false
  }

  @typed.clear()
  true
}

fn Form.refuse(edit self, refusal: Refusal) { @notice = refusal.message }

fn Form.store_typed(edit self) {
  // What's typed as the terminal's total reaches no other entry, and not tomorrow's target.
  claim if (old self).is_on_terminal_row() {
    @day == Day { ..old @day, terminal_total: @day.terminal_total }
      and @target() == (old self).target()
  }

  // A new entry needs its tender or its reason, and moving away gives neither.
  if @is_on_blank_row() { fail Refusal.unfinished }

  match @step {
    :start => match StartRow.all[@row] {
      :opening => {
        @day.opening = read_cash(@typed)
        @has_opening = true
      }
      :target => @chosen_target = read_cash(@typed)
      :terminal_total => @day.terminal_total = read_signed(@typed)
    }
    :count => @day.counted.set(Piece.all[@row], read_count(@typed))
    :payouts => @day.payouts[@row].amount = read_payout(@typed)
    :sales => @day.sales[@row].amount = read_sale(@typed)
    :result | :deposit => panic("that step has nothing to type in")
  }
}

fn read_count(text: Str) -> Size {
  if text.to_int() is some(count) and 0 <= count <= max_count { return count }
  fail Refusal.not_a_count
}

fn read_signed(text: Str) -> Amount { read_amount(text) else fail Refusal.not_an_amount }

fn read_cash(text: Str) -> Amount {
  amount = read_signed(text)
  if amount < 0 { fail Refusal.negative }
  amount
}

fn read_payout(text: Str) -> Amount {
  amount = read_cash(text)
  if amount == 0 { fail Refusal.zero }
  amount
}

fn read_sale(text: Str) -> Amount {
  amount = read_signed(text)
  if amount == 0 { fail Refusal.zero }
  amount
}
