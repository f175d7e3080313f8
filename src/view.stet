// What the screen shows, and what each key does.
import extra/term_ui as ui
import extra/tui { Style }
import ./balance { Balance }
import ./cash { Kind, Piece }
import ./closeout { Closeout }
import ./form { Form, StartRow, Step }
import ./money { Amount, dollars }
import ./slip

const strong = Style { bold: true }
const muted = Style { dim: true }
const warning = Style { color: :yellow, bold: true }
const good = Style { color: :green, bold: true }
const bad = Style { color: :red, bold: true }

const count_width = 7
const amount_width = 16

// This runs again after every key, so the form may change only inside a handler.
pub fn show(edit form: Form) {
  // The expected cash is worked out only for a step after the reveal, and that takes a y.
  claim never uses Closeout.new except [Form.open]
  claim never uses Balance.new except [Form.open]
  claim if form.has_revealed() and not (old form).has_revealed() { Form.confirm_reveal returned _ }
  claim before Form.confirm_reveal(_) {
    last ui.is_pressed(key, _, _) returned true and key == :char('y')
  }

  // No page can add a key that misses the rule about typing. Dialogs and lists have their own keys.
  claim never uses ui.is_pressed except [
    is_key,
    is_card_key,
    quit_dialog,
    reason_dialog,
    reveal_dialog,
    ui.table_list,
    ui.scroll_list,
  ]

  ui.column(padding: (1, 0), () => {
    step_bar(form.step)
    ui.separator()
    ui.column(height: :fill, gap: 1, () => match form.step {
      :start => start_page(edit form)
      :count => count_page(edit form)
      :payouts => payouts_page(edit form)
      :sales => sales_page(edit form)
      :result => result_page(revealed(form))
      :deposit => deposit_page(edit form)
    })

    ui.label(form.notice, style: warning)
    ui.key_help()
  })

  if form.step != :deposit and is_key(form, :tab, help: "next step") { form.next_step() }
  if form.step != :start and is_key(form, :tab, mods: :shift, help: "back") { form.previous_step() }

  if is_key(form, :char('q'), help: "quit") {
    if form.is_blank() { ui.quit() } else { form.ask_to_quit() }
  }

  // This has to come after every key, since it takes any character that they've left.
  if form.step.is_entry() { take_typing(edit form) }

  // Ctrl-C asks too, even from a dialog. A second one is left to interrupt the program.
  ui.intercept_keys(event => {
    should_ask =
      event is :key(:char('c'), :ctrl) and not form.is_blank() and not form.is_asking_to_quit
    if should_ask { form.ask_to_quit() }
    should_ask
  })

  if form.is_asking_to_quit { return quit_dialog(edit form) }
  match form.question {
    some(:payout_reason(amount)) => reason_dialog(edit form, amount)
    some(:reveal) => reveal_dialog(edit form)
    none => {}
  }
}

fn revealed(form: Form) -> read Closeout {
  form.closeout else panic("the form claims that this step has one")
}

fn step_bar(current: Step) {
  ui.row(() => {
    ui.label("Drawer closeout", style: strong)
    ui.spacer()
    for step in Step.all {
      ui.label(" {step.title} ", style: Style {
        reverse: step == current,
        dim: Int(step) > Int(current),
      })
    }
  })
}

fn start_page(edit form: Form) {
  ui.text("Type each amount in dollars, like 150 or 150.25, then Enter.")
  ui.column(() => for row in StartRow.all { start_field(form, row) })
  if not form.plan.is_empty() { ui.label("Change plan: {dollars(form.plan.value())}") }
  ui.text("The expected cash stays hidden until the count, payouts and sales are in.", style: muted)
  if form.is_on_terminal_row() and is_key(form, :char('x'), help: "blank") {
    form.blank_terminal_total()
  }

  field_keys(edit form)
}

fn start_field(form: Form, row: StartRow) {
  ui.row(() => {
    ui.label(row.title, width: :fixed(32))
    field(form, Int(row), form.start_amount(row).map(dollars) else "", amount_width)
    if row is :terminal_total { ui.label("  optional", style: muted) }
  })
}

fn count_page(edit form: Form) {
  ui.text("Type how many there are of each, then Enter. Count rolls as rolls, not coins.")
  ui.row(() => for kind in Kind.all { count_panel(form, kind) })
  ui.label("Counted {dollars(form.day.counted.total())}", style: strong)
  field_keys(edit form)
}

fn count_panel(form: Form, kind: Kind) {
  ui.panel(
    kind.title,
    width: :fill,
    () => for piece in Piece.all {
      if piece.kind != kind { continue }
      count = form.day.counted.get(piece)
      ui.row(() => {
        ui.label(piece.label, width: :fixed(if kind is :note { 4 } else { 8 }))
        field(form, Int(piece), "{count}", count_width)
        value = dollars(form.day.counted.value_of(piece))
        ui.label(value, style: Style { dim: count == 0 }, align: :right, width: :fill)
      })
    },
  )
}

fn payouts_page(edit form: Form) {
  ui.text(
    "Type each amount that was paid out of the drawer, then Enter.\nUp goes back to correct one."
  )
  entry_list(edit form, "Payout", "Reason")
}

// There's no running total here, since it would give the expected cash away.
fn sales_page(edit form: Form) {
  ui.text(
    "Type each sale, then Enter for cash or c for card. A refund is negative.\nOr paste a list, with lines like \"12.50 cash\" and \"8 card\". Up corrects one."
  )
  entry_list(edit form, "Sale", "Paid by")
}

fn entry_list(edit form: Form, title: Str, detail_title: Str) {
  columns = [
    ui.TableColumn { title, width: :fixed(7), align: :right },
    ui.TableColumn { title: "Amount", width: :fixed(amount_width), align: :right },
    ui.TableColumn { title: " {detail_title}" },
  ]
  selected = ui.table_list(title, columns, form.row_count(), form.row, (row, column) => {
    (amount, detail) = entry_cells(form, row)
    match column {
      0 => ui.label("{row + 1}", align: :right)
      1 => ui.label(typed_over(form, row, amount).last_bytes(amount_width), align: :right)
      else => ui.label(" {detail}")
    }
  })

  if selected != form.row { form.select(selected) }

  if form.step is :sales and form.is_on_blank_row() {
    if is_key(form, :enter, help: "cash") { form.enter() }
    if is_card_key() { form.add_sale(:card) }
  } else if is_key(form, :enter, help: if form.is_on_blank_row() { "add" } else { "next" }) {
    form.enter()
  }

  if not form.is_on_blank_row() {
    if form.step is :sales and is_key(form, :char(' '), help: "cash/card") { form.switch_tender() }
    if is_key(form, :char('x'), help: "remove") or is_key(form, :delete) { form.remove_entry() }
  }

  erasing_keys(edit form)
}

fn entry_cells(form: Form, row: Size) -> (Text, Text) {
  if form.step is :sales and form.day.sales.get(row) is some(sale) {
    (dollars(sale.amount), sale.tender.name)
  } else if form.step is :payouts and form.day.payouts.get(row) is some(payout) {
    (dollars(payout.amount), payout.reason)
  } else {
    ("_", "")
  }
}

fn reason_dialog(edit form: Form, amount: Amount) {
  ui.dialog("reason", "What was the {dollars(amount)} for?", () => {
    if ui.text_input("reason", edit form.reason) { form.add_payout() }
    if ui.is_pressed(:escape, help: "cancel") { form.dismiss_question() }
    ui.label("Enter adds the payout.", style: muted)
  })
}

fn reveal_dialog(edit form: Form) {
  ui.dialog("reveal", "Reveal the expected cash?", () => {
    ui.text(
      "You've counted {dollars(form.day.counted.total())}, with {form.day.payouts.size.with_noun("payout", "payouts")} and {form.day.sales.size.with_noun("sale", "sales")}. You can still correct the entries afterward, but the slip will say that you did."
    )
    ui.label("")
    if ui.is_pressed(:char('y'), help: "reveal") { form.confirm_reveal() }
    if is_declined("not yet") { form.dismiss_question() }
    ui.key_help()
  })
}

fn quit_dialog(edit form: Form) {
  ui.dialog("quit", "Quit without a slip?", () => {
    ui.text("Everything that you've entered will be lost.")
    if form.has_revealed() {
      ui.text("A record will be kept, since the expected cash was shown.")
    }

    ui.label("")
    if ui.is_pressed(:char('y'), help: "quit") { ui.quit() }
    if is_declined("go on") { form.go_on() }

    // Any other character is a no too, or a word that begins with q could go on to a y.
    ui.on_event(event => {
      is_character = event is :key(:char(_), :plain)
      if is_character { form.go_on() }
      is_character
    })

    ui.key_help()
  })
}

fn is_declined(help: Str) -> Bool {
  ui.is_pressed(:char('n'), help: help) or ui.is_pressed(:escape)
}

fn result_page(closeout: Closeout) {
  ui.column(
    () => for (title, amount) in closeout.balance.totals() {
      ui.label("{title.pad_end(16)}{dollars(amount).pad_start(amount_width)}")
    }
  )
  if closeout.balance.card_line() is some(line) { ui.text(line) }
  ui.column(() => {
    ui.label(
      closeout.balance.verdict(),
      style: if closeout.balance.is_balanced() { good } else { bad },
    )
    if closeout.balance.change_warning() is some(text) { ui.text(text, style: muted) }
  })

  if closeout.suggestions_heading() is some(heading) {
    ui.column(() => {
      ui.text(heading)
      ui.scroll_list("suggestions", closeout.suggestions.size, at => ui.row(() => {
        ui.label("- ", width: :fixed(2))
        ui.text(closeout.suggestions[at], width: :fill)
      }))
    })
  }
}

fn deposit_page(edit form: Form) {
  closeout = revealed(form)
  ui.column(
    () => for at, line in slip.instructions(closeout.split) {
      ui.text(line, style: if at == 0 { strong } else { warning })
    }
  )

  var lines = slip.split_table(closeout.split)
  table_end = lines.size
  order_lines = slip.change_order(closeout.order)
  if not order_lines.is_empty() { lines += [""] + order_lines }
  ui.column(() => {
    // The table's headings stay in place, but only while any of its rows are in view.
    (first, end) = ui.visible_items("pieces")
    ui.label(if first + 1 < table_end { lines[0] } else { "" }, style: strong)
    ui.scroll_list("pieces", lines.size - 1, at => ui.label(lines[at + 1]))
    if end - first < lines.size - 1 { ui.label("Up and Down show the rest.", style: warning) }
  })

  if is_key(form, :char('w'), help: "write the slip") {
    form.accept()
    ui.quit()
  }
}

// A value that can be typed over while its row is selected.
fn field(form: Form, row: Size, value: Str, width: Size) {
  shown = typed_over(form, row, value).last_bytes(width).pad_start(width)
  ui.label(shown, style: Style { reverse: row == form.row }, width: :fixed(width))
}

fn typed_over(form: Form, row: Size, value: Str) -> Text {
  if row == form.row and form.is_typing() { "{form.typed}_" } else { value }
}

fn field_keys(edit form: Form) {
  if is_key(form, :enter, help: "next") { form.enter() }
  if is_key(form, :up, help: "previous") { form.select(form.row - 1) }
  if is_key(form, :down) { form.select(form.row + 1) }
  erasing_keys(edit form)
}

fn erasing_keys(edit form: Form) {
  // Some terminals send Backspace as Ctrl-H.
  if is_key(form, :backspace) or is_key(form, :char('h'), mods: :ctrl) { form.backspace() }
  if form.is_typing() and is_key(form, :escape, help: "cancel") { form.discard_typed() }
}

// Telling keys from typing

// While a row holds typing, no character is a key, and nor is Delete. So a stray one can't act on
// an entry or quit, and the last line doesn't list it. The pages ask for their keys through this.
fn is_key(form: Form, key: tui.Key, mods: tui.Mods = :plain, help: Str = "") -> Bool {
  if form.is_typing() and mods is :plain and key is :char(_) | :delete { return false }
  ui.is_pressed(key, mods, help)
}

// This is the one exception, since like Enter it ends the amount that's being typed.
fn is_card_key() -> Bool { ui.is_pressed(:char('c'), help: "card") }

// Characters that a field can't hold are typed too, and then refused. Skipping them would turn a
// count of 1.5 into 15, or a sale of "12 50" into $1,250.
fn take_typing(edit form: Form) {
  ui.on_event(event => {
    match event {
      :key(:char(char), :plain) => form.type_char(char)
      :paste(text) => form.paste(text)
      else => return false
    }

    true
  })
}
