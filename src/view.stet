// What the screen shows, and what each key does.
import extra/term_ui as ui
import extra/tui { Style }
import ./cash { Kind, Piece }
import ./form { Form }
import ./money { dollars }

const strong = Style { bold: true }

// This runs again after every key, so the form may change only inside a handler.
pub fn show(edit form: Form) {
  ui.column(padding: (1, 0), () => {
    ui.column(height: :fill, gap: 1, padding: (0, 1), () => count_page(edit form))
    ui.key_help()
  })

  if ui.is_pressed(:char('q'), help: "quit") { ui.quit() }
}

fn count_page(edit form: Form) {
  ui.text("Type how many there are of each, then Enter. Count rolls as rolls, not as coins.")
  ui.row(() => for kind in Kind.all { count_panel(form, kind) })
  ui.label("Counted {dollars(form.counted.total())}", style: strong)

  typing_keys(edit form)
  if ui.is_pressed(:enter, help: "next") { form.enter() }
  if ui.is_pressed(:up) { form.select(form.row - 1) }
  if ui.is_pressed(:down) { form.select(form.row + 1) }
}

fn count_panel(form: Form, kind: Kind) {
  ui.panel(
    kind.title,
    width: :fill,
    () => for piece in Piece.all {
      if piece.kind != kind { continue }
      count = form.counted.get(piece)
      ui.row(() => {
        ui.label(piece.label, width: :fixed(if kind is :note { 4 } else { 8 }))
        field(form, Int(piece), "{count}", 7)
        value = dollars(form.counted.value_of(piece))
        ui.label(value, style: Style { dim: count == 0 }, align: :right, width: :fill)
      })
    },
  )
}

// A value that can be typed over while its row is selected.
fn field(form: Form, row: Size, value: Str, width: Size) {
  is_selected = row == form.row
  shown: Text = if is_selected and not form.typed.is_empty() { "{form.typed}_" } else { value }
  ui.label(shown.pad_start(width), style: Style { reverse: is_selected }, width: :fixed(width))
}

fn typing_keys(edit form: Form) {
  for char in "0123456789".chars {
    if ui.is_pressed(:char(char)) { form.type_char(char) }
  }

  if ui.is_pressed(:backspace) { form.backspace() }
  if not form.typed.is_empty() and ui.is_pressed(:escape, help: "cancel") { form.discard_typed() }
}
