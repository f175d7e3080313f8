// These tests type into the view, which a Session runs with no terminal.
import ./cash { Tally }
import ./cashier {
  Blunder, Correction, Sketch, card_sale_cents, cells, check_card_line, check_outcome, corrected,
  excess_cents, follow_deposit, lines_like, read_advice,
}
import ./day { Day, Payout, Sale }
import ./money { Usd, read_amount }
import ./plan { Plan }

const up = "\x1b[A"
const down = "\x1b[B"
const back = "\x1b[Z"
const escape = "\x1b"
const backspace = "\x7f"

type Register {
  form: Form,
  session: ui.Session,
  screen: Text = "",
  styled: List<List<tui.Run>> = [],
  highlighted: Text = "",
}

fn Register.new(plan: Str) -> Register {
  Register { form: Form.new(Plan.read(plan)), session: ui.Session.new((80, 24)) }
}

fn Register.press(edit self, keys: Str) {
  @session.send_keys(keys, uses_alt: false)
  frame = @session.render((edit provider) => with ui.View = edit provider { show(edit @form) })
  @screen = frame.text()
  @styled = frame.runs()
  @highlighted = ui.highlighted_text(frame)
}

fn after(keys: Str, plan: Str = "") -> Register {
  var register = Register.new(plan)
  register.press(keys)
  register
}

// These keys open with $150, and reach each step.
const to_terminal = "150\r\r"
const to_count = "150\t"
const to_payouts = "150\t\t"
const to_sales = "150\t\t\t"

test "tomorrow's target is the opening cash unless it's typed over" {
  expect after("150.25\r").form.target() == 150.25
  register = after("150\r200\r\r")
  expect register.form.day.opening == 150 and register.form.target() == 200
  expect register.form.step == :count
}

test "the start step gives the plan's value, if there's a plan" {
  expect after("", "40 $1 notes\n80 quarters").screen.contains("Change plan: $60.00")
  expect not after("").screen.contains("plan")
}

test "the opening cash can't be skipped or negative, but can be nothing" {
  expect after("\r\r\r").screen.contains("Enter the cash that the drawer opened with.")
  expect after("\r9\t").form.step == :start
  expect after("-5\t").screen.contains("can't be negative")
  expect after("0\t").form.step == :count
}

test "counts are entered one after another, and added up" {
  register = after(to_count + "1\r\r12\r")
  expect register.form.day.counted == Tally.of([(:hundred, 1), (:twenty, 12)])
  expect register.screen.contains("$240.00") and register.screen.contains("Counted $340.00")
}

test "moving away enters a count, and typing replaces one" {
  expect after(to_count + "12{down}{up}3{up}").form.day.counted == Tally.of([(:hundred, 3)])
  register = after(to_count + "12{back}")
  expect register.form.step == :start and register.form.day.counted.get(:hundred) == 12
}

test "Backspace takes off a digit, and Escape leaves the count as it was" {
  expect after(to_count + "12{backspace}\r").form.day.counted.get(:hundred) == 1
  expect after(to_count + "4{up}9{escape}\r").form.day.counted.get(:hundred) == 4
}

test "Backspace takes off a digit on a terminal that sends it as Ctrl-H" {
  expect after(to_count + "12\x083\r").form.day.counted.get(:hundred) == 13
}

test "what isn't a count stays on its row to be corrected" {
  typed = each("1.5", "-1", "1,000", "1000000", "99999999999999999999")
  register = after(to_count + typed + each("\r", "\t", down, back))
  expect register.form.day.counted == Tally {} and register.form.typed == typed
  expect register.form.step == :count and register.form.row == 0
  expect register.screen.contains("A count is a whole number")
}

fn cash(amount: Amount) -> Sale { Sale { amount, tender: :cash } }

fn card(amount: Amount) -> Sale { Sale { amount, tender: :card } }

test "a payout has an amount and a reason, which can be blank or hold any key's letter" {
  register = after(to_payouts + "12.5\r quick fix \r3\r\r")
  expect register.form.day.payouts
    == [Payout { amount: 12.50, reason: "quick fix" }, Payout { amount: 3, reason: "" }]
  expect register.screen.contains("$12.50") and register.screen.contains("quick fix")
}

test "a payout that's canceled or isn't positive isn't added" {
  expect after(to_payouts + each("5\rmilk{escape}", "0\r\r", "-5\r\r", "\r\r")).form.day.payouts
    == []
}

test "a sale is cash at Enter and card at c" {
  expect after(to_sales + "4.5\r20c-3\r\rc0\r").form.day.sales == [cash(4.50), card(20), cash(-3)]
}

test "a sale with a stray key in it isn't added as some other sale" {
  register = after(to_sales + each("12 50", "12/50", "(5.00)", "20C15", "12.50 cash") + "\r")
  expect register.form.day.sales == [] and register.screen.contains("Type dollars and cents")
}

test "a sum or an amount isn't taken for a count" {
  register = after(to_count + each("10+5", "2*20", "$60") + "\r")
  expect register.form.day.counted == Tally {} and register.screen.contains("A count is a whole")
}

test "an amount can be typed with its dollar sign" {
  day = after("$150\t\t$2\r\r\t$4.50\r-$3c").form.day
  expect day.opening == 150 and day.payouts[0].amount == 2 and day.sales == [cash(4.50), card(-3)]
}

test "an amount isn't left behind on the blank row" {
  register = after(to_sales + "1\r2" + each("\t", back, up))
  expect register.form.step == :sales and register.form.row == 1 and register.form.typed == "2"
  expect register.screen.contains("Add that amount to the list")
}

test "typing over a sale keeps its tender, and Space switches that" {
  expect after(to_sales + "1c2\r{up}{up}7\r").form.day.sales == [card(7), cash(2)]
  expect after(to_sales + "1c2\r{up} {up} ").form.day.sales == [cash(1), card(2)]
}

test "x removes an entry, and says what it was" {
  register = after(to_sales + "1c2\r{up}{up}x")
  expect register.form.day.sales == [cash(2)]
  expect register.screen.contains("Removed a card sale of $1.00.")
  expect after(to_payouts + "5\rmilk\r{up}xx").form.day.payouts == []
}

test "a long list scrolls to the row that's being typed" {
  expect after(to_sales + "1\r".repeat(60) + "77.1").screen.contains("77.1_")
}

// This day expects $178.25, and the count finds $168.25.
const short_day = "150\t\r\r8\r\r\r\r8\r\r\r1\t12\rmilk\r\t30.25\r99c10\r"
const to_result = short_day + "\ty"

test "the expected cash is revealed only after the last step, and a yes" {
  var register = after(short_day + "y")
  expect register.form.closeout is none
  register.press(backspace + "\t")
  expect register.screen.contains("You've counted $168.25, with 1 payout and 3")
  register.press("\r\tn")
  expect register.form.step == :sales and not register.screen.contains("178.25")
  register.press("\ty")
  expect register.screen.contains("Expected cash            $178.25")
}

test "a shortage is shown with its possible causes" {
  screen = after(to_result).screen
  expect screen.contains("The drawer is $10.00 short.")
  expect screen.contains("A card sale of $10.00 may have been rung up as cash (no. 3).")
  expect screen.contains("Recount the rolls of quarters: there may be 1, not 0.")
}

test "a difference that nothing matches gets no suggestion" {
  screen = after(short_day + "-17.77\r\ty").screen
  expect screen.contains("is $7.77 over") and screen.contains("No single simple mistake")
}

test "a correction shows at once, beside the first result" {
  screen = after(to_result + "{back}{up} \t").screen
  expect screen.contains("The drawer is balanced.") and not screen.contains("Recount")
  expect screen.contains("At first: $10.00 short.")
}

test "looking back, or choosing another target, isn't a correction" {
  screen = after(to_result + back.repeat(4) + "\r100\t\t\t\t").screen
  expect screen.contains("$10.00 short") and not screen.contains("Entries changed")
}

table Key    | sends: Str {
  digit      | "7"
  point      | "."
  minus      | "-"
  enter      | "\r"
  next       | "\t"
  next_again | "\t"
  previous   | back
  row_up     | up
  row_down   | down
  cancel     | escape
  erase      | backspace
  space      | " "
  card       | "c"
  remove     | "x"
  yes        | "y"
  no         | "n"
}

test "no keys get around the question, or break the form" (keys: List<Key>) {
  var register = after(each("", to_terminal, to_count, to_payouts, short_day)), has_agreed = false
  for key in keys.first_items(60) {
    if key is :yes and register.screen.contains("Reveal the expected cash?") { has_agreed = true }
    register.press(key.sends)
    expect has_agreed
      or not ["Expected cash", "The drawer", "178.25"].any(text => register.screen.contains(text))
  }
}

test "both codes for Backspace do the same, wherever they're pressed" (
  field: Field,
  keys: List<Key>,
) {
  typed = field.keys + "12{backspace}" + keys.first_items(30).map(key => Text(key.sends)).join("")
  expect after(typed.replace(backspace, "\x08")).form == after(typed).form
}

test "the last step says what to keep and what to remove, for the target that was chosen" {
  expect after(to_result + "\t").screen.contains("Deposit $20.00, and keep $148.25")
  screen = after(to_result + back.repeat(4) + "\r103\t\t\t\t\t").screen
  expect screen.contains("Deposit $65.25, and keep $103.00 as starting change.")
  expect screen.lines()
    .any(line => line.words().list() == ["$20", "notes", "8", "5", "3", "$60.00"])
}

test "a blank form quits at once, and one with entries asks first" {
  quit = each("q", "\x03")
  expect after(quit).session.has_quit()
  expect after(short_day + quit + "y").session.has_quit()
  register = after(short_day + quit + each("n", escape, "\r"))
  expect not register.session.has_quit() and register.form.day.sales.size == 3
}

test "the question about quitting speaks of a record after the reveal, and only then" {
  quit = each("q", "\x03")
  for keys in [to_result, to_result + "\t", to_result + back.repeat(4)] {
    expect after(keys + quit).screen.contains("A record will be kept")
  }

  screen = after(short_day + each("", "\tn") + quit).screen
  expect screen.contains("Quit without a slip?") and not screen.contains("record")
}

test "Ctrl-C asks first from a dialog too" {
  register = after(to_payouts + "5\rmi\x03")
  expect not register.session.has_quit() and register.screen.contains("Quit without a slip?")
}

test "a payout's reason outlasts a Ctrl-C that's taken back" {
  register = after(to_payouts + "5\rwindow\x03n cleaner\r")
  expect register.form.day.payouts == [Payout { amount: 5, reason: "window cleaner" }]
}

test "going on after Ctrl-C changes nothing, wherever it's pressed" (keys: List<Key>) {
  var register = after(each(to_count, to_payouts + "5\r", short_day + "\t", to_result))
  for key in keys.first_items(15) + [Key.digit] {
    before = copy register
    register.press("\x03n")
    expect register.form == before.form and register.styled == before.styled
    register.press(key.sends)
  }
}

fn pasted(text: Str) -> Text { "\x1b[200~{text}\x1b[201~" }

test "a pasted list goes after the sales that were typed" {
  register = after(to_sales + "1\r{up}" + pasted("2 card\r3 cash\r") + "4c")
  expect register.form.day.sales == [cash(1), card(2), cash(3), card(4)]
}

test "a paste with a bad line, or on another step, adds nothing" {
  register = after(to_sales + pasted("2 card\r3"))
  expect register.form.day.sales == [] and register.screen.contains("Nothing was added. Line 2")
  expect after(to_count + pasted("2 card")).screen.contains("Only the sales list can be pasted.")
}

test "a deposit that doesn't fit on the screen says so, and scrolls" {
  expect not after(to_result + "\t").screen.contains("show the rest")
  var register = after(to_count + "1\r".repeat(19) + "\t\ty\t")
  expect register.screen.contains("show the rest") and not register.screen.contains("Total")
  register.press(down.repeat(5))
  expect register.screen.contains("Total")
}

// Enters the whole day, and stops on the sales step.
fn keys_for(day: Day) -> Text {
  var keys = "{day.opening}"
  if day.terminal_total is some(total) { keys.add("\r\r{total}") }
  keys.add("\t")
  for piece in Piece.all { keys.add("{day.counted.get(piece)}\r") }
  for payout in day.payouts { keys.add("{payout.amount}\r{payout.reason}\r") }
  keys.add("\t")
  for sale in day.sales {
    keys.add("{sale.amount}{if sale.tender is :cash { "\r" } else { "c" }}")
  }

  keys
}

// These tests look for a leak without knowing its wording. They press the same keys on registers
// that differ in one entry, so that one balances, one is short and one is over. Apart from that
// entry itself, their screens have to be the same, down to the colors.
type Secret = opening | payout | sale

type World { register: Register, secret: Text }

fn World.new(secret: Secret, more: Usd, terminal_total: Amount?) -> World {
  var day = Day {
    opening: 5432.10,
    counted: Tally.of([(:hundred, 65), (:ten, 3), (:dime, 3), (:penny, 1)]),
    payouts: [Payout { amount: 3345.61, reason: "rent" }, Payout { amount: 20, reason: "ice" }],
    sales: [cash(2), cash(4456.82), card(8), cash(5)],
    terminal_total,
  }

  expect excess_cents(day) == 0
  edit amount = match secret {
    :opening => day.opening
    :payout => day.payouts[0].amount
    :sale => day.sales[1].amount
  }

  amount += more
  shown = dollars(amount)
  World { register: after(keys_for(day)), secret: shown }
}

fn World.seen(self) -> List<List<tui.Run>> {
  @register.styled.map(line => line.map(run => tui.Run {
    ..run,
    text: run.text.replace(@secret, "$?,???.??"),
  }))
}

type Worlds { all: List<World> }

// A simple mistake explains the $10, and none explains the other.
fn Worlds.new(secret: Secret, has_terminal_total: Bool) -> Worlds {
  // The terminal has $10 more than the card sales, which matches in some worlds and not in others.
  total: Amount? = if has_terminal_total { 18 } else { none }
  changes: List<Usd> = [0, 10, -1111.37]
  Worlds { all: changes.map(more => World.new(secret, more, total)) }
}

fn Worlds.press(edit self, keys: Str) {
  for edit world in @all { world.register.press(keys) }
  for world in @all {
    expect world.register.form.closeout is none and world.seen() == @all[0].seen()
  }
}

// Every key that the screen listens for but a yes, so that a key that's added later is tried too.
// The session can't list what's typed or pasted.
fn Worlds.events(self) -> List<tui.Event> {
  events =
    @all[0].register.session.active_events().filter(event => event is not :key(:char('y'), _))
  typing = "0123456789.,-$z".char_list().map(char => tui.Event.key(:char(char), :plain))
  events + typing + [tui.Event.paste("3 cash"), tui.Event.paste("what?")]
}

fn Worlds.send(edit self, event: tui.Event) {
  for edit world in @all { world.register.session.send_event(event) }
  @press("")
}

test "no key on any page or dialog before the reveal shows what the entries add up to" {
  var worlds = Worlds.new(each(Secret.all), each(false, true))
  worlds.press(
    each(
      "",
      up.repeat(3),
      "\t",
      "q",
      back,
      back + up + up,
      back + "5\r",
      back.repeat(2),
      back.repeat(3),
      back.repeat(3) + down + down,
    )
  )
  for event in worlds.events() {
    var tried = copy worlds
    tried.send(event)
  }
}

test "nor does any run of keys" (
  secret: Secret,
  has_terminal_total: Bool,
  steps_back: u8,
  choices: List<u8>,
) {
  var worlds = Worlds.new(secret, has_terminal_total)
  worlds.press(back.repeat(steps_back % 4))
  for choice in choices.first_items(40) {
    events = worlds.events()
    worlds.send(events[choice % events.size])
  }
}

// Goes back from the result, makes the correction, and returns to the result.
fn Register.correct(edit self, correction: Correction) {
  match correction {
    :move_to_card(cents) => @press("{back}{Usd.units(-cents)}\r{Usd.units(cents)}c\t")
    :recount(piece, more) => @recount(piece, more)
    :move_one(from, to) => {
      @recount(from, -1)
      @recount(to, 1)
    }
    :switch_tender(number) => @change_entry(1, number, " ")
    :remove_sale(number) => @change_entry(1, number, "x")
    :retype_sale(number, cents) => @change_entry(1, number, "{Usd.units(cents)}")
    :remove_payout(number) => @change_entry(2, number, "x")
    :retype_payout(number, cents) => @change_entry(2, number, "{Usd.units(cents)}")
  }
}

fn Register.recount(edit self, piece: Piece, more: Int) {
  @press(back.repeat(3) + down.repeat(Int(piece)) + "{@form.day.counted.get(piece) + more}\t\t\t")
}

// Finds the entry by the number that the screen gives it.
fn Register.change_entry(edit self, steps_back: Size, number: Int, keys: Str) {
  @press(back.repeat(steps_back))
  while not @highlighted.lines().any(line => line.words().first() == "{number}") {
    expect @form.row > 0
    @press(up)
  }

  @press(keys + "\t".repeat(steps_back))
}

// Takes out the sides of panels, and scroll bars.
fn without_bars(text: Str) -> Text { text.replace("│", " ").replace("┃", " ") }

fn plain_words(text: Str) -> Text { without_bars(text).words().list().join(" ") }

fn Register.result(self) -> read Closeout { @form.closeout else panic("it isn't revealed") }

test "doing what a suggestion says, by the keys, balances the drawer" (
  sketch: Sketch,
  blunder: Blunder,
  choice: u8,
  has_terminal_total: Bool,
) {
  (mistaken, wanted) = sketch.with_blunder(blunder)
  var day = copy mistaken
  if has_terminal_total {
    day.terminal_total = Usd.units(card_sale_cents(corrected(mistaken, wanted)))
  }

  var register = after(keys_for(day) + "\ty")
  expect register.form.day == day
  check_outcome(register.screen, day, day)
  if excess_cents(day) == 0 { return }

  // Each cause can be scrolled to, and may be wrapped.
  causes = copy register.result().causes
  for cause in causes {
    expect plain_words(register.screen).contains("- {cause}")
    register.press(down)
  }

  corrections = causes.flat_map(cause => read_advice(cause, day).corrections)
  correction = corrections[choice % corrections.size]
  register.correct(correction)
  expect register.form.day == corrected(day, correction)
  expect register.screen.contains("The drawer is balanced.")
  check_outcome(register.with_warning_unwrapped(), register.form.day, day)
}

// With a first difference of $100,000 or more, the warning's last word can be on the next line.
fn Register.with_warning_unwrapped(self) -> Text {
  @screen.replace("\n short.", " short.").replace("\n over.", " over.")
}

test "a warning that's too long for the screen is wrapped" {
  day = each(Day { opening: 180_000 }, Day { sales: [cash(-2_000_000)] })
  var register = after(keys_for(day) + "\ty")
  register.press("{back}1\r\t")
  expect register.with_warning_unwrapped() != register.screen
  check_outcome(register.with_warning_unwrapped(), register.form.day, day)
}

test "causes that don't fit on the screen can all be scrolled to" {
  // Each of these 20 sales may have ended in .12, which would explain the 9 cents.
  day = Day {
    counted: Tally.of([(:one, 214), (:penny, 11)]),
    sales: List.filled_by(20, at => cash(Usd.units(100 * at + 121))),
  }

  var register = after(keys_for(day) + "\ty")
  for number in 1..=20 {
    expect register.screen.contains("may really have been ${number}.12 (no. {number}).")
    register.press(down)
  }
}

// What the deposit step shows between the rule and the keys, once it has been scrolled through.
fn Register.deposit_lines(edit self) -> List<Text> {
  var lines = List<Text>()
  for _ in 0..=Piece.all.size {
    for line in without_bars(@screen).lines()[2..22] {
      if not line.is_blank() and not line.contains("show the rest") {
        lines.push_unique(line.trim())
      }
    }

    if @screen.contains("Total") { break }
    @press(down)
  }

  // With the largest amounts, the sentence about a missed target is wrapped.
  if lines[1].starts_with("The drawer can't") and not lines[1].ends_with(".") {
    rest = lines.remove(2)
    lines[1].add(" {rest}")
  }

  lines
}

type Few = Int where 0 <= it <= 2

test "doing what the deposit step says uses up the drawer, and comes to its totals" (
  counts: [Few; 19],
  cents: u16,
) {
  day = Day {
    opening: Usd.units(cents),
    counted: Tally.of(List.filled_by(19, at => (Piece.all[at], Size(counts[at])))),
  }

  var register = after(keys_for(day) + "\ty\t")
  expect follow_deposit(register.deposit_lines(), day.counted, day.opening)
    == register.result().split.kept.total().units
}

test "the whole table can be read with rolls to open, and with the largest counts" {
  set_time_limit(120s)
  day = each(
    Day {
      opening: 13.41,
      counted: Tally { counts: [1, 1, 1, 0, 0, 0, 0, 0, 0, 0, 0, 0, 0, 2, 2, 2, 2, 2, 2] },
    },
    Day { opening: 999_999_999.99, counted: Tally { counts: [999_999; 19] } },
  )
  var register = after(keys_for(day) + "\ty\t")
  expect day.opening > 100 or register.screen.contains("First open one roll")
  _ = follow_deposit(register.deposit_lines(), day.counted, day.opening)
}

test "each count is shown, and valued, beside the name of its piece" {
  screen = after(to_count + List.filled_by(19, at => "{at + 1}").join("\r") + up).screen
  expect screen.lines()[5..12].map(plain_words) == [
    "$100 1 $100.00 $1 coins 8 $8.00 $1 coins 14 $350.00",
    "$50 2 $100.00 Halves 9 $4.50 Halves 15 $150.00",
    "$20 3 $60.00 Quarters 10 $2.50 Quarters 16 $160.00",
    "$10 4 $40.00 Dimes 11 $1.10 Dimes 17 $85.00",
    "$5 5 $25.00 Nickels 12 $0.60 Nickels 18 $36.00",
    "$2 6 $12.00 Pennies 13 $0.13 Pennies 19 $9.50",
    "$1 7 $7.00",
  ]
  expect screen.contains("Counted $1,151.33")
}

test "any amount is entered to the cent, whether it's typed or pasted" (amount: Amount) {
  if amount == 0 { return }
  sign = if amount < 0 { "-" } else { "" }
  digits = "{amount.units.abs() / 100}.{(amount.units.abs() % 100).zero_pad(2)}"
  register = after(to_sales + "{sign}{digits}c" + pasted("{sign}${digits},cash"))
  expect register.form.day.sales == [card(amount), cash(amount)]
}

// Each sort of place where a number is typed, the keys that reach it, and the characters that are
// still keys there once something has been typed.
table Field  | keys: Str            | shortcuts: Str {
  opening    | "150\r\x1b[A"        | ""
  target     | "150\r"              | ""
  terminal   | to_terminal          | ""
  count      | to_count             | ""
  new_payout | to_payouts           | ""
  old_payout | "150\t\t5\r\r\x1b[A" | ""
  new_sale   | to_sales             | "c"
  old_sale   | "150\t\t\t5\r\x1b[A" | ""
}

const keyboard: List<Char> = List.filled_by(95, at => Char(u8(32 + at)))

// A character that's pressed between two digits is kept, so the digits are never read as 12.
fn check_typing(field: Field, char: Char) {
  if char.is_unsafe_to_print() or field.shortcuts.char_list().has(char) { return }
  var register = after(field.keys)
  before = copy register.form
  register.press("1{char}2")
  expect register.form.typed == "1{char}2"

  register.press("\r")
  if char.is_digit() or (char == '.' and field != :count) {
    expect register.form.notice == ""
  } else {
    expect register.form.notice != "" and register.form.typed == "1{char}2"
    expect register.form.day == before.day and register.form.target() == before.target()
  }
}

test "every character on the keyboard is typed into every field, and only numbers are entered" {
  field = each(Field.all)
  for char in keyboard { check_typing(field, char) }
}

test "so is any other character" (field: Field, char: Char) { check_typing(field, char) }

test "a correction that's refused leaves its entry as it was" {
  (keys, typed) = each(
    (back + up, "0"),
    (back + up, "-5"),
    (back + up, "1,5"),
    (up, "0"),
    (up, "1.234"),
    (up, "1000000000"),
  )
  key = each("\r", "\t", up, " ", pasted("1 cash"))
  register = after(short_day + keys + typed + key)
  expect register.form.day == after(short_day).form.day
  expect register.form.typed == if key == " " { "{typed} " } else { typed }
}

test "a paste waits for the amount that's being typed" {
  register = after(to_sales + "7" + pasted("1 cash"))
  expect register.form.day.sales == [] and register.screen.contains("Add that amount to the list")
}

test "the first difference outlasts later corrections, and goes if they're all undone" {
  var register = after(to_result + "{back}1\r\t{back}2\r\t")
  expect register.screen.contains("is $13.00 short")
    and register.screen.contains("At first: $10.00 short.")
  register.press("{back}{up}x{up}x\t")
  expect register.screen.contains("is $10.00 short") and not register.screen.contains("At first")
}

test "the deposit step keeps what the plan asks for" {
  day = Day { opening: 20, counted: Tally.of([(:five, 4), (:one, 20)]) }
  screen = after(keys_for(day) + "\ty\t", "3 $5 notes").screen
  expect screen.lines().map(plain_words).has("$5 notes 4 3 1 $5.00")
}

test "a long order can be read to its end, and not under the deposit table's headings" {
  // The $100 notes are spare. They pay for the first five lines, and leave the rest unmet.
  plan = """
    1000 $50 notes
    1 $20 notes
    1 $10 notes
    1 $5 notes
    1 $2 notes
    9999 $1 coins
    9999 halves
    9999 quarters
    9999 dimes
    9999 nickels
    9999 pennies
    9999 $1 notes
    """
  day = each(
    Day { opening: 50_100, counted: Tally.of([(:hundred, 501)]) },
    Day {
      opening: 50_138.41,
      counted: Tally { counts: [501, 0, 0, 0, 0, 0, 0, 0, 0, 0, 0, 0, 0, 2, 2, 2, 2, 2, 2] },
    },
    Day { opening: 0, counted: Tally { counts: [1; 19] } },
  )
  var register = after(keys_for(day) + "\ty\t", plan), seen = Set<Text>()
  closeout = copy register.result()
  expect register.screen.contains("Up and Down show the rest.")
  for _ in 0..40 {
    for line in without_bars(register.screen).lines() { seen.add(line.trim()) }
    expect register.screen.contains("Keep  Remove")
      == register.screen.lines().any(line => is_deposit_row(line))
    register.press(down)
  }

  split = closeout.split
  for line in slip.instructions(split)
      + slip.split_table(split)
      + slip.change_order(closeout.order) {
    expect seen.has(line.trim())
  }
}

// Only the deposit table's rows end in an amount.
fn is_deposit_row(line: Str) -> Bool {
  without_bars(line).words().list().last() is some(word)
    and read_amount(word) is not none
    and word.starts_with("$")
}

// The card terminal's total

fn Register.terminal_field(self) -> Text {
  [value] = lines_like("Card terminal's total_optional", @screen) else panic("it isn't shown")
  value.trim()
}

test "the terminal's total is blank until it's typed, and may be zero or negative" {
  (typed, shown) = each(("", ""), ("26.75", "$26.75"), ("0", "$0.00"), ("-$12", "-$12.00"))
  register = after(to_terminal + typed + up)
  expect register.terminal_field() == shown
  expect register.form.day == Day { opening: 150, terminal_total: read_amount(typed) }
  expect register.form.target() == 150
  expect after(to_terminal + typed + "\r").form.step == :count
}

test "the terminal's total is refused like any other amount" {
  typed = each("1,200", "12.345", "1000000000", "-1000000000")
  register = after(to_terminal + typed + each("\r", "\t", up))
  expect register.form.day.terminal_total is none and register.terminal_field() == "{typed}_"
  expect register.screen.contains("Type dollars and cents")
}

test "x blanks the terminal's total, once what was typed over it is dropped" {
  typing = each("", "5{backspace}", "1,2\r{escape}")
  register = after(to_terminal + "10\r{back}{down}{down}" + typing + "x")
  expect register.terminal_field() == "" and register.form == after(to_terminal).form
  expect register.screen.contains("x blank")
}

test "x on another row leaves the terminal's total alone" {
  register = after(to_terminal + "10" + each(up, up + up, "\r\r\r") + "x")
  expect register.form.day.terminal_total == 10 and register.form.typed == "x"
}

test "quitting asks first if only the terminal's total has been entered" {
  register = after("\r\r0{up}" + each("q", "\x03"))
  expect not register.session.has_quit() and register.screen.contains("Quit without a slip?")
}

// Goes back from the result, presses the keys on the terminal's total, and returns to the result.
fn Register.change_terminal_total(edit self, keys: Str) {
  @press(back.repeat(4) + down + down + keys + "\t".repeat(4))
}

test "changing the terminal's total after the reveal counts as changing the entries" {
  (first, second) = each(("7", "x"), ("x", "0"), ("7", "7.01"))
  var register = after("\r\r{first}{up}{up}" + to_result)
  shown = copy register.screen
  register.change_terminal_total(second)
  expect register.screen.contains("At first: $10.00 short.")
  register.change_terminal_total(first)
  expect register.screen == shown and not shown.contains("At first")
}

test "the line about card sales is for the entries as they stand" (
  sketch: Sketch,
  blunder: Blunder,
  totals: (i32, i32),
) {
  (mistaken, correction) = sketch.with_blunder(blunder)
  var day = Day { ..mistaken, terminal_total: Usd.units(totals.0) }
  var register = after(keys_for(day) + "\ty")
  check_card_line(register.screen, day)

  register.correct(correction)
  day = corrected(day, correction)
  check_card_line(register.screen, day)

  register.change_terminal_total("{Usd.units(totals.1)}")
  check_card_line(register.screen, Day { ..day, terminal_total: Usd.units(totals.1) })

  register.change_terminal_total("x")
  check_card_line(register.screen, Day { ..day, terminal_total: none })
}

test "a line about card sales that's too long for the screen is wrapped" {
  day = Day { sales: List.filled(20, card(999_999_999.99)), terminal_total: -999_999_999.99 }
  expect plain_words(after(keys_for(day) + "\ty").screen)
    .contains("Card sales are $19,999,999,999.80, and the terminal has $20,999,999,999.79 less.")
}

// Stray keys in the middle of typing

const delete = "\x1b[3~"

// Cash sales of 5, 6 and 7, with the first selected.
const on_first_sale = to_sales + "5\r6\r7\r" + up.repeat(3)

test "a mistyped correction of a sale is refused, and changes no sale" {
  var register = after(on_first_sale + each("12 50", "2x4") + "\r")
  expect register.screen.contains("Type dollars and cents")
  register.press(escape)
  expect register.form.day.sales == [cash(5), cash(6), cash(7)]
}

test "Delete waits until nothing is typed, and then it, Space and x work" {
  var register = after(on_first_sale + "12{delete}\r")
  expect register.form.day.sales == [cash(12), cash(6), cash(7)]
  register.press(up + " ")
  expect register.form.day.sales == [card(12), cash(6), cash(7)]
  register.press(each("x", delete))
  expect register.form.day.sales == [cash(6), cash(7)]
}

test "a mistyped correction of a payout is refused, and changes no payout" {
  var register = after(to_payouts + "5\r\r6\r\r{up}{up}2x4\r")
  expect register.screen.contains("Type dollars and cents")
  register.press(escape)
  expect register.form.day.payouts.map(payout => payout.amount) == [5, 6]
}

test "a mistyped correction of the terminal's total is refused, and doesn't blank it" {
  var register = after(to_terminal + "10{up}{down}2x4\r")
  expect register.screen.contains("Type dollars and cents")
  register.press(escape)
  expect register.terminal_field() == "$10.00"
  register.press("x")
  expect register.terminal_field() == ""
}

fn Register.is_asked_to_quit(self) -> Bool { @screen.contains("Quit without a slip?") }

// The keys that the last line lists, by their names there.
fn Register.listed_keys(self) -> List<Text> {
  cells(@screen.lines()[23]).map(help => Text(help.cut(' ').0))
}

test "a payout's reason that's typed too early doesn't quit" {
  var register = after(to_count + "\r\r7\r\r3\t12 quarterly fee")
  expect not register.session.has_quit() and not register.is_asked_to_quit()
  expect not register.listed_keys().has("q")
  register.press("\r")
  expect register.screen.contains("Type dollars and cents")

  register.press(escape + "q")
  expect register.is_asked_to_quit()
  register.press("uarterly fee")
  expect not register.session.has_quit() and register.form.typed == "arterly fee"

  register.press(escape)
  expect register.form.day.counted.total() == 155 and register.listed_keys().has("q")
  register.press("qy")
  expect register.session.has_quit()
}

test "after any keys, a stray character on a row that holds typing is only typed" (
  field: Field,
  keys: List<Key>,
  stray: Char,
) {
  var register = after(field.keys)
  for key in keys.first_items(20) + [Key.digit] {
    register.press(key.sends)
    if register.form.typed == "" or register.form.question is not none { continue }
    listed = register.listed_keys()
    expect not listed.has("space") and listed.all(name => name.size > 1 or name == "c")
    for char in "qyx ".char_list() + [stray] {
      if char.is_unsafe_to_print() or listed.has("{char}") { continue }
      var tried = copy register, wanted = copy register.form
      tried.press("{char}")
      wanted.type_char(char)
      expect tried.form == wanted and not tried.session.has_quit()
    }
  }
}

fn check_going_on(register: Register, char: Char) {
  if char == 'y' or char.is_unsafe_to_print() { return }
  var tried = copy register
  tried.press("\x03{char}")
  expect not tried.session.has_quit()
  expect tried.form == register.form and tried.styled == register.styled
}

test "at the question about quitting, every character but y goes on, and does nothing else" {
  register = after(
    each(
      to_count,
      to_count + "1",
      on_first_sale,
      to_payouts + "5\rmi",
      short_day + "\t",
      to_result + "\t",
    )
  )
  for char in keyboard { check_going_on(register, char) }
}

test "so does any other character" (field: Field, char: Char) {
  check_going_on(after(field.keys), char)
}

test "Ctrl-C still asks about quitting while a row holds typing" {
  var register = after(each(Field.all).keys + "1\x03")
  expect register.is_asked_to_quit()
  register.press(each("y", "\x03"))
  expect register.session.has_quit()
}
