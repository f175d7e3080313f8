// Nothing gives the expected cash away before the reveal.
import extra/tui
import /src/cash { Tally }
import /src/cashier { card_sale, cash_sale, excess_cents }
import /src/day { Day, Payout }
import /src/money { Amount, Usd, dollars }
import ./register {
  Key, Register, after, back, backspace, busy_day, down, keys_for, to_count, to_payouts,
  to_terminal, up,
}

test "the expected cash is revealed only after the last step, and a yes" {
  var register = after(busy_day + "y")
  expect register.form.closeout is none
  register.press(backspace + "\t")
  expect register.screen.contains("You've counted $168.25, with 1 payout and 3")
  register.press("\r\tn")
  expect register.form.step == :sales and not register.screen.contains("178.25")
  register.press("\ty")
  expect register.screen.contains("Expected cash            $178.25")
}

test "no keys get around the question about revealing, or break the form" (keys: List<Key>) {
  var register = after(each("", to_terminal, to_count, to_payouts, busy_day)), has_agreed = false
  for key in keys.first_items(60) {
    if key is :yes and register.screen.contains("Reveal the expected cash?") { has_agreed = true }
    register.press(key.sends)
    expect has_agreed
      or not ["Expected cash", "The drawer", "178.25"].any(text => register.screen.contains(text))
  }
}

// These tests look for a leak without knowing its wording. They press the same keys on registers
// that differ in one entry, so that one balances, one is short and one is over. Apart from that
// entry itself, their screens have to be the same, down to the colors.
type Secret = opening | payout | sale

type World { register: Register, secret: Text }

fn World.new(secret: Secret, more: Usd, terminal_total: Amount?) -> World {
  var day = Day {
    opening: 5432.10,
    counted: Tally.of([(:hundred, 65), (:ten, 3), (:dime, 3), (:penny, 1)]),
    payouts: [Payout { amount: 3345.61, reason: "rent" }, Payout { amount: 20, reason: "ice" }],
    sales: [cash_sale(2), cash_sale(4456.82), card_sale(8), cash_sale(5)],
    terminal_total,
  }

  expect excess_cents(day) == 0
  edit amount = match secret {
    :opening => day.opening
    :payout => day.payouts[0].amount
    :sale => day.sales[1].amount
  }

  amount += more
  shown = dollars(amount)
  World { register: after(keys_for(day)), secret: shown }
}

fn World.seen(self) -> List<List<tui.Run>> {
  @register.styled.map(line => line.map(run => tui.Run {
    ..run,
    text: run.text.replace(@secret, "$?,???.??"),
  }))
}

type Worlds { all: List<World> }

// A simple mistake explains the $10, and none explains the other.
fn Worlds.new(secret: Secret, has_terminal_total: Bool) -> Worlds {
  // The terminal has $10 more than the card sales, which matches in some worlds and not in others.
  total: Amount? = if has_terminal_total { 18 } else { none }
  changes: List<Usd> = [0, 10, -1111.37]
  Worlds { all: changes.map(more => World.new(secret, more, total)) }
}

fn Worlds.press(edit self, keys: Str) {
  for edit world in @all { world.register.press(keys) }
  for world in @all {
    expect world.register.form.closeout is none and world.seen() == @all[0].seen()
  }
}

// Every key that the screen listens for but a yes, so that a key that's added later is tried too.
// The session can't list what's typed or pasted.
fn Worlds.events(self) -> List<tui.Event> {
  events =
    @all[0].register.session.active_events().filter(event => event is not :key(:char('y'), _))
  typing = "0123456789.,-$z".char_list().map(char => tui.Event.key(:char(char), :plain))
  events + typing + [tui.Event.paste("3 cash"), tui.Event.paste("what?")]
}

fn Worlds.send(edit self, event: tui.Event) {
  for edit world in @all { world.register.session.send_event(event) }
  @press("")
}

test "no key on any page or dialog before the reveal shows what the entries add up to" {
  var worlds = Worlds.new(each(Secret.all), each(false, true))
  worlds.press(
    each(
      "",
      up.repeat(3),
      "\t",
      "q",
      back,
      back + up + up,
      back + "5\r",
      back.repeat(2),
      back.repeat(3),
      back.repeat(3) + down + down,
    )
  )
  for event in worlds.events() {
    var tried = copy worlds
    tried.send(event)
  }
}

test "no run of keys before the reveal shows what the entries add up to" (
  secret: Secret,
  has_terminal_total: Bool,
  steps_back: u8,
  choices: List<u8>,
) {
  var worlds = Worlds.new(secret, has_terminal_total)
  worlds.press(back.repeat(steps_back % 4))
  for choice in choices.first_items(40) {
    events = worlds.events()
    worlds.send(events[choice % events.size])
  }
}
