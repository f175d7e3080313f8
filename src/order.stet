// The swap at the safe that buys what the starting change lacks, with the notes that it can spare.
import ./cash { Piece, Tally, cents_in, is_within }
import ./exact
import ./plan { Need, Plan }
import ./priority

pub type Order {
  pub readonly plan: Plan,
  // The starting change before the swap.
  pub readonly kept: Tally,
  pub readonly given: Tally,
  pub readonly received: Tally,
}
  claim cents_in(@given) == cents_in(@received)
  claim is_spare(@given, @kept, @plan)

// Whether `notes` has only kept notes, and leaves the plan all of those that it needs.
spec fn is_spare(notes: Tally, kept: Tally, plan: Plan) -> Bool {
  is_within(notes, kept)
    and (every piece: Piece { piece.kind is :note or notes.get(piece) == 0 })
    and every need in plan.needs {
      notes.get(need.piece) == 0 or kept.get(need.piece) - notes.get(need.piece) >= need.count
    }
}

pub fn Order.new(kept: Tally, plan: Plan) -> Order {
  claim result.kept == kept and result.plan == plan

  spare = spare_notes(kept, plan)
  bought = purchases(kept, plan, spare.total().units)
  given = payment(spare, bought.total().units)
  prove cents_in(given) % 50 == 0
  received = bought.plus(refund(given.total().units - bought.total().units))
  Order { plan, kept, given, received }
}

fn spare_notes(kept: Tally, plan: Plan) -> Tally {
  claim is_spare(result, kept, plan)

  var spare = Tally {}
  for piece in Piece.all {
    if piece.kind is :note { spare.set(piece, kept.get(piece)) }
  }

  for need in plan.needs {
    spare.set(need.piece, max(spare.get(need.piece) - need.count, 0))
  }

  spare
}

// What's missing, in the plan's order, as far as the budget goes.
fn purchases(kept: Tally, plan: Plan, budget_cents: Size) -> Tally {
  claim cents_in(result) <= budget_cents and cents_in(result) % 50 == 0

  var bought = Tally {}, left = budget_cents
  for need in plan.needs {
    invariant left >= 0 and cents_in(bought) + left == budget_cents and cents_in(bought) % 50 == 0

    // The safe has coins only in rolls.
    (piece, wanted) = match need.piece.coin() {
      some(coin) => (coin.roll, need.missing_from(kept).ceil_div(coin.per_roll))
      none => (need.piece, need.missing_from(kept))
    }

    count = min(wanted, left / piece.value.units)
    bought.add(piece, count)
    left -= count * piece.value.units
  }

  bought
}

// The notes with the smallest total that pays the cost, and the largest ones on a tie.
fn payment(spare: Tally, cost_cents: Size) -> Tally {
  proved require cost_cents <= cents_in(spare)
  claim is_within(result, spare) and cents_in(result) >= cost_cents

  // Notes are worth whole dollars. Some total is within one note of the cost, so this soon ends.
  var cents = cost_cents.round_up(100)
  loop {
    if exact.find_way(spare, Tally {}, cents) is some(way) {
      // That's a plan that wants every one of the largest note, then of the next, and so on.
      needs = Piece.all.map(piece => Need { piece, count: spare.get(piece) })
      return priority.best_way(spare, way, needs).whole
    }

    cents += 100
  }
}

// Every note and roll is worth a multiple of 50 cents, and so is whatever is overpaid.
fn refund(cents: Size) -> Tally {
  proved require cents % 50 == 0
  claim cents_in(result) == cents

  Tally.of([(:one, cents / 100), (:penny_roll, cents % 100 / 50)])
}

// Each of the plan's lines that's unmet after the swap, and how many it still lacks.
pub fn Order.unmet(self) -> List<(Need, Int)> {
  after = @kept.minus(@given).plus(@received)
  @plan.needs.map(need => (need, need.missing_from(after))).filter(((_, missing)) => missing > 0)
}
