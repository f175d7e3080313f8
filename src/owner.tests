// A slow model of the change plan, written from the owner's words. Like src/cashier.tests, it has
// its own arithmetic and names, so it can't share the program's slips.
import ./cash { Piece, Tally }
import ./cashier { blanks, cells, cents_of, piece_named, read_cents, read_number, worth }
import ./plan { Need }

fn roll_of(piece: Piece) -> Piece? {
  Piece.all.first_where(roll => worth(roll).0 == "rolls of {worth(piece).0}")
}

// How many of a note or coin there are, loose and rolled together.
pub fn held(tally: Tally, piece: Piece) -> Int {
  roll = roll_of(piece) else return tally.get(piece)
  tally.get(piece) + tally.get(roll) * cents_of(roll) / cents_of(piece)
}

pub fn cents_held(tally: Tally) -> Int {
  Piece.all.sum(piece => tally.get(piece) * cents_of(piece))
}

// How much of its count each line gets. Lists compare from the front, as a plan's lines do.
pub fn served(tally: Tally, needs: [Need]) -> List<Int> {
  needs.map(need => min(held(tally, need.piece), need.count))
}

// Every choice of pieces from the drawer.
pub fn every_part(drawer: Tally) -> List<Tally> {
  var parts: List<Tally> = [Tally {}]
  for piece in Piece.all {
    if drawer.get(piece) == 0 { continue }
    parts = parts.flat_map(part => List.filled_by(drawer.get(piece) + 1, count => {
      var more = part
      more.set(piece, count)
      more
    }))
  }

  parts
}

pub fn best_served(drawer: Tally, cents: Int, needs: [Need]) -> List<Int> {
  ways = every_part(drawer).filter(part => cents_held(part) == cents)
  ways.map(way => served(way, needs)).max() else panic("the drawer can't make {cents} cents")
}

// What the change order gives, and what it gets.
pub fn plain_order(kept: Tally, needs: [Need]) -> (Tally, Tally) {
  var spare = Tally {}, got = Tally {}
  for piece in Piece.all {
    planned = needs.first_where(need => need.piece == piece)?.count else 0
    if worth(piece).0.ends_with("notes") and kept.get(piece) > planned {
      spare.set(piece, kept.get(piece) - planned)
    }
  }

  for need in needs {
    piece = roll_of(need.piece) else need.piece
    while held(kept, need.piece) + held(got, need.piece) < need.count
        and cents_held(got) + cents_of(piece) <= cents_held(spare) {
      got.set(piece, got.get(piece) + 1)
    }
  }

  enough = every_part(spare).filter(part => cents_held(part) >= cents_held(got))
  given = enough.min_by(part => (cents_held(part), part.counts.map(count => -count)))
    else panic("all of the spare notes are enough")
  for piece in [Piece.one, Piece.penny_roll] {
    while cents_held(got) + cents_of(piece) <= cents_held(given) {
      got.set(piece, got.get(piece) + 1)
    }
  }

  (given, got)
}

// Does what the lines about the order say to the starting change. That has to be the order above,
// and leave just what they say is missing.
pub fn follow_order(lines: [Text], kept: Tally, needs: [Need]) {
  if needs.all(need => held(kept, need.piece) >= need.count) {
    expect lines == if needs.is_empty() { [] } else { ["The starting change meets the plan."] }
    return
  }

  var after = kept, at = 0
  (given, got) = plain_order(kept, needs)
  if got != Tally {} {
    [amount] = blanks("Change order: swap _ of the starting change at the safe.", lines[0])
      else panic("it begins with {lines[0]}")
    expect read_cents(amount) == cents_held(given) and cells(lines[1]) == ["Give", "Get"]
    at = 2
  }

  for piece in Piece.all {
    if given.get(piece) + got.get(piece) == 0 { continue }
    [name, give, get] = cells(lines[at]) else panic("it's unknown: {lines[at]}")
    expect (piece_named(name), read_number(give), read_number(get))
      == (piece, given.get(piece), got.get(piece))
    after.set(piece, kept.get(piece) - read_number(give) + read_number(get))
    at += 1
  }

  expect cents_held(after) == cents_held(kept)
  expect lines[at..].map(line => read_missing(line))
    == needs
      .filter(need => held(after, need.piece) < need.count)
      .map(need => (need, need.count - held(after, need.piece)))
}

fn read_missing(line: Str) -> (Need, Int) {
  [missing, count, name] =
    blanks("Still missing _ of the plan's _ _.", line) else panic("it's unknown: {line}")
  (Need { piece: piece_named(name), count: read_number(count) }, read_number(missing))
}

// Drawn drawers and plans

type Few = Int where 0 <= it <= 4
type Count = Int where 1 <= it <= 120

// Pieces that are near in value can stand in for each other, so a plan has choices to make.
table Range | pieces: [Piece; 5] {
  large     | [:hundred, :fifty, :dollar_roll, :twenty, :ten]
  notes     | [:fifty, :twenty, :five, :two, :one]
  middle    | [:ten, :five, :two, :one, :quarter_roll]
  rolls     | [:five, :dime_roll, :nickel_roll, :two, :dollar]
  small     | [:one, :half, :quarter, :dime, :penny_roll]
  tiny      | [:quarter, :dime, :nickel, :penny, :penny_roll]
}

data Line { stack: Few, few: Few, many: Count? }
type Lines = List<Line> where it.size <= 4

// `lacking` is a line for a piece that the drawer may not have at all.
pub data Till { range: Range, counts: [Few; 5], lines: Lines, lacking: (Piece, Count)? }

pub fn Till.drawer(self) -> Tally {
  Tally.of(List.filled_by(5, at => (@range.pieces[at], Size(@counts[at]))))
}

pub fn Till.needs(self) -> List<Need> {
  var lines = @lines.map(line => (@range.pieces[line.stack], line.many else (line.few + 1)))
  if @lacking is some((piece, count)) { lines.insert(lines.size / 2, (piece, count)) }
  var needs = List<Need>()
  for (piece, count) in lines {
    loose = piece_named(worth(piece).0.trim_prefix("rolls of "))
    if not needs.any(need => need.piece == loose) { needs.push(Need { piece: loose, count }) }
  }

  needs
}
