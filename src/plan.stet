// The least that the owner wants of each note and coin in the starting change.
import unicode
import ./cash { Piece, Tally }
import ./money { Usd }

const max_count = 9999

// A coin's count covers its loose and rolled coins together.
pub data Need { piece: Piece, count: Size }

pub fn Need.missing_from(self, change: Tally) -> Int { max(@count - change.with_rolled(@piece), 0) }

// The most important need comes first. Having no plan is the same as having one with no needs.
pub data Plan { needs: List<Need> = [] }

pub table Problem | message: LogLine {
  not_a_line      | "should be a count, a space and a name, like \"40 $1 notes\" or \"80 quarters\""
  not_a_count     | "should begin with a count from 1 to 9999, in plain digits"
  not_a_name      | "should name notes or loose coins as the slip does, like \"$1 notes\" or \"dimes\""
  repeated        | "repeats the name on an earlier line"
}

pub data BadLine { number: Size, problem: Problem }

pub fn Plan.read(text: Str) -> Plan {
  var needs = List<Need>()
  for at, line in text.lines() {
    trimmed = unicode.trim(line)
    if trimmed.is_empty() { continue }
    need = read_need(trimmed, needs) catch problem { fail BadLine { number: at + 1, problem } }
    needs.push(need)
  }

  Plan { needs }
}

fn read_need(line: Str, earlier: [Need]) -> Need {
  (digits, some(name)) = line.cut(' ') else fail Problem.not_a_line
  count = digits.parse_digits(10) else fail Problem.not_a_count
  if not (1 <= count <= max_count) { fail Problem.not_a_count }
  piece = Piece.all.first_where(named => named.kind != :roll and named.plural() == name)
    else fail Problem.not_a_name
  if earlier.any(need => need.piece == piece) { fail Problem.repeated }
  Need { piece, count }
}

pub fn Plan.is_empty(self) -> Bool { @needs.is_empty() }

pub fn Plan.is_met_by(self, change: Tally) -> Bool {
  @needs.all(need => need.missing_from(change) == 0)
}

pub fn Plan.value(self) -> Usd { @needs.sum(need => need.piece.value * need.count) }
