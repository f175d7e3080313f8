// The record of a closeout that was left after the reveal. It has no deposit, starting change or
// suggestions, so that nobody takes it for a slip.
import ./balance { Balance }
import ./slip

pub fn text(balance: Balance, left_at: Str) -> Text { slip.page(sections(balance, left_at)) }

fn sections(balance: Balance, left_at: Str) -> List<List<Text>> {
  // Whoever reads the record learns of the difference, and of any change to the entries.
  claim result.any(lines => lines.has(balance.verdict()))
  claim if balance.change_warning() is some(warning) { result.any(lines => lines.has(warning)) }

  [["UNFINISHED CLOSEOUT", left_at], slip.amounts(balance), slip.difference(balance)]
}
