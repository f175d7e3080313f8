# Notes

## Open questions
- **Which currency?** The spec says "cent" and no more. The form counts US notes, coins and standard rolls.
- **May a roll be opened?** Yes, since the drawer then "allows" the target, but only if the target can't be hit with every roll sealed. Kept and removed add up to the count in coins, and the slip says which rolls to open.
- **What if the target can't be hit?** The nearest possible amount is kept, the lower one on a tie, and the slip says by how much it misses.
- **May entries change once the expected cash is shown?** Yes, or a suggested mistake couldn't be mended. The slip then says so, and gives the first difference too.

## Rules that must always hold
1. I can't see the expected cash, or the difference, until I've entered the count, the payouts and the sales.
2. For every denomination, the pieces that I keep and the pieces that I remove add up to what I counted.
3. Tomorrow's starting change is exactly its target whenever the drawer allows it.
4. If I mend the mistake that a suggestion names, the drawer balances to the cent.
5. A slip never replaces an earlier one, and I'm told if it wasn't saved.
