# Notes

## Open questions
- **Which currency?** The spec says "cent" and no more. The form counts US notes, coins and standard rolls.
- **May a roll be opened?** Yes, since the drawer then "allows" the target, but only if leaving it sealed would miss the target by more, with the other rolls as the slip has them. If different rolls would do, the larger coins stay sealed, so 75 cents can open the dimes and the pennies where the quarters alone would do. Should it open the fewest rolls instead? Kept and removed then add up to the count in coins, and the slip says which rolls to open.
- **What if the target can't be hit?** The nearest possible amount is kept, and the slip says by how much it misses. A tie goes to the amount that leaves a roll sealed, and otherwise to the lower.
- **May entries change once the expected cash is shown?** Yes, or a suggested mistake couldn't be mended. The slip then says so, and gives the first difference too. Quitting and starting again leaves no such trace, since nothing is saved but the slip. Should it?
- **Should unusual pieces stay only as a last resort?** Today $2 notes, $1 coins and halves can stay although the usual pieces would make the target. From fifteen $10, fifty $2 and ten $1 notes, $150 keeps eleven tens, fifteen twos and the ones. The alternative is fourteen tens and the ones.
- **Should a skipped row be suggested?** For a sort that was counted as 0, only one missed piece is suggested, so two overlooked $50 notes aren't. Looking for more would add several guesses to every round difference.
- **What of a recount just over 999,999?** It's suggested, since it matches to the cent, but it can't be entered. The alternative is to say that nothing matches.
- **Should unfinished entries be saved?** A second Ctrl-C, a signal or a closed terminal loses them all. And a folder that can't be written to is only found out at the end, when the slip is printed instead.

## Rules that must always hold
1. I can't see the expected cash, or the difference, until I've entered the count, the payouts and the sales.
2. For every denomination, the pieces that I keep and the pieces that I remove add up to what I counted.
3. Tomorrow's starting change is exactly its target whenever the drawer allows it.
4. If I mend the mistake that a suggestion names, the drawer balances to the cent.
5. A slip never replaces an earlier one, and I'm told if it wasn't saved.

## Other rules
- The opening cash has to be typed, even if it's 0. A count that's skipped is 0.
- To keep totals from overflowing, a count is at most 999,999, and an amount is under a billion dollars. A payout is positive, and a sale isn't zero.
- A character that isn't listed as a key is typed into the field, so a stray one gets the entry refused. An amount may have a dollar sign, but one with a comma, a space or more than two decimal places is refused. So is a whole paste, if any line of it is wrong.
- A suggestion is always a single mistake. In order, they are: a sale with the wrong tender, a sale that repeats the one before it, a payout that's listed twice or wasn't paid, one piece miscounted, one piece counted as another of its kind, two or three of a piece miscounted, two neighboring digits swapped in a sale or a payout (even 05.00 for 50.00), and last, for a sort that was counted as 0, one piece that was missed or was counted as another of its kind.
- Entries that are alike share one suggestion, which lists the first five by number.
- The starting change aims for 16% in $10 notes, 28% each in $5 and $1 notes, and the rest in quarters, dimes, nickels and pennies. Other pieces fill in when the drawer is low on those.
- Changing only tomorrow's target doesn't count as changing the entries.
- A slip is named for the local date when it's written, with -2, -3 and so on if that name is taken. If it can't be saved, it's still printed.
- Quitting asks first if anything has been entered. A second Ctrl-C or a signal doesn't ask.
- The exit code is 0 if a slip was saved, 2 for a wrong command line, 130 after a Ctrl-C that ends the program, and otherwise 1.
