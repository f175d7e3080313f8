# Notes

## Open questions
- **Should a drawer that isn't low avoid odd pieces with a plan too?** The rule is only for having no plan. If the mix without a plan meets the whole plan, it stays, and so has none. Otherwise what the plan doesn't need is chosen by the shares alone, and can still have a roll of $1 coins that the usual pieces could replace.

## Rules that must always hold
1. I can't see the expected cash, or the difference, until I've entered the count, the payouts and the sales. Nothing on the screen or in a file gives it away before the reveal.
2. For every denomination, the pieces that I keep and the pieces that I remove add up to what I counted.
3. Tomorrow's starting change is exactly its target whenever the drawer allows it.
4. If I mend the mistake that a suggestion names, the drawer balances to the cent.
5. No slip or record ever replaces an earlier file, and I'm told if it wasn't saved.
6. Once the expected cash has been shown, ending by `q`, a second Ctrl-C, SIGTERM or a closed terminal leaves a record, or tells me that it couldn't.
7. A change order gets exactly the value that it gives, and gives only kept notes that the plan doesn't need.
8. No plan changes the amount that's kept or deposited, so the starting change is still exact whenever the drawer allows it.
9. The line about card sales is right to the cent, for the entries as they stand.
10. The terminal's total never changes the expected cash, the difference, the deposit or the change order.
11. While I'm typing on a row, no stray character removes, switches or blanks an entry, or quits.
12. Once `w` is taken, the slip is saved or I'm told that it wasn't, short of a forced kill or a power loss.
13. A suggested gap is never more than the listed sales could account for.

## Other rules
- The form counts US notes, coins and standard rolls.
- The opening cash has to be typed, even if it's 0. A count that's skipped is 0.
- To keep totals from overflowing, a count is at most 999,999, and an amount is under a billion dollars. A payout is positive, and a sale isn't zero.
- A character that isn't listed as a key is typed into the field, so a stray one gets the entry refused. An amount may have a dollar sign, but one with a comma, a space or more than two decimal places is refused. So is a whole paste, if any line of it is wrong.
- The card terminal's total may be zero or negative, and zero isn't blank.
- A gap between the card sales and the terminal's total is suggested only if the drawer is short by exactly what the terminal has more, or over by exactly what it has less, and the list has enough to account for it. One that's only part of the difference isn't suggested, and one that matches needs no set of sales that adds up to it exactly. It comes first, and its words say "sales" even if refunds made the gap.
- Every other suggestion is a single mistake. In order, they are: a sale with the wrong tender, a sale that repeats the one before it, a payout that's listed twice or wasn't paid, one piece miscounted, one piece counted as another of its kind, two or three of a piece miscounted, two neighboring digits swapped in a sale or a payout (even 05.00 for 50.00), and last, for a sort that was counted as 0, one piece that was missed or was counted as another of its kind.
- A sort that was counted as 0 gets a suggestion of one piece only. A recount just over 999,999 may be suggested, though it can't be entered.
- Entries that are alike share one suggestion, which lists the first five by number.
- The starting change aims for 16% in $10 notes, 28% each in $5 and $1 notes, and the rest in quarters, dimes, nickels and pennies. Other pieces may fill in when the drawer is low, even if the usual ones would make the target.
- A drawer isn't low if it holds at least 16% of the target in $10 notes, and 28% each in $5 notes, in $1 notes, and in those four coins together, loose or rolled. With no plan, it then keeps only those pieces, whenever they can make the amount without opening another roll.
- A plan chooses only among the ways to keep the same amount with the same rolls opened. Each line, in order, gets as much of its count as it can without taking from an earlier one's. The rest of the amount aims for the usual shares, even where keeping a spare note would have paid for more of the order. If the usual mix meets the whole plan already, it stays as it is.
- A plan's names are spelled as on the slip, in lower case, after exactly one space. A count may have leading zeros, and the file may begin with a byte-order mark. Line numbers count blank lines, and only the first wrong line is reported.
- A plan that's a folder, or a link that leads nowhere or out of the slip's folder, is refused as one that can't be read.
- A change order buys what the plan still lacks, in the plan's order, as far as the spare notes can pay. It gives the smallest total of them that's enough, with the largest notes on a tie, and the excess comes back in $1 notes and at most one roll of pennies. Coins are never spare, not even $1 coins.
- The counts in a change order, and in the lines about what's still missing, have commas, as the deposit table's do.
- A roll is opened only if leaving it sealed would miss the target by more, with the other rolls as the slip has them. If different rolls would do, the larger coins stay sealed, so it needn't be the fewest rolls. Kept and removed then add up to the count in coins, and the slip says which rolls to open.
- If the target can't be hit, the nearest possible amount is kept, and the slip says by how much it misses. A tie goes to the amount that leaves a roll sealed, and otherwise to the lower.
- Entries may be corrected after the reveal. The slip then says so, and gives the first difference too.
- Changing only tomorrow's target doesn't count as changing the entries. Filling in, changing or blanking the terminal's total does.
- A slip or a record is named for the local date when it's written, with -2, -3 and so on if that name is taken. Each has its own numbers. A slip that can't be saved is still printed.
- A record is saved only by a run that ends after the reveal and without `w`. It has its heading, the date and time, the five amounts, the difference and any warning about changed entries, worded as on a slip, and nothing else.
- A record is for the entries as they stand at the end, even if their result was never shown. What was typed but not entered is left out, such as a payout that's waiting for its reason.
- Anyone who can open the folder can read a record. Rule 1 is about what the current run shows and writes.
- That a slip or a record couldn't be saved is said on standard error, even if the terminal has closed.
- The 3 seconds that a slip waits for other registers are for all the names that it tries. A record waits for as long as it takes.
- A slip names the first record of its own date, if its folder has anything of that name. If the program can't tell, it says so, and writes the slip without the line. The form shows nothing from a record.
- Unfinished entries aren't brought back, and a folder that can't be written to is reported when saving.
- Quitting asks first if anything has been entered, and after the reveal it says that a record will be kept. A second Ctrl-C or a signal doesn't ask.
- The exit code is 0 if a slip was saved, 2 for a wrong command line, 130 after a Ctrl-C that ends the program, and otherwise 1. A signal ends the program by that signal, unless it comes while the slip is being saved or printed, when it's ignored. Whether a record was saved changes neither.
