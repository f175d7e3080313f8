# Notes

## Rules that must always hold
1. I can't see the expected cash, or the difference, until I've entered the count, the payouts and the sales. Nothing that this run shows or saves gives it away before the reveal.
2. For every denomination, the pieces that I keep and the pieces that I remove add up to what I counted.
3. Tomorrow's starting change is exactly its target whenever the drawer allows it, and no plan changes the amount that's kept or deposited.
4. If I mend the mistake that a suggestion names, the drawer balances to the cent. A suggested gap is never more than the listed sales could account for.
5. Once the expected cash has been shown, the closeout leaves a file, or I'm told that it couldn't, short of a forced kill or a power loss. That's a slip once `w` is taken, and a record if I end by `q`, a second Ctrl-C, SIGTERM or a closed terminal.
6. No slip or record ever replaces an earlier file.
7. A change order gets exactly the value that it gives, and gives only kept notes that the plan doesn't need.
8. The line about card sales is right to the cent, for the entries as they stand. The terminal's total never changes the expected cash, the difference, the deposit or the change order.
9. While I'm typing on a row, no stray character removes, switches or blanks an entry, or quits.

## Other rules

### Entries
- The opening cash has to be typed, even if it's 0. A count that's skipped is 0, and rolls are the standard US sizes.
- To keep totals from overflowing, a count is at most 999,999, and an amount is under a billion dollars. A payout is positive, and a sale isn't zero. The terminal's total may be zero or negative, and zero isn't blank.
- A character that isn't listed as a key is typed into the field, so a stray one gets the entry refused. While a row holds typing, that includes Space, `x` and `q`, and Delete does nothing. An amount may have a dollar sign, but one with a comma, a space or more than two decimal places is refused. So is a whole paste, if any line of it is wrong.
- Entries may be corrected after the reveal. The slip then says so, and gives the first difference too. Changing only tomorrow's target doesn't count, but filling in, changing or blanking the terminal's total does.
- Quitting asks first if anything has been entered, and after the reveal it says that a record will be kept. Any character but `y` counts as `n` there, and isn't typed. A second Ctrl-C or a signal doesn't ask.

### Suggestions
- Card sales are net of card refunds. A gap in them is suggested only if the drawer is short by exactly what the terminal has more, or over by exactly what it has less. It comes first, and its words say "sales" even if refunds made the gap.
- The list has to have enough to account for a gap, though no set of sales need add up to it exactly. When the terminal has more, the cash sales and the card refunds must together come to at least the gap, and when it has less, the card sales and the cash refunds must. Each entry counts without its sign.
- Every other suggestion is a single mistake. In order, they are: a sale with the wrong tender, a sale that repeats the one before it, a payout that's listed twice or wasn't paid, one piece miscounted, one piece counted as another of its kind, two or three of a piece miscounted, two neighboring digits swapped in a sale or a payout (even 05.00 for 50.00), and last, for a sort that was counted as 0, just one piece that was missed or was counted as another of its kind.
- A recount just over 999,999 may be suggested, though it can't be entered.
- Entries that are alike share one suggestion, which lists the first five by number.

### The starting change
- If the target can't be hit, the nearest possible amount is kept, and the slip says by how much it misses. A tie goes to the amount that leaves a roll sealed, and otherwise to the lower.
- A roll is opened only if leaving it sealed would miss the target by more, with the other rolls as the slip has them. If different rolls would do, the larger coins stay sealed, so it needn't be the fewest rolls. Kept and removed then add up to the count in coins, and the slip says which rolls to open.
- The starting change aims for 16% in $10 notes, 28% each in $5 and $1 notes, and the other 28% in quarters, dimes, nickels and pennies. Those are the usual pieces, and all others are odd.
- A drawer is low if it holds less than any of those four shares of the target, with loose and rolled coins taken together. Odd pieces may then fill in, even if the usual ones would make the target. With no plan, a drawer that isn't low keeps only usual pieces, whenever they can make the amount without opening another roll.

### The plan
- The plan is read once, before the form opens, and the Start step gives its value. If it can't be read, or has a wrong line or a repeated name, the program says so and exits. Blank lines are ignored, and an empty plan is the same as none.
- A plan's names are spelled as on the slip, in lower case, after exactly one space. A count may have leading zeros, and the file may begin with a byte-order mark. Line numbers count blank lines, and only the first wrong line is reported.
- A plan may be a link, if that stays inside the slip's folder, or inside the folder that the program was started in when the slip's folder is within that one. A plan that's any other link, a link that leads nowhere, a folder or a named pipe is refused at once, as one that can't be read.
- If the starting change without a plan would meet the whole plan, that's what is kept. Otherwise each line, in order, gets as much of its count as it can without taking from an earlier one's. The rest of the amount aims for the shares above, even where keeping a spare note would have paid for more of the order.
- A change order buys what the plan still lacks, in the plan's order, as far as the spare notes can pay, and coins come in whole rolls. It gives the smallest total of them that's enough, with the largest notes on a tie, and the excess comes back in $1 notes and at most one roll of pennies. Coins are never spare, not even $1 coins.
- After an order, the slip lists what's still missing, or says that the starting change meets the plan if nothing was. Its counts have commas.

### Slips, records and exit codes
- A slip or a record is named for the local date when it's written, with -2, -3 and so on if that name is taken. Each has its own numbers. If the time zone is unknown, the date and time are in UTC.
- A record has its heading, the date and time, the five amounts, the difference and any warning about changed entries, worded as on a slip, and nothing else. It's for the entries as they stand at the end, even if their result was never shown. What was typed but not entered is left out, such as a payout that's waiting for its reason.
- The form shows nothing from a record, but anyone who can open the folder can read one.
- A slip names the first record of its own date, if its folder has anything of that name. If the program can't tell, it says so, and writes the slip without the line. That line goes above the signatures.
- A slip's save fails if other registers hold it up for 3 seconds in all. A record waits for as long as it takes, but SIGTERM or a closed terminal becomes a forced kill if it can't be saved in 5 seconds.
- The program says where a slip or a record was saved. That it couldn't be is said on standard error, even if the terminal has closed. A folder that can't be written to isn't noticed until then.
- The exit code is 0 if a slip was saved or `--help` was given, 2 for a wrong command line, 130 after a Ctrl-C that ends the program, and otherwise 1. A signal ends the program by that signal, unless it comes while the slip is being saved or printed, when it's ignored.
