# Cash Drawer Closeout

A full-screen closing form for a cash register, in US dollars. You count the drawer and enter the payouts and the sales, and only then does it show the expected cash. It suggests simple mistakes that match any difference, picks tomorrow's starting change from what's in the drawer, and writes a deposit slip for the rest.

    stet build
    tmp/main            # saves the slip in this folder, as slip-2027-01-06.txt
    tmp/main FOLDER     # or in that one

It's laid out for a terminal of 80 by 24 or more, and the last line lists the keys.

| Step | What to do |
|-|-|
| Start | Type the opening cash, tomorrow's target if it's different, and the card terminal's total if you have it. |
| Count | Type how many there are of each note, loose coin and roll, each with Enter. |
| Payouts | Type an amount and Enter, then its reason and Enter. |
| Sales | Type an amount, then Enter for cash or `c` for card. A refund is negative. Or paste lines like `12.50 cash`. |
| Result | Read the expected cash, the difference and its possible causes. |
| Deposit | Keep and remove what it says, make any change order, and press `w` to save and print the slip. |

Tab goes to the next step, Shift-Tab goes back, and `q` quits. To correct an entry, move to it with Up and Down, and type over it. In a list, `x` or Delete removes an entry, and Space switches a sale between cash and card.

While a row holds typing that isn't entered, Space, `x` and `q` are typed like any stray character, so the entry is refused, and Delete does nothing. Esc drops the typing. At the question about quitting, any character but `y` counts as `n`, and isn't typed.

To try it, type `150` Tab, Enter Enter `7` Enter Enter `3` Tab, Tab, `5` Enter `10` Enter Tab `y`. The drawer is $10.00 short, and the first suggestion is that the $10.00 sale was really paid by card. Tab and `w` then write a slip that deposits $5.00.

Once `w` is taken, Ctrl-C, SIGTERM or a closed terminal doesn't stop the slip from being saved, or from being printed if there's still a terminal. If another register holds up the save for 3 seconds, or it fails in any other way, the program prints the slip, says that it wasn't saved, and exits with 1. A terminal that has hung can still miss the printed slip, since a SIGTERM before the printing doesn't wait long for it.

## The card terminal's total
The Start step's third field is for the card terminal's batch total. It's optional, and `x` blanks it again. It's typed like the other amounts, and may be zero or negative. Changing it after the reveal counts as changing the entries.

To try it, type `150` Enter Enter `26.75` Tab, Enter Enter `7` Enter Enter `3` Tab, Tab, `5` Enter `7.35` Enter `11.40` Enter `8` `c` Tab `y`. The Result step and the slip have this below the five amounts:

    Card sales are $8.00, and the terminal has $18.75 more.

    The drawer is $18.75 short.
    Any one of these would explain it to the cent:
    - Card sales of $18.75 in all may have been rung up as cash.

Go back and switch sales 2 and 3 to card. The drawer then balances, and the line says `Card sales are $26.75, and the terminal has the same.`

Card sales are net of card refunds. The total never changes the expected cash, the difference, the deposit or the change order, and a record doesn't have the line.

A gap is suggested as a cause only when it matches the difference to the cent, and the list has enough to account for it. When the terminal has more, the cash sales and the card refunds must together come to at least the gap. When it has less, the card sales and the cash refunds must. Each entry counts without its sign, and the form doesn't say which ones make up the gap. Cash back leaves such a gap too, and isn't suggested as a cause.

## A change plan
To have a say in the starting change, put change-plan.txt in the slip's folder. Each line is the least that you want of a note or coin, most important first:

    20 $1 notes
    40 quarters

A line is a count from 1 to 9999, a space, and one of `$100 notes`, `$50 notes`, `$20 notes`, `$10 notes`, `$5 notes`, `$2 notes`, `$1 notes`, `$1 coins`, `halves`, `quarters`, `dimes`, `nickels` and `pennies`. A coin's count covers loose and rolled together. Blank lines are ignored. The plan is read once, before the form opens. If it can't be read, or has any other line or a repeated name, the program says so and exits with 1.

The plan chooses which pieces stay, and never changes the amount or the rolls to open. The first line gets as much of its count as it can, then the second, and so on. What's still missing is bought from the safe, with kept notes that the plan doesn't need.

With the plan above, the Start step says `Change plan: $30.00`. The example day still deposits $5.00, and the Deposit step and the slip have this below the deposit table, which is from before the swap:

    Change order: swap $30.00 of the starting change at the safe.
                       Give  Get
    $20 notes             1    0
    $5 notes              2    0
    $1 notes              0   20
    rolls of quarters     0    1

Coins come in whole rolls, and anything that's overpaid comes back as $1 notes and a roll of pennies. If the spare notes can't pay for it all, lines like `Still missing 60 of the plan's 100 quarters.` follow. If nothing was missing, it says `The starting change meets the plan.`

## A closeout that's left unfinished
Once the expected cash has been shown, leaving by `q`, a second Ctrl-C, SIGTERM or a closed terminal saves a record in the slip's folder, as unfinished-2027-01-06.txt. Later ones that day get -2, -3 and so on. It has the five amounts and the difference for the entries as they then stand, and says if they were changed after the reveal. The program says where it was saved, or that it couldn't be.

While the folder holds the day's first record, each slip of that date has this line above the signatures. So registers that share a folder all get it, whichever of them was left.

    Another closeout was left unfinished today: see unfinished-2027-01-06.txt.

This can't catch everything:
- **A forced kill or a power loss** leaves no record. SIGTERM or a closed terminal becomes a forced kill if the program can't save it in 5 seconds, as when the disk has hung.
- **A second try in another folder, or after midnight,** gets a slip without the line. So does one whose slip is written while the first try is still open.
- **A deleted record** is gone, and if it was the day's first, later slips don't have the line.
- **After `w` there's no record,** even if the slip can't be saved.

## What's proved
These rules hold for every input, but the proofs stop short of what you type and read. Reading the keys and the plan's file, what each piece is worth, and drawing the screen are only tested. So is putting the results into words, including which amount goes into which sentence, as in `Deposit $5.00, and keep $150.00` or `The drawer is $10.00 short.` The rules say where a table or a line is proved too.

- **Kept and removed.** For every denomination, the pieces kept and the pieces removed add up to the count, and so do their values. If a roll has to be opened, this holds for that coin's rolled and loose coins together. The deposit table has a row with those numbers for each piece in the drawer, and its rows add up to its totals. That the slip names the right rolls to open is only tested.
- **The starting change.** No other choice of notes and coins from the drawer is nearer to the target, even with rolls opened. So it's exact whenever it can be.
- **Usual pieces.** With no plan, a drawer that isn't low keeps only $10, $5 and $1 notes, quarters, dimes, nickels and pennies, whenever those can make the amount without opening another roll. NOTES.md says when a drawer is low.
- **A plan changes no amount.** With any plan, the amount kept, the amount deposited and the rolls to open are the same as with none. An empty plan changes no piece either. That each line of a plan gets as much as it can, in order, is only tested.
- **A change order is an even swap.** It gets exactly the value that it gives, and gives only kept notes that the plan doesn't need. Its table has those numbers, and each column is worth the whole swap. What it buys, which spare notes it gives, and what it says is still missing are only tested.
- **The difference** is the counted cash plus the payouts, less the opening cash and the cash sales. Of the five amounts above it, the first three add up to the expected cash, and the count is off from that by the difference.
- **The line about card sales.** A result has one exactly when there's a terminal's total. Its words give the current card sales, net of refunds, and exactly how much more or less the terminal has. Writing an amount as dollars and cents is only tested.
- **The terminal's total changes no cash.** Two days that differ only in it have the same five amounts, difference, pieces kept and removed, and change order. Entering or blanking it changes no other entry, nor the target.
- **Suggestions.** Mending any one mistake that's found balances the drawer to the cent. If the drawer doesn't balance, every such mistake of the kinds in NOTES.md is found. That each is then shown, and in what order, is only tested. Mending a gap in card sales means moving that amount between cash and card, which also brings the card sales to the terminal's total. A gap is never more than switching listed sales could move, though there may be none that add up to it exactly.
- **Typing.** While a row holds typing, nothing removes a sale or a payout, switches a sale's tender or blanks the terminal's total. That no stray character quits is only tested.
- **The reveal.** The form has no result until you leave the Sales step with a `y`, and none while you're on a step that takes entries. The screen's code can't call the functions that add up the expected cash. That it doesn't add up the entries itself is only tested.
- **A result is never stale.** Its suggestions, starting change and change order are for the current entries, target and plan. It has a warning about changed entries exactly when they differ from those that were first revealed, and it keeps the difference of those first entries.
- **The slip** that's saved and printed is for the result that you accepted. It has the deposit table, the difference, any line about card sales and any warning about changed entries. It also has a place for the change order, but that an order always appears there is only tested.
- **The record.** When the form ends, the program tries to save a record exactly if the expected cash was revealed and no slip was asked for. The record is for the entries as they stand, and has the difference and any warning about changed entries. That a signal or a closed terminal ends the form in this way, the record's name, and saying whether it was saved are only tested.
- **The line about a record.** If the program finds a record, the slip names it. That it looks for the right name in the right folder is only tested.
- **After `w`.** When the form ends, the program tries to save a slip exactly if one was asked for, and then tries to print it, whether or not it was saved. That no signal cuts this short, and the 3 seconds' wait, are only tested.
- **Saving.** The program writes no files but slips and records, and only through a library call that refuses an existing file. A closeout ends in success only if its slip was saved, and reports an error if it wasn't. On a disk with neither hard links nor an exclusive rename, two registers that save at the same instant could get past that refusal.

## What's only tested
The tests read the program's words as a cashier would, with arithmetic of their own (src/cashier.tests and src/owner.tests).

- **No screen before the reveal gives the totals away.** Registers that differ in one entry, so that they balance, are short and are over, get the same keys. They have to show the same text and colors, apart from that entry. This tries every key on every page and dialog, and drawn runs of keys, with and without a terminal's total.
- **Doing what a sentence says balances the drawer,** for each entry that it numbers, on drawn days with each kind of mistake. That's also done by the keys. The order of the sentences is checked too.
- **Doing what the slip or the deposit step says** uses up the drawer and comes to the totals that it gives, on drawn drawers.
- The slip and the result step give the right expected cash, difference, warning about changed entries and line about card sales, on drawn days. A gap in card sales leaves the other suggestions as they were.
- A roll is opened only when it's needed, and ties go as NOTES.md says, compared with trying everything on small drawers. That the usual pieces are kept in useful shares has only examples.
- **The plan's lines get as much as they can, and the order is the one that its rules give,** compared with trying everything on small drawers. The order and what's still missing are read back from the slip. Long orders can be scrolled through at 80 by 24.
- **Each way of leaving saves the record,** from every step and dialog, and even if another Ctrl-C or a signal comes while it's being saved. Before the reveal, none saves anything. SIGTERM and a closed terminal are tried in the built program too.
- **Nothing after `w` loses the slip.** Ctrl-C, each signal and a closed terminal are tried before each file operation of the save, and so is a second register that closes while the first is stopped there. Ctrl-C, SIGTERM and a closed terminal are also tried in the built program, up to 20 ms after `w`. So is SIGTERM on a terminal that has hung, for a slip and for a record, and Ctrl-C while a long slip is being printed.
- The record gives the right amounts in the slip's words, and nothing of the terminal's total, on drawn days.
- A kill, a power loss or a failing disk leaves an earlier slip or record alone, and the new one whole or absent. Registers that close or are left at once each get their own.
- The keys, and the reading of typed and pasted amounts. Every character is tried in every sort of field, and none may be skipped. Going on after Ctrl-C, by any character but `y`, has to change nothing.

Overflow and indexes are checked at run time, and the proofs say nothing of a call that such a check stops. The largest counts, with 100,000 sales and the largest plan, are tested in the built program.
