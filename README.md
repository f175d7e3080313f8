# Cash Drawer Closeout

This is a full-screen form for closing a cash register, in US dollars. You count the drawer and enter the payouts and the sales, and only then does it show the expected cash. It suggests simple mistakes that match any difference, picks tomorrow's starting change from what's in the drawer, and writes a deposit slip for the rest.

## Closing a drawer
Run it in a terminal of at least 80 by 24.

    stet build
    tmp/main            # saves the slip in this folder, as slip-2027-01-06.txt
    tmp/main FOLDER     # or in that one

| Step | What to do |
|-|-|
| Start | Type the opening cash, tomorrow's target if it's different, and the card terminal's total if you have it. |
| Count | Type how many there are of each note, loose coin and roll, each with Enter. |
| Payouts | Type an amount and Enter, then its reason and Enter. |
| Sales | Type an amount, then Enter for cash or `c` for card. A refund is negative. Or paste lines like `12.50 cash`. |
| Result | Read the expected cash, the difference and the suggestions. |
| Deposit | Keep and remove what it says, make any change order, and press `w` to save and print the slip. |

Tab goes to the next step, Shift-Tab goes back, and `q` quits. To correct an entry, move to it with Up and Down, and type over it, or press Esc to drop what you've typed. In a list, `x` or Delete removes an entry, and Space switches a sale between cash and card. The last line lists the main keys.

### An example
The short day opens with $150, has cash sales of $5 and $10, and ends with seven $20 and three $5 notes.

1. On Start, type `150` and Tab.
2. On Count, press Enter twice, type `7`, press Enter twice, and type `3` and Tab.
3. On Payouts, press Tab.
4. On Sales, type `5`, Enter, `10`, Enter and Tab, and answer `y`.

Below the five amounts, the Result step begins like this:

    The drawer is $10.00 short.
    Any one of these would explain it to the cent:
    - A card sale of $10.00 may have been rung up as cash (no. 2).

Press Tab and `w`. The slip says `Deposit $5.00, and keep $150.00 as starting change.` If a slip can't be saved, it's still printed, so that you can copy it.

### The card terminal's total
This field is optional, and `x` blanks it again. To try it, begin the example with `150`, Enter, Enter, `10` and Tab. The Result step and the slip then say `Card sales are $0.00, and the terminal has $10.00 more.` That gap matches the shortage, so the first suggestion is `Card sales of $10.00 in all may have been rung up as cash.`

### A change plan
To have a say in the starting change, put change-plan.txt in the slip's folder. Each line is the least that you want of a note or coin, most important first:

    20 $1 notes
    40 quarters

A line has a count from 1 to 9999 and one of `$100 notes`, `$50 notes`, `$20 notes`, `$10 notes`, `$5 notes`, `$2 notes`, `$1 notes`, `$1 coins`, `halves`, `quarters`, `dimes`, `nickels` and `pennies`. A coin's count covers loose and rolled together.

The plan chooses which pieces stay, and what's still missing is bought from the safe with kept notes that it doesn't need. With the plan above, the short day's slip has this below the deposit table, which is from before the swap:

    Change order: swap $30.00 of the starting change at the safe.
                       Give  Get
    $20 notes             1    0
    $5 notes              2    0
    $1 notes              0   20
    rolls of quarters     0    1

### Leaving without a slip
If you leave after the expected cash has been shown, the program saves a record in the slip's folder, as unfinished-2027-01-06.txt. Each later slip of that date in that folder names the day's first record, so registers that share a folder all get that line. What you entered isn't brought back.

## Limits
- A list that's pasted twice is added twice, and pasting needs a terminal that marks its pastes.
- A wrong tender can be suggested though the card terminal has the same total. A refund without its minus isn't suggested, and nor is cash back, which also leaves a gap in card sales.
- From a target of about $2,000, $100 notes can be kept while $20 notes are deposited.
- With a plan, odd pieces, such as a roll of $1 coins, can be kept though the drawer isn't low.
- A forced kill or a power loss leaves no record, and nor does a slip that couldn't be saved.
- A slip doesn't name the day's record if another time zone dates it differently, or if it's written in another folder, after midnight, while the first try is still open, or after that record was deleted.
- A terminal that has hung can miss the printed slip, though the slip is saved.
- On a disk with neither hard links nor an exclusive rename, one of two slips or records that are saved at the same instant could replace the other.

NOTES.md has the finer rules, such as which pieces are usual or odd, and when a drawer is low.

## What's proved
These hold for every input, unless a run-time check on overflow or an index stops the program first.

- **Kept and removed pieces add up to the count,** for every denomination, with an opened roll counted as its coins. The deposit table has those numbers, and its rows add up to its totals.
- **No other choice from the drawer is nearer to the target,** even with rolls opened. With no plan, a drawer that isn't low keeps only usual pieces whenever they can make that amount without opening another roll.
- **A plan changes neither the amounts nor the rolls to open.** A change order gets exactly the value that it gives, gives only kept notes that the plan doesn't need, and has those numbers in its table.
- **The difference** is the counted cash plus the payouts, less the opening cash and the cash sales, and the five amounts above it agree with that.
- **Mending any mistake that's found balances the drawer to the cent,** and if the drawer doesn't balance, every such mistake of the kinds in NOTES.md is found. A gap in card sales is never more than switching listed sales could move.
- **The terminal's total changes no cash.** A result has a line about card sales exactly when there's a total, and that line has the right amounts.
- **The form has no result until you leave the Sales step with a `y`.** A result is always for the current entries, and has a warning and the first difference exactly when they differ from those first revealed.
- **While a row holds typing,** nothing removes an entry, switches a sale's tender or blanks the terminal's total.
- **When the form ends after `w`,** the program tries to save the accepted result's slip, and then tries to print it. That slip has the deposit table, the difference, any line about card sales, any warning, and the name of any record that was found. A closeout succeeds only if its slip was saved.
- **When the form ends after the reveal without `w`,** the program tries to save a record of the entries as they stand.
- **No other file is written,** and those two are written only by a library call that refuses an existing file.

## What's only tested
The proofs stop short of what you type and read, and of the terminal and the disk. Tests cover those, and read the program's words with arithmetic of their own.

- **Input.** Tests cover the keys, typed and pasted amounts, the plan's file and what each piece is worth. They try every keyboard character in every sort of field, and none may be skipped or quit the form.
- **The screen before the reveal.** Registers that balance, are short and are over get the same keys, and have to look the same.
- **The words.** Writing amounts, and putting them into sentences, isn't proved. On drawn days, the screen, the slip and the record have to give the right amounts, the rolls to open, any change order, and every suggestion in its order. Doing what a suggestion says has to balance the drawer, and doing what the slip says has to use it up.
- **The choices.** Opening a roll only when it's needed, breaking ties, serving a plan's lines in order, and what an order buys, gives and still lacks are compared with trying everything on small drawers. Keeping useful shares has only examples.
- **Saving.** Tests cover the files' names, looking for a record, every way of leaving, and registers that save at once. Signals are tried at each point of a slip's save. A kill, a power loss or a failing disk has to leave earlier files alone, and the new one whole or absent.
- **The built program.** It's run on a real terminal, with signals, a terminal that closes or hangs, the largest counts, 100,000 sales and the largest plan.
