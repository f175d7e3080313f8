# Cash Drawer Closeout

A full-screen closing form for a cash register, in US dollars. You count the drawer and enter the payouts and the sales, and only then does it show the expected cash. It suggests simple mistakes that match any difference, picks tomorrow's starting change from what's in the drawer, and writes a deposit slip for the rest.

    stet build
    tmp/main            # saves the slip in this folder, as slip-2027-01-06.txt
    tmp/main FOLDER     # or in that one

It's laid out for a terminal of 80 by 24 or more, and the last line lists the keys.

| Step | What to do |
|-|-|
| Start | Type the opening cash, and tomorrow's target if it's different. |
| Count | Type how many there are of each note, loose coin and roll, each with Enter. |
| Payouts | Type an amount and Enter, then its reason and Enter. |
| Sales | Type an amount, then Enter for cash or `c` for card. A refund is negative. Or paste lines like `12.50 cash`. |
| Result | Read the expected cash, the difference and its possible causes. |
| Deposit | Keep and remove what it says, and press `w` to save and print the slip. |

Tab goes to the next step, Shift-Tab goes back, and `q` quits. To correct an entry, move to it with Up and Down, and type over it. In a list, `x` removes an entry, and Space switches a sale between cash and card.

To try it, type `150` Tab, Enter Enter `7` Enter Enter `3` Tab, Tab, `5` Enter `10` Enter Tab `y`. The drawer is $10.00 short, and the first suggestion is that the $10.00 sale was really paid by card. Tab and `w` then write a slip that deposits $5.00.

## What's proved
- For every denomination, the pieces kept and the pieces removed add up to the count, and so do their values. If a roll has to be opened, this holds for that coin's rolled and loose coins together.
- No other choice of notes and coins from the drawer is nearer to the target, even with rolls opened. So the starting change is exact whenever it can be.
- The difference is the counted cash plus the payouts, less the opening cash and the cash sales. Mending any one suggested mistake brings it to exactly zero.
- The form holds no result during the steps that take entries, and has none until the sales step has been left. A result is always for the current entries and target, and knows whether the entries differ from those that were first revealed.
- The program writes files only through a call that refuses an existing file. A closeout ends in success only if that call succeeded.

## What's only tested
- That mistakes are found at all, their order, and the sentences that describe them.
- That the change is a useful mix, and that rolls stay sealed when they can.
- The keys, the reading of typed and pasted amounts, and what the screen and the slip say. That includes the screen's showing no expected cash before you answer `y`.

Overflow is checked at run time. The largest counts, with 100,000 sales, are tested in the built program.
