# Reviews

## 2027-01-07, at 2ced82f
I found one small bug, and no wrong amount. "The short day" is README.md's first example.

### What I tried
All of it was in the built program, on a terminal.
- 4,000 drawn days, some with a plan, a terminal's total or changes after the reveal. A separate model checked each slip's difference, warning, line about card sales, set of suggestions, nearest starting change, deposit table, even swap and first line of the plan. All agreed.
- The ticket's cases 1 to 4 and 6, odd characters in fields, reasons, pastes and plans, scrolling at 80 by 24, screens from 1 by 1 to 300 by 80, and six settings of the time zone.
- Leaving by `q`, Ctrl-C, SIGTERM, SIGINT, SIGQUIT, SIGHUP and a closed terminal. SIGTERM and a closed terminal were also tried while it was suspended, and SIGTERM while it worked out the largest result. Each left a record.
- Folders that were linked, replaced, removed or unwritable, names that were taken by links and folders, piping it into itself, and 24 registers closing into one folder, 12 at a time.
- The largest counts and plan: under 3 s with 100,000 sales, and about 5 s with a million.

### Bugs
1. **A plan that's a link out of the slip's folder is used or refused, depending on where the program was started.** This is minor, since the plan that's used is the one linked to.

       mkdir reg1
       echo '20 $1 notes' > plan.txt
       ln -s ../plan.txt reg1/change-plan.txt
       tmp/main reg1

   It should say that the plan can't be read, and exit with 1, since NOTES.md says that a link "out of the slip's folder is refused". Instead the form opens with `Change plan: $20.00`, and the short day's slip has that plan's change order. With `cd reg1` and no argument, the same plan is refused.

### For the owner to decide
I saw each of these, and don't count them as bugs. README.md or NOTES.md names the first five.
1. **A shortage can be hidden by suspending the form.** Reveal the short day, press Ctrl-Z, start the program again, and leave the $10.00 sale out. That slip says that the drawer is balanced, with no warning and no line about a record. `kill -9 %1` then leaves no record either. It takes only the cashier's own shell. Should the record be saved at the reveal?
2. **A hung terminal loses the record.** If the terminal has stopped reading and its buffer is full, SIGTERM ends the program with no record, though the disk is fine. That took between 7 and 15 s, where README.md says 5. Closing the hung terminal does leave one.
3. **The first suggestion can name sales that aren't there.** With opening cash of 150, seven $20 notes, no sales and a terminal's total of 10, it's `Card sales of $10.00 in all may have been rung up as cash.` Nothing was rung up as cash, so there's nothing to switch. Should it be left out, or worded differently, then?
4. **A gap that explains most of a difference isn't suggested.** The ticket's case 1 with a total of 23.75 is $18.75 short, and the terminal has $15.75 more. It says only `No single simple mistake matches that amount.` The ticket doesn't say that the gap has to match, but SPEC.md does.
5. **The starting change can keep odd notes without need.** With fifteen each of $10, $5 and $2 notes and a target of 150, it keeps all fifteen $2 notes and deposits ten $10 notes.
6. **A suggestion can go against the terminal.** On the short day with a total of 0, the terminal "has the same", yet the first suggestion is a card sale rung up as cash, as the ticket's case 5 asks. Following it gives `The drawer is balanced.` with the terminal $10.00 less, so a real shortage looks mended.
7. **Space and `x` act in the middle of an amount that's typed over a sale.** With cash sales of 5, 6 and 7, type `12 50` Enter over the first, and it becomes a $50.00 card sale. Type `2x4` Enter there instead, and the first is removed, the second becomes $4.00, and the notice of the removal is gone. Both keys are listed, but NOTES.md also says that an amount with a space is refused. Should they wait until the amount is entered?
8. **Some pastes add wrong sales.** The same list pasted twice is added twice, with no warning. On a terminal that doesn't mark its pastes, a first line of `12.50`, a tab and `cash` is added as a card sale, and the rest is refused.

## 2027-01-07, at 834d9fd
A second look at the same code, where the review above didn't go. I found one small bug, and no wrong amount.

### What I tried
All of it was in the built program, on a terminal.
- 2,000 drawn runs of up to 400 keys, with corrections, removals, pastes, dialogs and steps back, typed ahead or one at a time. A separate model of the form checked each slip or record's opening cash, cash sales, payouts, difference and warning, and each slip's reasons, target and card sales. All agreed.
- The mix of the starting change, on 3,600 drawn drawers that have enough of every usual piece. Five showed the bug below.
- Pastes that stall for up to 12 s, odd signs and separators in them, 1 MB pasted as a reason, and a day with 50,000 different suggestions. With 100,000 sales, keys are still answered at once.
- Ctrl-C, Ctrl-Z and a closed terminal just after `w`, a save that runs out of room, a run across midnight, and `fg`, `bg`, `kill`, `disown` and `exit` in a real shell.
- Odd folder names, a closed or full standard error, plans that are cut short, in UTF-16 or replaced while the form is open, and links to a plan inside the folder.

### Bugs
1. **The starting change can keep a roll of $1 coins or halves in place of the usual coins, though the drawer isn't low on anything.** This is minor and rare, and the amounts are right. Enter opening cash of 200, no payouts or sales, and this count:

       Notes         20 $10, 40 $5, 56 $1
       Loose coins   48 quarters, 60 dimes, 40 nickels, 200 pennies
       Rolls         1 of $1 coins, 2 of quarters, 2 of dimes, 2 of nickels, 4 of pennies

   The roll of $1 coins should be deposited. NOTES.md lets other pieces fill in "when the drawer is low" on the usual ones, and this drawer has the whole share of each: $32 in tens, $56 each in fives and ones, and $56 in the four coins. Instead the slip keeps that $25 roll, and deposits both rolls of dimes, all four of pennies, and one each of quarters and nickels. With 6 tens and 32 fives it does the same, yet without the roll of $1 coins that drawer makes $200.00 from the usual pieces.

### For the owner to decide
I saw each of these, and don't count them as bugs. README.md or NOTES.md names the first four.
1. **Ctrl-C or a closed terminal just after `w` loses the closeout.** On the short day, either one, 0.5 to 2 ms after `w`, usually left no slip, no record and nothing printed. The slip is sometimes in a hidden `.saving~` file, but the day's next slip removes that. Here it's too brief to hit on purpose, but it lasts as long as the save does, so a slow disk would widen it. Should the slip be saved before the terminal is put back, as the record is?
2. **A second try can avoid the line about a record.** Leave the short day by `q`, and close again without the $10.00 sale. The slip is balanced and has no such line if midnight has passed, if it's started as `TZ=UTC+24 tmp/main` (which dates it yesterday), or if the day's first record was deleted while `-2` is still there. A shop that closes around midnight would meet the first by chance. Should a slip name any recent record?
3. **A refund that's typed without its minus isn't suggested.** With the short day's drawer, and cash sales of 12.35 and 7.35 where the second should be -7.35, it's $14.70 short and says `No single simple mistake matches that amount.` Should that be one of the kinds?
4. **From a target of $2,000, $100 notes can be kept while $20 notes are deposited.** With forty $100, twenty $50 and two hundred $20 notes, a target of 1900 keeps only twenties. A target of 3000 keeps four $100 and eight $50 notes, and deposits ninety twenties.
5. **A reason that's typed too early can quit the form.** On the Payouts step, type `12 quarterly fee` with no Enter after the amount. The `q` asks whether to quit, the `y` answers it, and the whole count is lost. Should `q` wait while an amount is being typed?
6. **Delete removes a whole sale or payout,** even in the middle of typing over it. Neither the screen nor README.md lists that key. A notice does say what was removed.
7. **A register that's stopped while it saves holds up the others in its folder.** After Ctrl-Z about 1 ms after `w`, a second register's `w` printed only `waiting for the lock on ./slip-…`, and was still waiting 25 s later. Ctrl-C there lost its count, with no slip printed and no record. Should the slip be printed before it's saved?
