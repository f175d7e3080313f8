# Reviews

## 2027-01-07, at 2ced82f
I found one small bug, and no wrong amount. "The short day" is README.md's first example.

### What I tried
All of it was in the built program, on a terminal.
- 4,000 drawn days, some with a plan, a terminal's total or changes after the reveal. A separate model checked each slip's difference, warning, line about card sales, set of suggestions, nearest starting change, deposit table, even swap and first line of the plan. All agreed.
- The ticket's cases 1 to 4 and 6, odd characters in fields, reasons, pastes and plans, scrolling at 80 by 24, screens from 1 by 1 to 300 by 80, and six settings of the time zone.
- Leaving by `q`, Ctrl-C, SIGTERM, SIGINT, SIGQUIT, SIGHUP and a closed terminal. SIGTERM and a closed terminal were also tried while it was suspended, and SIGTERM while it worked out the largest result. Each left a record.
- Folders that were linked, replaced, removed or unwritable, names that were taken by links and folders, piping it into itself, and 24 registers closing into one folder, 12 at a time.
- The largest counts and plan: under 3 s with 100,000 sales, and about 5 s with a million.

### Bugs
1. **A plan that's a link out of the slip's folder is used or refused, depending on where the program was started.** This is minor, since the plan that's used is the one linked to.

       mkdir reg1
       echo '20 $1 notes' > plan.txt
       ln -s ../plan.txt reg1/change-plan.txt
       tmp/main reg1

   It should say that the plan can't be read, and exit with 1, since NOTES.md says that a link "out of the slip's folder is refused". Instead the form opens with `Change plan: $20.00`, and the short day's slip has that plan's change order. With `cd reg1` and no argument, the same plan is refused.

### For the owner to decide
I saw each of these, and don't count them as bugs. README.md or NOTES.md names the first five.
1. **A shortage can be hidden by suspending the form.** Reveal the short day, press Ctrl-Z, start the program again, and leave the $10.00 sale out. That slip says that the drawer is balanced, with no warning and no line about a record. `kill -9 %1` then leaves no record either. It takes only the cashier's own shell. Should the record be saved at the reveal?
2. **A hung terminal loses the record.** If the terminal has stopped reading and its buffer is full, SIGTERM ends the program with no record, though the disk is fine. That took between 7 and 15 s, where README.md says 5. Closing the hung terminal does leave one.
3. **The first suggestion can name sales that aren't there.** With opening cash of 150, seven $20 notes, no sales and a terminal's total of 10, it's `Card sales of $10.00 in all may have been rung up as cash.` Nothing was rung up as cash, so there's nothing to switch. Should it be left out, or worded differently, then?
4. **A gap that explains most of a difference isn't suggested.** The ticket's case 1 with a total of 23.75 is $18.75 short, and the terminal has $15.75 more. It says only `No single simple mistake matches that amount.` The ticket doesn't say that the gap has to match, but SPEC.md does.
5. **The starting change can keep odd notes without need.** With fifteen each of $10, $5 and $2 notes and a target of 150, it keeps all fifteen $2 notes and deposits ten $10 notes.
6. **A suggestion can go against the terminal.** On the short day with a total of 0, the terminal "has the same", yet the first suggestion is a card sale rung up as cash, as the ticket's case 5 asks. Following it gives `The drawer is balanced.` with the terminal $10.00 less, so a real shortage looks mended.
7. **Space and `x` act in the middle of an amount that's typed over a sale.** With cash sales of 5, 6 and 7, type `12 50` Enter over the first, and it becomes a $50.00 card sale. Type `2x4` Enter there instead, and the first is removed, the second becomes $4.00, and the notice of the removal is gone. Both keys are listed, but NOTES.md also says that an amount with a space is refused. Should they wait until the amount is entered?
8. **Some pastes add wrong sales.** The same list pasted twice is added twice, with no warning. On a terminal that doesn't mark its pastes, a first line of `12.50`, a tab and `cash` is added as a card sale, and the rest is refused.
