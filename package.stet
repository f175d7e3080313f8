stet 55 sha384:26ddffcae810c9e652173bd82c143449b901fbec22662ef3d37be99e9c436ea6b13803723d2f2c6d0cbd96cded67af8a

// All that this program may access. If its code needs more, stet check says what to add.
limits src/main.stet
  may read /etc/localtime, /usr/share/zoneinfo
  may edit args, .
  may run nothing

  // What the entries add up to reaches the screen only in a Closeout, which only the form can make.
  only src/balance, src/mistakes may use src/day.Day.expected, src/day.Day.difference, src/day.Day.card_gap
  only src/balance may use src/day.Day.sales_by, src/day.Day.paid_out
  only src/closeout may use src/mistakes.suggested
  only src/closeout, src/form may use src/balance.Balance.new
  only src/form may use src/closeout.Closeout.new
  only src/main may use src/form.Form.unfinished

  // A fresh form would forget that the expected cash has been shown.
  only src/main may use src/form.Form.new
