Main menu
  For balance, press 1.                                       -> balance
  For payments, press 2.                                      -> payments
  To book a call with one of our mortgage advisers, press 3.  -> advice
  For statements, press 4.                                    -> statements
  To speak to an agent, press 0.

Average wait over 160 calls
  Current menu  12.625 s
  New menu       3.938 s

Destinations that take longer to reach
  Destination  Calls  Current       New
  statements      10  3.000 s  14.000 s

Keys change for 160 of 160 calls (100%)
  Destination  Calls  Current  New  Old keys reach
  balance        100  4        1    -> statements
  payments        20  3        2    -> advice
  statements      10  1        4    -> balance
  advice          30  2        3    -> payments
