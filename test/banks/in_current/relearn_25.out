Main menu
  For balance, press 4.                                       -> balance
  For payments, press 3.                                      -> payments
  To book a call with one of our mortgage advisers, press 5.  -> advice
  For statements, press 1.                                    -> statements
  To speak to an agent, press 0.

Average wait over 160 calls
  Current menu  7.563 s
  New menu      3.938 s

Destinations that take longer to reach
  Destination  Calls  Current       New
  statements      10  3.000 s  14.000 s

Keys change for 30 of 160 calls (19%)
  Destination  Calls  Current  New  Old keys reach
  advice          30  2-1      5    nothing
