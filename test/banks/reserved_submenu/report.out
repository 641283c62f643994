Main menu
  For balance, press 1.           -> balance
  For cards, press 7.             -> Menu 7
  For pin, press 2.               -> pin
  For loans, press 3.             -> loans
  To speak to an agent, press 0.

Menu 7: cards
  For lost card, press 9.         -> lost card
  For limit, press 1.             -> limit
  To speak to an agent, press 0.

Average wait over 200 calls
  Current menu  13.855 s
  New menu       4.630 s

Destinations that take longer to reach
  Destination  Calls  Current       New
  loans            5  4.000 s  10.000 s

Keys change for 75 of 200 calls (38%)
  Destination  Calls  Current  New  Old keys reach
  loans            5  1        3    -> balance
  pin              8  7-1      2    -> limit
  limit            2  7-2      7-1  nothing
  balance         60  7-3      1    nothing
