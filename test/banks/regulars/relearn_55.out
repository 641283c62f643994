Main menu
  For balance, press 4.           -> balance
  For accounts, press 3.          -> Menu 3
  For lost card, press 9.         -> lost card
  For anything else, press 5.     -> Menu 5
  To speak to an agent, press 0.

Menu 3: accounts
  For payments, press 2.          -> payments
  For statements, press 1.        -> statements
  To speak to an agent, press 0.

Menu 5: other
  For loans, press 1.             -> loans
  For travel, press 2.            -> travel
  To speak to an agent, press 0.

Average wait over 200 calls
  Current menu  15.550 s
  New menu       3.675 s

Destinations that take longer to reach
  Destination  Calls  Current       New
  loans            8  4.000 s  11.500 s
  travel           2  9.000 s  16.500 s

Keys change for 110 of 200 calls (55%)
  Destination  Calls  Current  New  Old keys reach
  loans            8  1        5-1  nothing
  travel           2  2        5-2  nothing
  balance        100  3-3      4    nothing
