Main menu
  For balance, press 1.           -> balance
  For accounts, press 2.          -> Menu 2
  For lost card, press 9.         -> lost card
  For anything else, press 3.     -> Menu 3
  To speak to an agent, press 0.

Menu 2: accounts
  For payments, press 1.          -> payments
  For statements, press 2.        -> statements
  To speak to an agent, press 0.

Menu 3: other
  For loans, press 1.             -> loans
  For travel, press 2.            -> travel
  To speak to an agent, press 0.

Average wait over 200 calls
  Current menu  15.550 s
  New menu       3.675 s

Destinations that take longer to reach
  Destination  Calls  Current       New
  loans            8  4.000 s  11.500 s
  travel           2  9.000 s  16.500 s

Keys change for 170 of 200 calls (85%)
  Destination  Calls  Current  New  Old keys reach
  loans            8  1        3-1  -> balance
  travel           2  2        3-2  -> Menu 2
  statements      10  3-1      2-2  -> loans
  balance        100  3-3      1    nothing
  payments        50  3-2      2-1  -> travel
