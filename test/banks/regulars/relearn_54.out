Main menu
  For accounts, press 3.          -> Menu 3
  For lost card, press 9.         -> lost card
  For loans, press 1.             -> loans
  For travel, press 2.            -> travel
  To speak to an agent, press 0.

Menu 3: accounts
  For balance, press 3.           -> balance
  For payments, press 2.          -> payments
  For statements, press 1.        -> statements
  To speak to an agent, press 0.

Average wait over 200 calls
  Current menu  15.550 s
  New menu       4.400 s

Destinations that take longer to reach
  Destination  Calls  Current       New
  loans            8  4.000 s   9.000 s
  travel           2  9.000 s  14.000 s

No destination's keys change.
