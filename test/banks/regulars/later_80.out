Main menu
  For payments, press 6.          -> payments
  For lost card, press 9.         -> lost card
  For anything else, press 5.     -> Menu 5
  For accounts, press 3.          -> Menu 3
  To speak to an agent, press 0.

Menu 5: other
  For loans, press 1.             -> loans
  For travel, press 2.            -> travel
  To speak to an agent, press 0.

Menu 3: accounts
  For balance, press 4.           -> balance
  For statements, press 1.        -> statements
  To speak to an agent, press 0.

Average wait over 203 calls
  Current menu  5.399 s
  New menu      3.451 s

Destinations that take longer to reach
  Destination  Calls  Current       New
  statements       4  8.000 s  12.500 s
  balance          9  1.000 s   9.500 s

Keys change for 159 of 203 calls (79%)
  Destination  Calls  Current  New  Old keys reach
  balance          9  4        3-4  nothing
  payments       150  3-2      6    nothing
