Main menu
  For balance, press 1.           -> balance
  For mortgages, press 2.         -> Menu 2
  For payments, press 3.          -> payments
  For statements, press 4.        -> statements
  To speak to an agent, press 0.

Menu 2: mortgages
  To book a call with one of our mortgage advisers, press 1.  -> advice
  For arrears, press 2.                                       -> arrears
  To speak to an agent, press 0.

Average wait over 164 calls
  Current menu  12.707 s
  New menu       3.646 s

Destinations that take longer to reach
  Destination  Calls  Current      New
  statements      10  3.000 s  7.000 s

Keys change for 144 of 164 calls (88%)
  Destination  Calls  Current  New  Old keys reach
  balance        100  4        1    -> statements
  statements      10  1        4    -> balance
  advice          30  2        2-1  -> Menu 2
  arrears          4  5        2-2  nothing
