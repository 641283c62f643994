Main menu
  For balance, press 2.  -> balance
  For loans, press 1.    -> loans

Average wait over 20 calls
  Current menu  4.750 s
  New menu      2.000 s

Destinations that take longer to reach
  Destination  Calls  Current      New
  loans            5  4.000 s  5.000 s

No destination's keys change.
