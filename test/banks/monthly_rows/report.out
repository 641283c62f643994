Main menu
  For balance, press 1.      -> balance
  For fees, rates, press 2.  -> fees, rates

Average wait over 2,000 calls
  Current menu  2.751 s
  New menu      2.501 s

Destinations that take longer to reach
  Destination  Calls  Current      New
  fees, rates  1,000  2.001 s  3.501 s

Keys change for 2,000 of 2,000 calls (100%)
  Destination  Calls  Current  New  Old keys reach
  fees, rates  1,000  1        2    -> balance
  balance      1,000  2        1    -> fees, rates
