Main menu
  For balance, press 1.           -> balance
  For payments, press 2.          -> payments
  For cheque books, press 4.      -> cheque books
  To speak to an agent, press 0.

Average wait over 100 calls
  Current menu  1.800 s
  New menu      1.800 s

No destination takes longer to reach.

Keys change for 0 of 100 calls (0%)
  Destination   Calls  Current  New  Old keys reach
  cheque books      0  3-1      4    nothing
