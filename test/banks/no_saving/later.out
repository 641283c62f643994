Main menu
  For balance, press 1.           -> balance
  For payments, press 2.          -> payments
  For cheque books, press 4.      -> cheque books
  To speak to an agent, press 0.

Average wait over 100 calls
  Current menu  1.800 s
  New menu      1.800 s
  No quicker menu was found, so it's unchanged.

No destination takes longer to reach.

No destination's keys change.
