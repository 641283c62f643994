Main menu
  For balance, press 2.           -> balance
  For borrowing, press 1.         -> Menu 1
  To speak to an agent, press 0.

Menu 1: borrowing
  For mortgages, press 1.         -> Menu 1-1
  For loans, press 2.             -> loans
  To speak to an agent, press 0.

Menu 1-1: mortgages
  For applying, press 1.          -> applying
  For repaying, press 2.          -> repaying
  To speak to an agent, press 0.

Average wait over 100 calls
  Current menu  6.190 s
  New menu      5.310 s

Destinations that take longer to reach
  Destination  Calls   Current       New
  loans           15   7.000 s   8.000 s
  applying        18   7.000 s   8.000 s
  repaying        20  10.000 s  11.000 s

No destination's keys change.
