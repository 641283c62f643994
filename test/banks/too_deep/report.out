Main menu
  For mortgages, press 1.  -> Menu 1
  For balance, press 2.    -> balance
  For loans, press 3.      -> loans
  For arrears, press 4.    -> arrears

Menu 1: mortgages
  For repaying, press 1.  -> repaying
  For applying, press 2.  -> applying

Average wait over 117 calls
  Current menu  7.299 s
  New menu      3.880 s

Destinations that take longer to reach
  Destination  Calls  Current       New
  loans            8  5.000 s   6.000 s
  arrears          3  9.000 s  10.000 s

Keys change for 47 of 117 calls (41%)
  Destination  Calls  Current  New  Old keys reach
  loans            8  1-1      3    -> repaying
  applying        11  1-3-1    1-2  nothing
  repaying        25  1-3-2    1-1  nothing
  arrears          3  1-2      4    -> applying
