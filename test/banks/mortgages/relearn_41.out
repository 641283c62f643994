Main menu
  For balance, press 1.    -> balance
  For mortgages, press 3.  -> Menu 3
  For borrowing, press 2.  -> Menu 2

Menu 3: mortgages
  For repaying, press 3.  -> repaying
  For applying, press 2.  -> applying

Menu 2: borrowing
  For loans, press 1.    -> loans
  For arrears, press 3.  -> arrears

Average wait over 99 calls
  Current menu  6.414 s
  New menu      3.232 s

Destinations that take longer to reach
  Destination  Calls  Current      New
  loans            9  7.000 s  8.000 s

Keys change for 40 of 99 calls (41%)
  Destination  Calls  Current  New  Old keys reach
  applying        19  2-2-2    3-2  nothing
  repaying        21  2-2-3    3-3  nothing
  arrears          0  2-2-1    2-3  nothing
