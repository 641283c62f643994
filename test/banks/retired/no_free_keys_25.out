Main menu
  For balance, press 1.    -> balance
  For borrowing, press 2.  -> Menu 2
  For savings, press 5.    -> savings

Menu 2: borrowing
  For mortgages, press 2.   -> Menu 2-2
  For overdrafts, press 3.  -> overdrafts
  For applying, press 5.    -> applying
  For loans, press 1.       -> loans

Menu 2-2: mortgages
  For repaying, press 3.  -> repaying
  For arrears, press 4.   -> arrears

Average wait over 200 calls
  Current menu  5.375 s
  New menu      4.705 s

Destinations that take longer to reach
  Destination  Calls  Current       New
  loans           10  6.000 s  11.000 s

Keys change for 40 of 200 calls (20%)
  Destination  Calls  Current  New    Old keys reach
  arrears         19  2-4      2-2-4  nothing
  applying        21  2-2-2    2-5    nothing
