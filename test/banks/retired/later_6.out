Main menu
  For balance, press 1.    -> balance
  For mortgages, press 4.  -> Menu 4
  For borrowing, press 2.  -> Menu 2
  For savings, press 5.    -> savings

Menu 4: mortgages
  For repaying, press 3.  -> repaying
  For applying, press 2.  -> applying
  For arrears, press 4.   -> arrears

Menu 2: borrowing
  For loans, press 1.       -> loans
  For overdrafts, press 3.  -> overdrafts

Average wait over 200 calls
  Current menu  3.575 s
  New menu      3.455 s

No destination takes longer to reach.

Keys change for 8 of 200 calls (4%)
  Destination  Calls  Current  New  Old keys reach
  arrears          8  2-4      4-4  nothing
