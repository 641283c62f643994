Main menu
  For balance, press 1.    -> balance
  For mortgages, press 4.  -> Menu 4
  For borrowing, press 2.  -> Menu 2
  For savings, press 5.    -> savings

Menu 4: mortgages
  For repaying, press 3.  -> repaying
  For applying, press 2.  -> applying

Menu 2: borrowing
  For loans, press 1.       -> loans
  For overdrafts, press 3.  -> overdrafts
  For arrears, press 4.     -> arrears

Average wait over 200 calls
  Current menu  5.040 s
  New menu      3.875 s

Destinations that take longer to reach
  Destination  Calls  Current      New
  loans           12  6.000 s  7.000 s
  savings         25  8.000 s  9.000 s

Keys change for 50 of 200 calls (25%)
  Destination  Calls  Current  New  Old keys reach
  applying        20  2-2-2    4-2  nothing
  repaying        30  2-2-3    4-3  nothing
