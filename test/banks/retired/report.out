Main menu
  For balance, press 1.    -> balance
  For mortgages, press 2.  -> Menu 2
  For borrowing, press 3.  -> Menu 3
  For savings, press 4.    -> savings

Menu 2: mortgages
  For repaying, press 1.  -> repaying
  For applying, press 2.  -> applying
  For arrears, press 3.   -> arrears

Menu 3: borrowing
  For loans, press 1.       -> loans
  For overdrafts, press 2.  -> overdrafts

Average wait over 200 calls
  Current menu  5.040 s
  New menu      3.830 s

Destinations that take longer to reach
  Destination  Calls  Current      New
  loans           12  6.000 s  7.000 s
  savings         25  8.000 s  9.000 s

Keys change for 100 of 200 calls (50%)
  Destination  Calls  Current  New  Old keys reach
  loans           12  2-1      3-1  -> repaying
  overdrafts      10  2-3      3-2  -> arrears
  arrears          3  2-4      2-3  nothing
  applying        20  2-2-2    2-2  -> applying
  repaying        30  2-2-3    2-1  -> applying
  savings         25  5        4    nothing
