Main menu
  For balance, press 1.           -> balance
  For cards, press 2.             -> Menu 2
  To speak to an agent, press 0.

Menu 2: cards
  For lost card, press 1.         -> lost card
  For pin, press 2.               -> pin
  For limit, press 3.             -> limit
  To speak to an agent, press 0.

Average wait over 126 calls
  Current menu  6.365 s
  New menu      3.873 s

Destinations that take longer to reach
  Destination  Calls  Current       New
  pin             12  4.000 s  10.000 s
  lost card       20  5.000 s   7.000 s
  limit            4  6.000 s  12.000 s

Keys change for 126 of 126 calls (100%)
  Destination  Calls  Current  New  Old keys reach
  pin             12  1-1      2-2  -> balance
  lost card       20  2        2-1  -> Menu 2
  limit            4  1-2      2-3  -> balance
  balance         90  3        1    nothing
