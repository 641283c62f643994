Main menu
  For cards, press 8.           -> Menu 8
  For branch 1, press 1.        -> branch 1
  For branch 2, press 2.        -> branch 2
  For branch 3, press 3.        -> branch 3
  For branch 4, press 4.        -> branch 4
  For branch 5, press 5.        -> branch 5
  For branch 6, press 6.        -> branch 6
  For branch 7, press 7.        -> branch 7
  For an agent, press 0.
  To hear this again, press *.
  To hang up, press #.

Menu 8: cards
  For pin, press 1.             -> pin
  For limit, press 2.           -> limit
  For an agent, press 0.
  To hear this again, press *.
  To hang up, press #.

Average wait over 100 calls
  Current menu  8.340 s
  New menu      3.860 s

Destinations that take longer to reach
  Destination  Calls  Current      New
  branch 1         7  1.000 s  3.000 s
  branch 2         6  2.000 s  4.000 s
  branch 3         5  3.000 s  5.000 s
  branch 4         4  4.000 s  6.000 s
  branch 5         3  5.000 s  7.000 s
  branch 6         2  6.000 s  8.000 s
  branch 7         1  7.000 s  9.000 s

No destination's keys change.
