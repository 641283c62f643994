Main menu
  For your balance, press 1.       -> balance
  For anything else, press 2.      -> Menu 2
  To report a lost card, press 3.  -> lost
  To speak to an agent, press 0.

Menu 2: more
  For loans, press 1.             -> loans
  For a new PIN, press 2.         -> pin
  To speak to an agent, press 0.

Average wait over 135 calls
  Current menu  7.889 s
  New menu      2.815 s

Destinations that take longer to reach
  Destination  Calls  Current       New
  loans           10  4.000 s   7.000 s
  pin              5  9.000 s  10.000 s

Keys change for 135 of 135 calls (100%)
  Destination  Calls  Current  New  Old keys reach
  loans           10  1        2-1  -> balance
  pin              5  2-1      2-2  -> loans
  lost            20  2-2      3    -> pin
  balance        100  3        1    -> lost
