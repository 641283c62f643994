Main menu
  For your balance, press 1.      -> balance
  For cards, press 2.             -> Menu 2
  For loans, press 3.             -> loans
  To speak to an agent, press 0.

Menu 2: cards
  To report a lost card, press 1.  -> lost
  For a new PIN, press 2.          -> pin
  To speak to an agent, press 0.

Average wait over 135 calls
  Current menu  7.889 s
  New menu      2.852 s

Destinations that take longer to reach
  Destination  Calls  Current       New
  loans           10  4.000 s   7.000 s
  pin              5  9.000 s  11.000 s
