Main menu
  For lost card, press 1.         -> lost card
  To speak to an agent, press 0.

Average wait over 12 calls
  Current menu  5.000 s
  New menu      3.000 s

No destination takes longer to reach.

Keys change for 12 of 12 calls (100%)
  Destination  Calls  Current  New  Old keys reach
  lost card       12  1-1      1    -> lost card
