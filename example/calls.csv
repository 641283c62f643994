destination,calls
Open an account,410
Close an account,150
Statements,380
Change of address,520
Change of name,60
Bereavement,140
Balance,9800
New mortgage,330
Existing mortgage,690
Personal loans,450
Overdrafts,610
Direct debits,1250
International payments,290
Make a payment,5200
New PIN,980
Card abroad,240
Disputed payment,1900
Activate a card,1400
Foreign currency,90
Complaints,310
Online banking,4100
Lost card,1700
