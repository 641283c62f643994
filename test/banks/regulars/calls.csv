destination,calls
loans,8
travel,2
statements,10
balance,100
payments,50
lost card,30
