destination,calls
loans,8
travel,2
statements,4
balance,9
payments,150
lost card,30
