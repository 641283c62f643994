destination,calls
balance,100
payments,20
statements,10
advice,30
arrears,4
