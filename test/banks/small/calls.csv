destination,calls
loans,10
pin,5
lost,20
balance,100
