destination,calls
advice,50
fees,5
balance,100
pin,60
