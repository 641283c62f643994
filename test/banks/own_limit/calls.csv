destination,calls
pin,12
lost card,20
limit,4
balance,90
