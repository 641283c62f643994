destination,calls
loans,5
pin,8
limit,2
balance,60
lost card,125
