destination,calls
balance,47
loans,15
applying,18
repaying,20
