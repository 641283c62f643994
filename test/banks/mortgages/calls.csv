destination,calls
balance,50
loans,9
applying,19
repaying,21
