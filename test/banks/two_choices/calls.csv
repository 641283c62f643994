destination,calls
loans,5
balance,15
