destination,calls
balance,100
loans,10
overdrafts,23
arrears,19
applying,21
repaying,25
savings,2
