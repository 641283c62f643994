destination,calls
balance,100
loans,12
overdrafts,10
arrears,8
applying,25
repaying,42
savings,3
