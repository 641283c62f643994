destination,calls
balance,100
loans,12
overdrafts,10
arrears,3
applying,20
repaying,30
savings,25
