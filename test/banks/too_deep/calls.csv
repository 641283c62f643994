destination,calls
loans,8
applying,11
repaying,25
arrears,3
balance,70
