destination,calls
balance,60
payments,40
