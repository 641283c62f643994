month,calls,destination
May,400,"fees, rates"
May,1000,balance
June,600,"fees, rates"
