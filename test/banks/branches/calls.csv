destination,calls
branch 1,7
branch 2,6
branch 3,5
branch 4,4
branch 5,3
branch 6,2
branch 7,1
pin,42
limit,30
