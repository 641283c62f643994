destination,calls
m,5
n,2
o,4
p,3
q,5
r,5000
s,2000
t,1000
u,2000
v,600
w,2000
x,200
