Main menu
  For E, press 2.  -> Menu 2
  For G, press 3.  -> Menu 3
  For J, press 4.  -> Menu 4
  For A, press 1.  -> Menu 1
  Agent, press 0.

Menu 2: E
  For F, press 1.  -> Menu 2-1
  For s, press 2.  -> s
  Agent, press 0.

Menu 2-1: F
  For r, press 1.  -> r
  Agent, press 0.

Menu 3: G
  For H, press 1.  -> Menu 3-1
  For I, press 2.  -> Menu 3-2
  For t, press 3.  -> t
  Agent, press 0.

Menu 3-1: H
  For u, press 1.  -> u
  Agent, press 0.

Menu 3-2: I
  For w, press 1.  -> w
  For v, press 2.  -> v
  Agent, press 0.

Menu 4: J
  For x, press 1.  -> x
  Agent, press 0.

Menu 1: A
  For C, press 1.  -> Menu 1-1
  For B, press 2.  -> Menu 1-2
  For q, press 3.  -> q
  Agent, press 0.

Menu 1-1: C
  For m, press 1.  -> m
  For n, press 2.  -> n
  Agent, press 0.

Menu 1-2: B
  For p, press 1.  -> p
  For o, press 2.  -> o
  Agent, press 0.

Average wait over 12,819 calls
  Current menu  11.120 s
  New menu      11.119 s

Destinations that take longer to reach
  Destination  Calls   Current       New
  n                2  18.600 s  20.000 s
  o                4  19.600 s  23.000 s

Keys change for 2,212 of 12,819 calls (18%)
  Destination  Calls  Current  New    Old keys reach
  m                5  1-2-1    1-1-1  -> p
  o                4  1-1-1-1  1-2-2  -> m
  p                3  1-2-2    1-2-1  -> o
  s            2,000  2-4      2-2    nothing
  x              200  4-3      4-1    nothing
