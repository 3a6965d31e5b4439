   0.020s  server 1 has a ceiling of 1
   0.046s  server 3 has a ceiling of 1
   0.049s  server 3 accepts room 1 (priority 3) with 0 messages
   0.049s  server 3 is full, and passes on room 2 (priority 3)
   0.052s  server 2 has a ceiling of 1
   0.052s  server 2 accepts room 3 (priority 2) with 0 messages
   0.060s  server 2 is full, and passes on room 2 (priority 3)
   0.064s  server 1 accepts room 2 (priority 3) with 0 messages
   0.081s  server 1 has a ceiling of 2
   0.094s  server 1 accepts room 4 (priority 3) with 0 messages
Loads once 4 rooms opened (# at home, + from elsewhere, . free)
server  position  natural  rooms  ceiling  passed on
     3     27.6%        2      1        1          1  #
     2     66.3%        1      1        1          1  #
     1     93.7%        1      2        2          0  #+
The average load is 1.3, and the highest is 2. With no ceiling it would be 2.

   0.213s  server 3 closes room 1 (priority 3)
   0.213s  server 3 keeps a slot for room 2 (priority 3)
   0.214s  server 1 closes room 2 (priority 3)
   0.220s  server 1 has a ceiling of 1
   0.232s  server 3 gives up its slot for room 2 (priority 3)
Loads once 0 more opened, 2 closed and 0 servers joined
server  position  natural  rooms  ceiling  passed on
     3     27.6%        0      0        1          0  .
     2     66.3%        1      1        1          0  #
     1     93.7%        1      1        1          0  #
The average load is 0.7, and the highest is 1. With no ceiling it would be 1.

Search lengths
servers visited  new rooms  messages
              1          3         0
              2          0         0
              3          1         0
           mean       1.50         -
        longest          3         0

Moves
pushed onward by a lower ceiling  0
pulled toward home                0
longest chain of pulls            0

Traffic in 0.3 simulated seconds
messages acknowledged                 0
messages too late for a closed room   0
packets sent                         73
packets lost                          8
packets cut off by a partition        0
packets duplicated                    4

The audit found no broken rule.
