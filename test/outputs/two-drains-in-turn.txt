   0.002s  server 2 has a ceiling of 1
   0.002s  server 2 accepts room 1 (priority 2) with 0 messages
   0.002s  server 1 has a ceiling of 1
   0.002s  server 3 has a ceiling of 1
   1.002s  server 2 is full, and passes on room 2 (priority 3)
   1.003s  server 1 accepts room 2 (priority 3) with 0 messages
   2.002s  server 2 is full, and passes on room 3 (priority 2)
   2.002s  server 1 has a ceiling of 2
   2.003s  server 1 accepts room 3 (priority 2) with 0 messages
   3.002s  server 2 has a ceiling of 2
   3.002s  server 2 keeps a slot for room 3 (priority 2)
   3.002s  server 2 is full, and passes on room 4 (priority 2)
   3.003s  server 1 hands back room 3 (priority 2), as step 1 of a chain
   3.003s  server 1 accepts room 4 (priority 2) with 0 messages
   3.004s  server 2 accepts room 3 (priority 2) with 0 messages
   4.002s  server 3 has a ceiling of 2
   4.002s  server 1 has a ceiling of 3
   4.002s  server 2 is full, and passes on room 5 (priority 1)
   4.003s  server 1 accepts room 5 (priority 1) with 0 messages
Loads once 5 rooms opened (# at home, + from elsewhere, . free)
server  position  natural  rooms  ceiling  passed on
     2     60.8%        5      2        2          3  ##
     1     65.0%        0      3        3          0  +++
     3     69.4%        0      0        2          0  ..
The average load is 1.7, and the highest is 3. With no ceiling it would be 5.

   5.002s  server 3 has a ceiling of 3
   5.002s  server 2 has a ceiling of 4
   5.002s  server 2 keeps a slot for room 5 (priority 1)
   5.002s  server 2 keeps a slot for room 4 (priority 2)
   5.002s  server 1 starts to drain
   5.002s  server 1 has a ceiling of 0
   5.002s  server 1 pushes room 2 (priority 3) onward
   5.002s  server 1 pushes room 4 (priority 2) onward
   5.002s  server 1 pushes room 5 (priority 1) onward
   5.003s  server 3 accepts room 2 (priority 3) with 0 messages
   5.003s  server 3 accepts room 4 (priority 2) with 0 messages
   5.003s  server 3 accepts room 5 (priority 1) with 0 messages
   5.004s  server 3 hands back room 5 (priority 1), as step 1 of a chain
   5.004s  server 3 hands back room 4 (priority 2), as step 1 of a chain
   5.006s  server 2 accepts room 5 (priority 1) with 0 messages
   5.006s  server 2 accepts room 4 (priority 2) with 0 messages
   5.012s  server 1 leaves
   6.002s  server 2 starts to drain
   6.002s  server 2 has a ceiling of 0
   6.002s  server 2 pushes room 4 (priority 2) onward
   6.002s  server 2 pushes room 3 (priority 2) onward
   6.002s  server 2 pushes room 1 (priority 2) onward
   6.002s  server 2 pushes room 5 (priority 1) onward
   6.002s  server 3 has a ceiling of 7
   6.003s  server 3 accepts room 4 (priority 2) with 0 messages
   6.003s  server 3 accepts room 3 (priority 2) with 0 messages
   6.003s  server 3 accepts room 1 (priority 2) with 0 messages
   6.003s  server 3 accepts room 5 (priority 1) with 0 messages
   6.012s  server 2 leaves
Loads once 0 more opened, 0 closed, 0 servers joined and 2 left
server  position  natural  rooms  ceiling  passed on
     3     69.4%        5      5        7          0  #####..
The average load is 5.0, and the highest is 5. With no ceiling it would be 5.

Search lengths
servers visited  new rooms  messages
              1          1         0
              2          4         0
           mean       1.80         -
        longest          2         0

Moves
pushed onward by a lower ceiling  7
pulled toward home                3
longest chain of pulls            1

step in a chain  pulls
              1      3

Drains
server  rooms  seconds
     1      3    0.012
     2      4    0.012

Traffic in 7.0 simulated seconds
messages acknowledged                  0
messages too late for a closed room    0
packets sent                         164
packets lost                           0
packets cut off by a partition         0
packets duplicated                     0

The audit found no broken rule.
