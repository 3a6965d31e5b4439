   0.008s  server 1 has a ceiling of 1
   0.013s  server 2 has a ceiling of 1
   0.019s  server 3 has a ceiling of 1
   0.026s  server 2 accepts room 1 (priority 1) with 0 messages
   0.031s  server 1 accepts room 2 (priority 3) with 0 messages
   0.044s  server 3 accepts room 4 (priority 1) with 0 messages
   0.049s  server 2 is full, and passes on room 3 (priority 2)
   0.050s  server 1 has a ceiling of 2
   0.052s  server 1 accepts room 3 (priority 2) with 0 messages
   0.053s  server 2 has a ceiling of 2
   0.053s  server 2 keeps a slot for room 3 (priority 2)
   0.059s  server 2 is full, and passes on room 5 (priority 3)
   0.072s  server 1 hands back room 3 (priority 2), as step 1 of a chain
   0.072s  server 1 accepts room 5 (priority 3) with 0 messages
   0.088s  server 2 accepts room 3 (priority 2) with 0 messages
Loads once 5 rooms opened (# at home, + from elsewhere, . free)
server  position  natural  rooms  ceiling  passed on
     2      1.3%        3      2        2          1  ##
     1      4.4%        1      2        2          0  #+
     3     16.2%        1      1        1          0  #
The average load is 1.7, and the highest is 2. With no ceiling it would be 3.

   0.226s  server 4 has a ceiling of 1
   0.226s  server 4 keeps a slot for room 3 (priority 2)
   0.238s  server 2 hands back room 3 (priority 2), as step 1 of a chain
   0.238s  server 2 keeps a slot for room 5 (priority 3)
   0.239s  server 2 has a ceiling of 1
   0.239s  server 2 gives up its slot for room 5 (priority 3)
   0.241s  server 4 accepts room 3 (priority 2) with 0 messages
   0.244s  server 1 hands back room 5 (priority 3), as step 2 of a chain
   0.262s  server 2 is full, and passes on room 5 (priority 3)
   0.279s  server 1 accepts room 5 (priority 3) with 0 messages
Loads once 0 more opened, 0 closed and 1 server joined
server  position  natural  rooms  ceiling  passed on
     2      1.3%        2      1        1          1  #
     1      4.4%        1      2        2          0  #+
     3     16.2%        1      1        1          0  #
     4     29.6%        1      1        1          0  #
The average load is 1.3, and the highest is 2. With no ceiling it would be 2.

Search lengths
servers visited  new rooms  messages
              1          3         0
              2          2         0
           mean       1.40         -
        longest          2         0

Moves
pushed onward by a lower ceiling  0
pulled toward home                3
longest chain of pulls            2

step in a chain  pulls
              1      2
              2      1

Traffic in 0.3 simulated seconds
messages acknowledged                 0
messages too late for a closed room   0
packets sent                         88
packets lost                          6
packets cut off by a partition        0
packets duplicated                    3

The audit found no broken rule.
