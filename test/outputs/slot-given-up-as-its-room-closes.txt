   0.011s  server 3 has a ceiling of 1
   0.012s  server 2 has a ceiling of 1
   0.017s  server 3 accepts room 1 (priority 1) with 0 messages
   0.020s  server 4 has a ceiling of 1
   0.023s  server 1 has a ceiling of 1
   0.037s  server 3 is full, and passes on room 2 (priority 3)
   0.040s  server 3 is full, and passes on room 3 (priority 3)
   0.056s  server 4 accepts room 2 (priority 3) with 0 messages
   0.060s  server 4 is full, and passes on room 3 (priority 3)
   0.079s  server 1 accepts room 3 (priority 3) with 0 messages
   0.124s  server 4 is full, and passes on room 4 (priority 1)
   0.139s  server 1 is full, and passes on room 4 (priority 1)
   0.147s  server 2 accepts room 4 (priority 1) with 0 messages
Loads once 4 rooms opened (# at home, + from elsewhere, . free)
server  position  natural  rooms  ceiling  passed on
     4     11.0%        1      1        1          2  +
     1     17.7%        0      1        1          1  +
     2     49.3%        0      1        1          0  +
     3     79.5%        3      1        1          2  #
The average load is 1.0, and the highest is 1. With no ceiling it would be 3.

   0.206s  server 2 closes room 4 (priority 1)
   0.207s  server 3 closes room 1 (priority 1)
   0.207s  server 3 keeps a slot for room 2 (priority 3)
   0.422s  server 4 hands back room 2 (priority 3), as step 1 of a chain
   0.422s  server 4 keeps a slot for room 4 (priority 1)
   0.430s  server 3 accepts room 2 (priority 3) with 0 messages
   0.630s  server 4 gives up its slot for room 4 (priority 1)
   0.630s  server 4 keeps a slot for room 3 (priority 3)
   0.644s  server 1 hands back room 3 (priority 3), as step 2 of a chain
   0.655s  server 4 accepts room 3 (priority 3) with 0 messages
Loads once 0 more opened, 2 closed and 0 servers joined
server  position  natural  rooms  ceiling  passed on
     4     11.0%        0      1        1          0  +
     1     17.7%        0      0        1          0  .
     2     49.3%        0      0        1          0  .
     3     79.5%        2      1        1          1  #
The average load is 0.5, and the highest is 1. With no ceiling it would be 2.

Search lengths
servers visited  new rooms  messages
              1          1         0
              2          1         0
              3          2         0
           mean       2.25         -
        longest          3         0

Moves
pushed onward by a lower ceiling  0
pulled toward home                2
longest chain of pulls            2

step in a chain  pulls
              1      1
              2      1

Traffic in 0.7 simulated seconds
messages acknowledged                  0
messages too late for a closed room    0
packets sent                         137
packets lost                           7
packets cut off by a partition        50
packets duplicated                     8

The audit found no broken rule.
