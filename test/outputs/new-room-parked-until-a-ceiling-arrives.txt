   0.025s  server 2 has a ceiling of 1
   0.025s  server 2 accepts room 1 (priority 1) with 0 messages
   0.042s  server 2 is full, and passes on room 2 (priority 2)
   0.045s  server 1 is full, and passes on room 2 (priority 2)
   0.062s  server 1 has a ceiling of 1
   0.062s  server 1 keeps a slot for room 2 (priority 2)
   0.062s  server 1 accepts room 2 (priority 2) with 0 messages
Loads once 2 rooms opened (# at home, + from elsewhere, . free)
server  position  natural  rooms  ceiling  passed on
     2     50.8%        2      1        1          1  #
     1     54.0%        0      1        1          0  +
The average load is 1.0, and the highest is 1. With no ceiling it would be 2.

Loads once 0 more opened, 0 closed and 0 servers joined
server  position  natural  rooms  ceiling  passed on
     2     50.8%        2      1        1          1  #
     1     54.0%        0      1        1          0  +
The average load is 1.0, and the highest is 1. With no ceiling it would be 2.

Search lengths
servers visited  new rooms  messages
              1          1         0
              2          1         0
           mean       1.50         -
        longest          2         0

Moves
pushed onward by a lower ceiling  0
pulled toward home                0
longest chain of pulls            0

Traffic in 0.1 simulated seconds
messages acknowledged                 0
messages too late for a closed room   0
packets sent                         19
packets lost                          1
packets cut off by a partition        0
packets duplicated                    1

The audit found no broken rule.
