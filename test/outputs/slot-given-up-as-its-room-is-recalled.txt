   0.019s  server 2 has a ceiling of 1
   0.021s  server 3 has a ceiling of 1
   0.026s  server 4 has a ceiling of 1
   0.035s  server 1 has a ceiling of 1
   0.035s  server 1 accepts room 1 (priority 3) with 0 messages
   0.037s  server 2 accepts room 2 (priority 2) with 0 messages
   0.043s  server 1 is full, and passes on room 4 (priority 2)
   0.049s  server 2 is full, and passes on room 4 (priority 2)
   0.062s  server 4 accepts room 4 (priority 2) with 0 messages
   0.071s  server 1 is full, and passes on room 5 (priority 2)
   0.071s  server 1 has a ceiling of 2
   0.071s  server 1 keeps a slot for room 4 (priority 2)
   0.089s  server 4 is full, and passes on room 3 (priority 3)
   0.091s  server 2 is full, and passes on room 5 (priority 2)
   0.093s  server 4 is full, and passes on room 5 (priority 2)
   0.096s  server 4 hands back room 4 (priority 2), as step 1 of a chain
   0.096s  server 4 keeps a slot for room 5 (priority 2)
   0.096s  server 3 accepts room 3 (priority 3) with 0 messages
   0.096s  server 3 is full, and passes on room 5 (priority 2)
   0.107s  server 2 has a ceiling of 2
   0.107s  server 2 keeps a slot for room 5 (priority 2)
   0.107s  server 2 is full, and passes on room 6 (priority 2)
   0.108s  server 4 gives up its slot for room 5 (priority 2)
   0.108s  server 4 keeps a slot for room 3 (priority 3)
   0.113s  server 4 is full, and passes on room 6 (priority 2)
   0.119s  server 3 hands back room 3 (priority 3), as step 2 of a chain
   0.119s  server 3 accepts room 6 (priority 2) with 0 messages
   0.130s  server 4 accepts room 3 (priority 3) with 0 messages
   0.155s  server 2 accepts room 5 (priority 2) with 0 messages
   0.162s  server 1 accepts room 4 (priority 2) with 0 messages
Loads once 6 rooms opened (# at home, + from elsewhere, . free)
server  position  natural  rooms  ceiling  passed on
     4      1.6%        1      1        1          1  #
     3     13.9%        0      1        1          0  +
     1     56.4%        3      2        2          1  ##
     2     65.1%        2      2        2          1  #+
The average load is 1.5, and the highest is 2. With no ceiling it would be 3.

Loads once 0 more opened, 0 closed and 0 servers joined
server  position  natural  rooms  ceiling  passed on
     4      1.6%        1      1        1          1  #
     3     13.9%        0      1        1          0  +
     1     56.4%        3      2        2          1  ##
     2     65.1%        2      2        2          1  #+
The average load is 1.5, and the highest is 2. With no ceiling it would be 3.

Search lengths
servers visited  new rooms  messages
              1          2         0
              2          1         0
              3          2         0
              4          0         0
            5-8          1         0
           mean       2.67         -
        longest          6         0

Moves
pushed onward by a lower ceiling  0
pulled toward home                2
longest chain of pulls            2

step in a chain  pulls
              1      1
              2      1

Traffic in 0.2 simulated seconds
messages acknowledged                  0
messages too late for a closed room    0
packets sent                         107
packets lost                          13
packets cut off by a partition         0
packets duplicated                     3

The audit found no broken rule.
