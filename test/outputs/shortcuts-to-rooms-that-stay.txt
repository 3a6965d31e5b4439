Loads once 3 rooms opened (# at home, + from elsewhere, . free)
server  position  natural  rooms  ceiling  passed on
     3      2.2%        0      1        1          1  +
     1     13.8%        0      1        1          0  +
     2     95.7%        3      1        1          2  #
The average load is 1.0, and the highest is 1. With no ceiling it would be 3.

Loads once 0 more opened, 0 closed and 0 servers joined
server  position  natural  rooms  ceiling  passed on
     3      2.2%        0      1        1          1  +
     1     13.8%        0      1        1          0  +
     2     95.7%        3      1        1          2  #
The average load is 1.0, and the highest is 1. With no ceiling it would be 3.

Search lengths
servers visited  new rooms  messages
              1          1        84
              2          1         3
              3          1         3
           mean       2.00      1.10
        longest          3         3

Moves
pushed onward by a lower ceiling  0
pulled toward home                0
longest chain of pulls            0

Traffic in 93.0 simulated seconds
messages acknowledged                 90
messages too late for a closed room    0
packets sent                         408
packets lost                           0
packets cut off by a partition         0
packets duplicated                     0

The audit found no broken rule.
