Loads once 0 rooms opened (# at home, + from elsewhere, . free)
server  position  natural  rooms  ceiling  passed on
     2      0.6%        0      0        0          0
     1     93.4%        0      0        0          0
The average load is 0.0, and the highest is 0. With no ceiling it would be 0.

Loads once 0 more opened, 0 closed and 0 servers joined
server  position  natural  rooms  ceiling  passed on
     2      0.6%        0      0        0          0
     1     93.4%        0      0        0          0
The average load is 0.0, and the highest is 0. With no ceiling it would be 0.

Search lengths
servers visited  new rooms  messages
           mean          -         -
        longest          0         0

Moves
pushed onward by a lower ceiling  0
pulled toward home                0
longest chain of pulls            0

Traffic in 0.0 simulated seconds
messages acknowledged                0
messages too late for a closed room  0
packets sent                         0
packets lost                         0
packets cut off by a partition       0
packets duplicated                   0

The audit found no broken rule.
