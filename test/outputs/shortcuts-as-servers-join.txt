Loads once 6 rooms opened (# at home, + from elsewhere, . free)
server  position  natural  rooms  ceiling  passed on
     2     60.8%        6      2        2          4  ##
     1     65.0%        0      2        2          2  ++
     3     69.4%        0      2        2          0  ++
The average load is 2.0, and the highest is 2. With no ceiling it would be 6.

Loads once 0 more opened, 0 closed and 2 servers joined
server  position  natural  rooms  ceiling  passed on
     5      5.3%        0      1        1          2  +
     2     60.8%        2      1        1          3  +
     1     65.0%        0      2        2          1  ++
     3     69.4%        0      1        1          0  +
     4     97.9%        4      1        1          3  #
The average load is 1.2, and the highest is 2. With no ceiling it would be 4.

Search lengths
servers visited  new rooms  messages
              1          1       101
              2          1         6
              3          4         7
              4          0         5
            5-8          0         1
           mean       2.50      1.32
        longest          3         5

Moves
pushed onward by a lower ceiling  2
pulled toward home                5
longest chain of pulls            2

step in a chain  pulls
              1      4
              2      1

Traffic in 128.0 simulated seconds
messages acknowledged                120
messages too late for a closed room    0
packets sent                         716
packets lost                           0
packets cut off by a partition         0
packets duplicated                     0

The audit found no broken rule.
