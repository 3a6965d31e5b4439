Loads once 12 rooms opened (# at home, + from elsewhere, . free)
server  position  natural  rooms  ceiling  passed on
     2     28.3%        7      3        3          4  ###
     4     46.0%        0      3        3          1  +++
     3     55.8%        2      3        3          0  ##+
     1     66.3%        3      3        3          0  ###
The average load is 3.0, and the highest is 3. With no ceiling it would be 7.

Loads once 4 more opened, 8 closed and 1 server joined
server  position  natural  rooms  ceiling  passed on
     2     28.3%        2      2        2          1  ##
     4     46.0%        0      1        1          0  +
     3     55.8%        2      2        2          0  ##
     5     65.8%        4      1        1          3  #
     1     66.3%        0      2        2          1  ++
The average load is 1.6, and the highest is 2. With no ceiling it would be 4.

Search lengths
servers visited  new rooms  messages
              1          3       261
              2          2        26
              3          1         6
              4          5         5
            5-8          5         2
           mean       3.88      1.20
        longest          7         5

Moves
pushed onward by a lower ceiling   5
pulled toward home                19
longest chain of pulls             2

step in a chain  pulls
              1     14
              2      5

Traffic in 325.0 simulated seconds
messages acknowledged                  300
messages too late for a closed room      0
packets sent                         1,794
packets lost                             0
packets cut off by a partition           0
packets duplicated                       0

The audit found no broken rule.
