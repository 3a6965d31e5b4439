Loads once 10 rooms opened (# at home, + from elsewhere, . free)
server  position  natural  rooms  ceiling  passed on
     3     61.5%        7      3        3          4  ###
     1     76.6%        1      4        4          1  #+++
     2     93.0%        2      3        3          0  ##+
The average load is 3.3, and the highest is 4. With no ceiling it would be 7.

Loads once 5 more opened, 5 closed and 1 server joined
server  position  natural  rooms  ceiling  passed on
     4     44.2%        6      2        2          4  ##
     3     61.5%        1      2        2          3  #+
     1     76.6%        2      3        3          2  ##+
     2     93.0%        1      3        3          0  #++
The average load is 2.5, and the highest is 3. With no ceiling it would be 6.

Search lengths
servers visited  new rooms  messages
              1          3         0
              2          2         0
              3          6         0
              4          1         0
            5-8          3         0
           mean       2.93         -
        longest          5         0

Moves
pushed onward by a lower ceiling   5
pulled toward home                15
longest chain of pulls             3

step in a chain  pulls
              1     10
              2      1
              3      4

Traffic in 0.8 simulated seconds
messages acknowledged                  0
messages too late for a closed room    0
packets sent                         509
packets lost                          56
packets cut off by a partition        47
packets duplicated                    25

The audit found no broken rule.
