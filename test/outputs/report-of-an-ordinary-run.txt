Loads once 100 rooms opened (# at home, + from elsewhere, . free)
server  position  natural  rooms  ceiling  passed on
     3      2.2%        5     16       16          2  #####+++++++++++
     6     13.0%        8     10       15          0  ########++.....
     1     13.8%        0      0       16          0  ................
     5     21.4%       12     12       16          0  ############....
     4     41.3%       21     16       16          5  ################
     8     76.0%       38     15       15         28  ###############
     7     87.3%        7     15       15         20  ####+++++++++++
     2     95.7%        9     16       16         13  ########++++++++
The average load is 12.5, and the highest is 16. With no ceiling it would be 38.

Loads once 50 more opened, 50 closed and 2 servers joined
server  position  natural  rooms  ceiling  passed on
     3      2.2%        8     13       13          4  #######++++++
     9     12.0%       11     12       12          3  ##########++
     6     13.0%        0      3       12          0  +++.........
     1     13.8%        1      1       13          0  #............
     5     21.4%        9      9       13          0  #########....
     4     41.3%       20     13       13          7  #############
    10     66.1%       23     12       12         18  ############
     8     76.0%       14     12       12         20  ########++++
     7     87.3%        8     12       12         16  #####+++++++
     2     95.7%        6     13       13          9  #####++++++++
The average load is 10.0, and the highest is 13. With no ceiling it would be 23.

Search lengths
servers visited  new rooms  messages
              1         37       687
              2         18       104
              3         10        80
              4         35        44
            5-8         50        80
           9-16          0         5
           mean       3.54      1.82
        longest          8        15

Moves
pushed onward by a lower ceiling   43
pulled toward home                281
longest chain of pulls              6

step in a chain  pulls
              1    157
              2     67
              3     30
              4     16
            5-8     11

Traffic in 12.8 simulated seconds
messages acknowledged                 1,000
messages too late for a closed room       0
packets sent                         13,267
packets lost                          1,301
packets cut off by a partition          416
packets duplicated                      553

The audit found no broken rule.
