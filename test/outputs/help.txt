usage: rooms [options]
Simulates chat servers that place rooms by consistent hashing with a load ceiling. First the
rooms open. Then users chat while rooms close and open and servers join and leave.
  --servers N     servers at the start (at least 1) (8 by default)
  --rooms N       rooms that open at the start (at least 0) (100 by default)
  --messages N    chat messages that are sent later (at least 0) (1000 by default)
  --joins N       servers that join later (at least 0) (2 by default)
  --leaves N      servers that drain and leave later, oldest first (at least 0) (0 by default)
  --opens N       rooms that open later (default: half of --rooms) (at least 0)
  --closes N      rooms that close later (default: half of --rooms) (at least 0)
  --slack N       spare slots, as a percentage of the open rooms (25 by default)
  --pace TIME     time from each of those steps to the next (10ms by default)
  --loss N        percentage of packets that are lost (0 to 99) (10 by default)
  --duplicates N  percentage of the others that arrive twice (0 to 99) (5 by default)
  --partitions N  percentage of the time that the network is split in two (0 to 99) (10 by default)
  --delay TIME    longest time that a packet takes (20ms by default)
  --seed N        the same seed gives the same run (1 by default)
  --shortcuts     gateways remember where they last found each room
  --trace         also print each placement and move as it happens
  --csv           print just the last table of loads, as CSV
  -h, --help
