# Rooms With Bounded Load

Simulated chat servers place rooms by consistent hashing, under a firm load ceiling. A full server
passes a new room clockwise and remembers it. When a room closes or a server joins, the vacancy
pulls a displaced room back, which leaves another vacancy, and so on. The command runs this over a
network that loses, repeats, reorders and partitions, and reports loads, search lengths and moves.

## Running it

    stet build
    tmp/main
    tmp/main --servers 40 --rooms 2000 --joins 10 --slack 5 --loss 30
    tmp/main --help

A run opens its rooms and lets things settle. Then users chat while rooms close and open and servers
join. The report begins like this, where `natural` is the load with no ceiling:

    Loads once 100 rooms opened (# at home, + from elsewhere, . free)
    server  position  natural  rooms  ceiling  passed on
         2      0.6%        5     12       16          0  #####+++++++....
         5      2.2%        0      0       16          0  ................
         7     22.1%       20     15       15          5  ###############
         6     31.8%        9     14       15          0  #########+++++.
         4     49.9%       21     16       16          5  ################
         3     58.1%        7     12       16          0  #######+++++....
         8     87.1%       33     15       15         18  ###############
         1     93.4%        5     16       16          7  ###+++++++++++++
    The average load is 12.5, and the highest is 16. With no ceiling it would be 33.

`--trace` also prints each placement and move. This run ends with a chain:

    tmp/main --servers 3 --rooms 3 --opens 0 --joins 0 --slack 0 --messages 9 --pace 1s --seed 4 --trace

    11.018s  server 2 closes room 1 (priority 2)
    11.018s  server 2 keeps a slot for room 2 (priority 2)
    11.030s  server 3 hands back room 2 (priority 2), as step 1 of a chain
    11.030s  server 3 keeps a slot for room 3 (priority 2)
    11.034s  server 2 accepts room 2 (priority 2) with 2 messages
    11.081s  server 1 hands back room 3 (priority 2), as step 2 of a chain
    11.084s  server 3 accepts room 3 (priority 2) with 2 messages

It exits with 1 if its audit finds a broken rule, and with 2 for a wrong option. Sizes are limited
only by memory, and it exits with 102 if that runs out. A million rooms on 8 servers take about 25
seconds and 700 MB.

## The code

| In src/ | |
|-|-|
| server, joining, slots | A server's rules. Start here. |
| registry, ceiling | The node that counts rooms and servers, and announces the ceilings |
| gateway | The nodes that users talk to |
| protocol, room, ring | What the nodes say to each other, and the circle |
| link, transport, network | Ordered, reliable links, and the faulty network under them |
| cluster, simulation, workload, audit | The simulation, and its check of the rules |
| main, stats, report, narration | The command |

## What's proved, and what isn't

NOTES.md lists the rules. The proofs are each about one node, in calls that don't panic.

**Proved**
- The rooms that a server hosts, plus those that it keeps a slot for, never exceed its ceiling. It
  accepts a room exactly when it kept a slot for it, or has a free one that no room is waiting for.
- A vacancy goes to the highest-priority room on the server's waiting list. After each message, a
  server that has joined has no free slot while that list has a room. That the list holds just the
  rooms that overflowed past the server is only audited and tested.
- Taking a room into a slot, or out of one, leaves its messages as they were, and a new message goes
  at the end. Carrying the room from one server to another is only audited and tested.
- The receiving end of a link hands messages on once each and in order, if the packets hold what was
  sent under their numbers. Numbering and resending are only tested.
- The ceilings' formula leaves a slot for every room, and gives no server more than the average
  number of slots rounded up, or 1. The registry's counting and announcing are only tested.

**Audited in every run**
- At each step: a room has at most one host, it arrives with the messages that it left with, and each
  acknowledgment names its message's true place. No open room is reported missing.
- Once things are quiet: every request was answered once, every open room has a host and all its
  messages, no server has more than its share, and each server remembers just the rooms that are
  beyond it, and is full if there are any.

**Only tested**
- Placement matches a plain model of the spec, when changes come one at a time.
- The audit passes for every delivery order of some small races, and for generated workloads on
  generated faults. Those runs also come to rest, which isn't proved.
