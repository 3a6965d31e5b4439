# Rooms With Bounded Load

Simulated chat servers place rooms by consistent hashing, under a firm load ceiling. A full server
passes a new room clockwise and remembers it. When a room closes or a server joins, the vacancy
pulls a displaced room back, which leaves another vacancy, and so on. The command runs this over a
network that loses, repeats, reorders and partitions, and reports loads, search lengths and moves.

## Running it

    stet build
    tmp/main
    tmp/main --servers 40 --rooms 2000 --joins 10 --slack 5 --loss 30
    tmp/main --help

A run opens its rooms and lets things settle. Then users chat while rooms close and open and servers
join and leave. The report begins like this, where `natural` is the load with no ceiling:

    Loads once 100 rooms opened (# at home, + from elsewhere, . free)
    server  position  natural  rooms  ceiling  passed on
         2      0.6%        5     12       16          0  #####+++++++....
         5      2.2%        0      0       16          0  ................
         7     22.1%       20     15       15          5  ###############
         6     31.8%        9     14       15          0  #########+++++.
         4     49.9%       21     16       16          5  ################
         3     58.1%        7     12       16          0  #######+++++....
         8     87.1%       33     15       15         18  ###############
         1     93.4%        5     16       16          7  ###+++++++++++++
    The average load is 12.5, and the highest is 16. With no ceiling it would be 33.

`--trace` also prints each placement and move, and each slot that's kept for a room or given up
before the room arrives. This run ends with a chain:

    tmp/main --servers 3 --rooms 3 --opens 0 --joins 0 --slack 0 --messages 9 --pace 1s --seed 4 --trace

    11.018s  server 2 closes room 1 (priority 2)
    11.018s  server 2 keeps a slot for room 2 (priority 2)
    11.030s  server 3 hands back room 2 (priority 2), as step 1 of a chain
    11.030s  server 3 keeps a slot for room 3 (priority 2)
    11.034s  server 2 accepts room 2 (priority 2) with 2 messages
    11.081s  server 1 hands back room 3 (priority 2), as step 2 of a chain
    11.084s  server 3 accepts room 3 (priority 2) with 2 messages

### Scaling down, and a rolling replacement

`--leaves N` asks the N lowest-numbered servers to leave, at random times. N has to be less than
`--servers` plus `--joins`. Servers take turns: each drains its rooms onward, and then hands its part
of the circle to the next server. This run replaces all four servers while users chat:

    tmp/main --servers 4 --joins 4 --leaves 4 --rooms 60 --opens 0 --closes 0 --pace 100ms

    Loads once 0 more opened, 0 closed, 4 servers joined and 4 left
    server  position  natural  rooms  ceiling  passed on
         5      2.2%        5     19       19          5  ####+++++++++++++++
         7     22.1%       12     17       19          0  ############+++++..
         6     31.8%        6      6       19          0  ######.............
         8     87.1%       37     18       18         19  ##################

Further down are the rooms that each server hosted as it started to drain, and the simulated seconds
from being asked until it could be switched off:

    Drains
    server  rooms  seconds
         1     15    0.288
         2     15    0.311
         3      5    0.278
         4     16    0.184

`--trace` shows both ends of each drain:

    30.310s  server 1 starts to drain
    30.545s  server 1 leaves

### Shortcuts

A chat message starts at its room's home and walks to the host. With `--shortcuts`, each gateway
remembers which server last acknowledged a message for a room, and sends the room's later messages
and its close straight there. Nobody tells it when the room moves. The remembered server then passes
the request onward or back toward home, and every visit counts. A gateway forgets a room when it's
answered that the room has closed, and forgets a server that leaves.

    tmp/main --servers 50 --rooms 2000 --messages 200000 --slack 5
    tmp/main --servers 50 --rooms 2000 --messages 200000 --slack 5 --shortcuts

| | Without | With `--shortcuts` |
|-|-:|-:|
| Messages that visit one server | 116,454 | 187,098 |
| Mean servers that a message visits | 3.34 | 1.27 |
| Most servers that a message visits | 69 | 67 |
| Packets sent | 2,557,532 | 1,528,692 |

A gateway's first message to a room still walks the whole way, so quiet rooms save little. Rooms move
by the same rules, but other counts can differ slightly, since the network's faults fall on different
packets.

Shortcuts can also get more messages refused as too late, since a close that takes one can overtake a
message that didn't. This run refuses 106 messages, and with `--shortcuts` it refuses 137:

    tmp/main --servers 20 --rooms 100 --opens 2000 --closes 2000 --messages 50000 --slack 0 --loss 40 --seed 3

### Comparing runs

`--csv` prints just the last table, after any trace. For the rolling replacement above, that's:

    server,natural,rooms,ceiling,passed_on
    5,5,19,19,5
    7,12,17,19,0
    6,6,6,19,0
    8,37,18,18,19

### Limits

A run's steps (rooms, opens, closes, messages, joins and leaves, added up) times its `--pace` may come
to at most 87,600,000 hours, which is 10,000 years. A longer run is refused at the start, as a wrong
option.

Waiting for the network adds to that. A run that needs more than 315,360,000 simulated hours in all,
which is 36,000 years, stops there and says so. What it has printed stays, and no further table, report
or CSV follows. A shorter `--delay` makes the waits shorter.

It exits with 1 if its audit finds a broken rule, with 2 for a wrong option, with 3 if it runs out of
simulated time, and with 102 if memory runs out.

A million rooms on 8 servers take under 30 seconds and about 850 MB. A run's time follows the packets
that it simulates. Those grow quickly when rooms are far from home, as with many servers and no slack,
or thousands of joins among thousands of rooms.

Joins at a fast `--pace` cost as much, even with few rooms or few joins. Searches get long while the
circle and the ceilings keep changing under them, and a search can visit a server more than once. Each
of these fast runs simulates over 100 million packets:
- `--servers 1 --joins 10000 --messages 100000` has only 100 rooms, and takes under a second. With
  `--pace 1ms` it takes about 90 seconds, and a message makes up to 4,824 visits.
- `--servers 1 --rooms 100000 --joins 100` takes about 10 seconds. With `--pace 0s` it takes about
  three minutes, and one new room makes 221 visits among 101 servers.

## The code

| In src/ | |
|-|-|
| server, joining, leaving, slots | A server's rules. Start here. |
| server_terms | The terms that a server's claims are stated in |
| registry, ceiling | The node that counts rooms and servers, announces the ceilings and gives leaves their turns |
| gateway | The nodes that users talk to, and their shortcuts |
| protocol, room, history, ring | What the nodes say to each other, a room's messages, and the circle |
| link, transport, network | Ordered, reliable links, and the faulty network under them |
| cluster, simulation, workload, audit, slot_audit, leave_audit | The simulation, and its check of the rules |
| main, options, stats, report, narration | The command |

A few functions that run for every message are `inline`, since calling them added about 1% to the
instructions of a run.

## What's proved, and what isn't

NOTES.md lists the rules. The proofs cover calls that end and don't panic. They're about one node,
the links or the command, and no proof puts those together. So the rules for the whole cluster are
audited as it runs.

**Proved of a server**
- The rooms that it hosts, plus those that it keeps a slot for, never exceed the last ceiling that it
  heard. A drain counts as a ceiling of 0, and a new server has no slots until it has joined.
- It accepts a room only if a slot was kept for it, or one is free that no room is waiting for. That
  it refuses a room only when it's full is only audited and tested.
- A vacancy is kept for the highest-priority room on the server's waiting list. A server that has
  joined leaves no slot free while that list has a room. That the list holds the rooms that overflowed
  past the server (rule 2 in NOTES.md), and that the chosen room is then fetched, are only audited and
  tested.
- A slot keeps its step in a chain when it goes to another room, because the first has closed or been
  recalled nearer home. That's only tested for a server that has a parked room, which is one that
  every server refused. So are the step that a slot starts with, and the steps in the report.
- It never drops or copies a room. Each one is either still with it or sent on to a server, unless it
  has acknowledged the room's close. The room keeps every chat message that it had or that the server
  acknowledged, each in its place, and gains no others. That the room then reaches a host, that each
  request is answered, and that a server holds nothing when it leaves, are only audited and tested.
- It acknowledges a chat message for a room that it hosts at once, in its own name, and counts no
  further visit. The proof leaves out a server that takes itself to be out of the circle. That only a
  server that's leaving does so is only tested.

**Proved of a gateway**
- It sends a chat message or a close to the server that it remembers for the room, if there is one,
  and that's the search's first visit. That a stale shortcut still leads to the room is only audited
  and tested.
- With shortcuts, it remembers which server sent it the room's last acknowledgment, until it's
  answered that the room has closed, or that server says it's leaving. Without them, it remembers
  none. That `--shortcuts` turns them on is only tested.

**Proved of the ceilings**
- Their formula leaves a slot for every room. It gives no server more than the average number of slots
  rounded up, or 1 if that's more. That the announced ceilings follow this formula, for the true
  number of rooms, is only audited and tested.
- When the registry announces ceilings, it tells every server whose ceiling has changed. That it
  announces after each change, and knows what each ceiling was before a leave, is only tested.

**Proved of the links**
- Whatever the network loses, repeats or delays, each link queues its messages for delivery once each,
  in the order sent. Handing them from that queue to the nodes is only tested.
- The network counts as quiet only when every message that was sent has been through that queue. The
  same goes for the messages to and from a server that leaves.

**Proved of the audit**
- Its check of a room that arrives passes only if the room has exactly the messages that the audit
  recorded, in order, however old they are. That it records each message, checks each arrival and
  passes a long room that's intact, is only tested.

**Proved of the command**
- A run that passes has been audited twice once things were quiet, and anything that the audit rejects
  ends the command with 1. That the audit sees every step, and rejects the right things, is only
  tested.
- No run starts if its steps times its pace come to more than 10,000 years. That a run within the
  limit is allowed is only tested.
- The clock never passes 36,000 years, and no packet or retry is due so late that its time can't be
  counted. A run gives up only on a wait that ends beyond that limit. It then prints no more of its
  output, and ends with 3.
- No run starts that would ask every server to leave.

**Checked by each server**, which panics if it would host or park a second copy of a room, or is told
to forget one that it hosts. The proof that it loses no room relies on that.

**Audited in every run**
- At each step: a room has at most one host, it arrives with the messages that it left with, and each
  acknowledgment names its message's true place. No open room is reported missing.
- At each step: no server is beyond its ceiling, and none refuses a room unless it's full, or evicts
  one unless it's too full. A new server counts as full while it handles its backlog. No vacancy is
  left unused, or goes to a room while a better one has overflowed past it. The audit tells which
  rooms those are from where it saw them, and not from the server's list. A room that has closed, or
  been recalled nearer its home, may be either chosen or skipped, since the server may not have
  heard yet.
- At each step: a server drains only if it was asked and another is ready to serve, and its ceiling is
  0 from then on. As it leaves, it holds no room or request, and no message is on its way to or from
  it. None is sent to it later. The simulation then drops the server, with all its state.
- Once things are quiet: every request was answered once, no move, join or leave is unfinished, every
  open room has a host and all its messages, no server has more than its share, and each server
  remembers just the rooms that are beyond it, and is full if there are any.

**Only tested**
- Placement matches a plain model of the spec, when changes, including leaves, come one at a time.
- The audit passes for every delivery order of some small races, and for generated workloads on
  generated faults. Those runs also come to rest, which isn't proved.
- With shortcuts, each message's and close's first server and count of visits match a model, on
  generated workloads and faults.
- The reported search lengths and the number of moves match a count of what was delivered.
- A drain's rooms and seconds, and the CSV, match examples.
- Each pull's step in its chain matches a model that follows the slots as they change hands.
- The trace's lines are enough to work out which rooms each server hosts or keeps a slot for.
  Each ceiling there is the last that its server heard.
- The time for each packet stays within 15 times a small cluster's, with up to 150,000 servers.
- A few busy rooms on servers that keep being replaced take at most twice as long as the chat and the
  replacements do apart.
- The audit rejects an example of each kind of broken rule.
