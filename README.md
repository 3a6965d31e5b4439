# Rooms With Bounded Load

This program simulates a chat service that spreads its rooms over servers by consistent hashing, under
a firm load ceiling. Use it to see what such a ceiling costs: how even the loads are, how many servers
a message visits to find its room, and how often rooms move.

Rooms and servers are hashed onto a circle, and a room's *home* is the first server clockwise from it.
Each server has as many *slots* for rooms as its ceiling allows. A full server passes a new room
clockwise and remembers it. When a room closes or a server joins, the vacancy pulls a displaced room
back, which leaves another vacancy, and so on in a *chain*. Users reach the servers through
*gateways*, and one *registry* counts the rooms and announces the ceilings. All of them talk over a
network that loses, repeats, reorders and partitions, while an *audit* watches for broken rules.

## Running it

Build the program, and run it with its defaults:

    stet build
    tmp/main

Options set the size of the service and the network's faults, and `--help` lists them all. The same
options always give the same output, and `--seed` chooses another run.

    tmp/main --servers 40 --rooms 2000 --joins 10 --slack 5 --loss 30
    tmp/main --help

A run opens its rooms and lets things settle. Then users chat while rooms close and open and servers
join and leave. With the defaults, the report begins like this:

    Loads once 100 rooms opened (# at home, + from elsewhere, . free)
    server  position  natural  rooms  ceiling  passed on
         2      0.6%        5     12       16          0  #####+++++++....
         5      2.2%        0      0       16          0  ................
         7     22.1%       20     15       15          5  ###############
         6     31.8%        9     14       15          0  #########+++++.
         4     49.9%       21     16       16          5  ################
         3     58.1%        7     12       16          0  #######+++++....
         8     87.1%       33     15       15         18  ###############
         1     93.4%        5     16       16          7  ###+++++++++++++
    The average load is 12.5, and the highest is 16. With no ceiling it would be 33.

| Column | Meaning |
|-|-|
| server | The server's number. Servers are numbered as they start, and the rows go clockwise. |
| position | How far around the circle the server is. |
| natural | How many rooms have this server as their home, which would be its load with no ceiling. |
| rooms | How many rooms it hosts. |
| ceiling | The most rooms that it may have. The open rooms, plus `--slack` percent, are shared out. |
| passed on | How many open rooms overflowed past it, and are hosted further clockwise. |

The bar has `#` for each room that's at home, `+` for each room from elsewhere and `.` for each free
slot. The bars are scaled down if a ceiling is above 30.

The same table follows for the end of the run. After it come the lengths of searches, the moves and
their chains, the traffic, and the audit's verdict.

### Following the rooms

`--trace` also prints each placement and move, and each slot that's kept for a room or given up
before the room arrives. This run's trace includes a chain:

    tmp/main --servers 3 --rooms 3 --opens 0 --joins 0 --slack 0 --messages 9 --pace 1s --seed 4 --trace

    11.018s  server 2 closes room 1 (priority 2)
    11.018s  server 2 keeps a slot for room 2 (priority 2)
    11.030s  server 3 hands back room 2 (priority 2), as step 1 of a chain
    11.030s  server 3 keeps a slot for room 3 (priority 2)
    11.034s  server 2 accepts room 2 (priority 2) with 2 messages
    11.081s  server 1 hands back room 3 (priority 2), as step 2 of a chain
    11.084s  server 3 accepts room 3 (priority 2) with 2 messages

### Scaling down, and a rolling replacement

`--leaves N` asks the N lowest-numbered servers to leave, at random times. N has to be less than
`--servers` plus `--joins`. Servers take turns: each drains its rooms onward, and then hands its part
of the circle to the next server. One may start to drain while the last still waits for the registry's
final reply. This run replaces all four servers while users chat, and ends with these loads:

    tmp/main --servers 4 --joins 4 --leaves 4 --rooms 60 --opens 0 --closes 0 --pace 100ms

    Loads once 0 more opened, 0 closed, 4 servers joined and 4 left
    server  position  natural  rooms  ceiling  passed on
         5      2.2%        5     19       19          5  ####+++++++++++++++
         7     22.1%       12     17       19          0  ############+++++..
         6     31.8%        6      6       19          0  ######.............
         8     87.1%       37     18       18         19  ##################

Further down are the rooms that each server hosted as it started to drain, and the simulated seconds
from being asked until it could be switched off:

    Drains
    server  rooms  seconds
         1     15    0.288
         2     15    0.311
         3      5    0.278
         4     16    0.184

`--trace` shows both ends of each drain:

    30.310s  server 1 starts to drain
    30.545s  server 1 leaves

### Shortcuts

A chat message starts at its room's home and walks to the host. With `--shortcuts`, each gateway
remembers which server last acknowledged a message for a room, and sends the room's later messages
and its close straight there. Nobody tells it when the room moves. The remembered server then passes
the request onward or back toward home, and every visit counts. A gateway forgets a room when it's
answered that the room has closed, and forgets a server that leaves.

    tmp/main --servers 50 --rooms 2000 --messages 200000 --slack 5
    tmp/main --servers 50 --rooms 2000 --messages 200000 --slack 5 --shortcuts

| | Without | With `--shortcuts` |
|-|-:|-:|
| Messages that visit one server | 116,454 | 187,098 |
| Mean servers that a message visits | 3.34 | 1.27 |
| Most servers that a message visits | 69 | 67 |
| Packets sent | 2,557,532 | 1,528,692 |

A gateway's first message to a room still walks the whole way, so quiet rooms save little. Rooms move
by the same rules, but other counts can differ slightly, since the network's faults fall on different
packets.

Shortcuts can also get more messages refused as too late, since a close that takes one can overtake a
message that didn't. This run refuses 106 messages, and with `--shortcuts` it refuses 137:

    tmp/main --servers 20 --rooms 100 --opens 2000 --closes 2000 --messages 50000 --slack 0 --loss 40 --seed 3

### Comparing runs

`--csv` prints just the last table, after any trace. For the rolling replacement above, that's:

    server,natural,rooms,ceiling,passed_on
    5,5,19,19,5
    7,12,17,19,0
    6,6,6,19,0
    8,37,18,18,19

### Limits and exit codes

A run's steps (rooms, opens, closes, messages, joins and leaves, added up) times its `--pace` may come
to at most 87,600,000 hours, which is 10,000 years. A longer run is refused at the start, as a wrong
option.

Waiting for the network adds to that. A run that needs more than 315,360,000 simulated hours in all,
which is 36,000 years, stops there and says so. What it has printed stays, and no further table, report
or CSV follows. A shorter `--delay` makes the waits shorter.

The command exits with 0 if the run passes its audit, with 1 if the audit finds a broken rule, with 2
for a wrong option, with 3 if it runs out of simulated time, and with 102 if memory runs out.

A million rooms on 8 servers take under 30 seconds and about 850 MB. A run's time follows the packets
that it simulates. Those grow quickly when rooms are far from home, as with many servers and no slack,
or thousands of joins among thousands of rooms.

Joins at a fast `--pace` cost as much, even with few rooms or few joins. Searches get long while the
circle and the ceilings keep changing under them, and a search can visit a server more than once. Each
of these fast runs simulates over 100 million packets:
- `--servers 1 --joins 10000 --messages 100000` has only 100 rooms, and takes under a second. With
  `--pace 1ms` it takes about 90 seconds, and a message makes up to 4,824 visits.
- `--servers 1 --rooms 100000 --joins 100` takes about 10 seconds. With `--pace 0s` it takes about
  three minutes, and one new room makes 221 visits among 101 servers.

## The code

Each module is a .stet file in src/. NOTES.md has the rules that the code has to keep.

| Modules | What they have |
|-|-|
| server, joining, leaving, slots | A server's rules. Start here. |
| server_terms | The terms that a server's claims are stated in |
| registry, ceiling | The node that counts rooms and servers, announces the ceilings and gives leaves their turns |
| gateway | The nodes that users talk to, and their shortcuts |
| protocol, room, history, ring | What the nodes say to each other, a room's messages, and the circle |
| link, transport, network | Ordered, reliable links, and the faulty network under them |
| cluster, simulation, workload, audit, slot_audit, leave_audit | The simulation, and its check of the rules |
| main, options, stats, report, narration | The command |

A few functions that run for every message are `inline`, since calling them added about 1% to the
instructions of a run.

### The tests

`stet prove` proves the claims, and `stet test --scripts` runs the tests. A module's tests are in the
.tests file of the same name. These are the others:

| Where | What it has |
|-|-|
| src/trace.tests, csv.tests, shortcuts.tests, time_limit.tests | Whole runs of the command, by topic. Their helpers are in main.tests. |
| src/placement_model.tests, chain_model.tests | Plain models that the servers are compared with |
| src/races.tests | Every order of delivery, for some small races |
| src/bench.tests, drawn_steps.tests | Helpers that other tests share |
| test/ | Scripts that run and time the built program, and the saved outputs that tests expect |
| slow/clock.sh | A run that uses up the whole clock. It takes minutes, so it's run by hand. |

## What's proved, and what's only tested

A rule is checked in up to three ways. A *proof* covers every input, for calls that end and don't
panic. The *audit* checks each run as it happens, including yours. A *test* covers the examples and the
generated runs that it tries.

Each proof is about one part, such as a server, a link or the command. No proof puts the parts
together, so whatever depends on several nodes is only audited and tested.

### The three rules of SPEC.md

**1. A server never accepts a room beyond its ceiling. This is proved.** The rooms that a server
hosts, plus those that it keeps a slot for, never exceed the last ceiling that it heard. A drain counts
as a ceiling of 0, and a new server has no slots until it has joined.

**2. A vacancy goes to the highest-priority room that overflowed past it. This is partly proved.** It's
proved that a server keeps a vacancy for the best room on its waiting list, and that once it has joined
it leaves no slot free while that list has a room. It's only audited and tested that the list holds the
right rooms (rule 2 in NOTES.md), and that the chosen room is then fetched.

**3. A move never drops or reorders acknowledged messages. This is proved of each server and each link,
but not of a whole move.** A server keeps each room or sends it on, exactly once, unless it has
acknowledged the room's close. The room keeps every message that it had or that the server
acknowledged, each in its place, and gains no others. That proof relies on a check as the server runs:
it panics if it would hold a second copy of a room, or is told to forget one that it hosts. A link
queues its messages for delivery once each, in the order sent, whatever the network does. It's only
audited and tested that they're handed from that queue to the nodes, and that the room reaches a host.

### What else is proved

- A server accepts a room only if a slot was kept for it, or one is free that no room is waiting for.
- On a server that has no parked room (one that every server refused), a kept slot keeps its step in a
  chain when its room closes or is recalled nearer home.
- A server that takes itself to be in the circle acknowledges a message for a room that it hosts at
  once, in its own name, and counts no further visit.
- A gateway sends a message or a close to the server that it remembers for the room, if there is one,
  and that's the search's first visit.
- A gateway that takes shortcuts remembers which server sent it the room's last acknowledgment, until
  it's answered that the room has closed, or that server says it's leaving. Any other remembers none.
- The formula for the ceilings leaves a slot for every room. It gives no server more than the average
  number of slots rounded up, or 1 if that's more.
- When the registry announces ceilings, it tells every server whose ceiling differs from the one that
  it takes that server to have had.
- The network counts as quiet only when every message that was sent has been through its link's queue.
  The same goes for the messages to and from a server that leaves.
- The audit's check of an arriving room passes only if the room has exactly the messages that the audit
  recorded, in order, however old they are.
- A run that passes has been audited twice once things were quiet, and anything that the audit rejects
  ends the command with 1.
- No run starts if it would ask every server to leave, or if its steps times its pace come to more than
  10,000 years.
- The clock never passes 36,000 years, and no packet or retry is due so late that its time can't be
  counted. A run gives up only on a wait that ends beyond that limit. It then prints no more of its
  output, and ends with 3.

### What the audit checks in every run

- A room has at most one host, it arrives with the messages that it left with, and each acknowledgment
  names its message's true place. No open room is reported missing, however stale a shortcut is.
- No server is beyond its ceiling, and none refuses a room unless it's full, or evicts one unless it's
  too full. A new server counts as full while it handles the messages that came before its welcome.
- No vacancy is left unused, or goes to a room while a better one has overflowed past it. The audit
  tells which rooms those are from where it saw them, and not from the server's list. A room that has
  closed, or been recalled nearer its home, may be either chosen or skipped, since the server may not
  have heard yet.
- A server drains only if it was asked and another is ready to serve, and its ceiling is 0 from then
  on. As it leaves, it holds no room or request, and no message is on its way to or from it. None is
  sent to it later. The simulation then drops the server, with all its state.
- Once things are quiet, every request has been answered once, and no move, join or leave is
  unfinished. Every open room has a host and all its messages, and no server has more than its share.
  Each server remembers just the rooms that are beyond it, and is full if there are any.

### What's only tested

- The audit itself is only tested, apart from what's proved above. The tests show that it sees what the
  nodes do, passes sound runs, and rejects an example of each kind of broken rule.
- The audit passes for every delivery order of some small races, and for generated workloads on
  generated faults. Those runs also come to rest, which isn't proved.
- Placement matches a plain model of the spec, when changes, including leaves, come one at a time.
- The registry announces ceilings after each change, by the formula and for the true number of rooms,
  and knows what each ceiling was before a leave.
- Only a server that's leaving takes itself to be out of the circle.
- Each pull's step in its chain matches a model that follows the slots as they change hands.
- `--shortcuts` turns shortcuts on. Each message's and close's first server and count of visits then
  match a model, on generated workloads and faults.
- The reported search lengths and the number of moves match a count of what was delivered. The rest of
  the report, and the CSV, match examples.
- The trace's lines are enough to work out which rooms each server hosts or keeps a slot for. Each
  ceiling there is the last that its server heard.
- A run within the limits is allowed to start.
- The time for each packet stays within 15 times a small cluster's, with up to 150,000 servers.
- A few busy rooms on servers that keep being replaced take at most twice as long as the chat and the
  replacements do apart.
