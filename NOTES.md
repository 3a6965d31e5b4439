# Notes

## Open questions
None.

## Rules that must always hold
They hold however servers join and leave, and however stale a gateway's shortcuts are.

1. A server never has more rooms than its current ceiling, counting rooms on their way in. A draining
   server's ceiling is 0, and stays there.
2. A vacancy goes to the highest-priority room that overflowed past it, even if a later server on that
   room's way has left. Once a server nearer its home keeps a slot for a room, the room counts as that
   server's, and no longer as having overflowed past the servers beyond. If it loses that slot, it's
   like a room that was pushed onward: it competes at each server again as it reaches it. No vacancy
   is held empty for it.
3. Once a message is acknowledged, it keeps its place in its room, however often the room moves. The
   audit fails any run in which a move drops, adds or reorders one, however old the message, and even
   if the room later closes.
4. No open room is lost, and no room is served by two servers at once.
5. Every request is answered exactly once, and an open room is never reported missing.
6. Once things are quiet, a room is away from home only if every server that it passed is full.
7. A chain's count never starts again because a slot changed hands.
8. From the trace alone, a reader can tell which rooms each server hosts or keeps a slot for.
9. A server that has left is never needed again. When it leaves it holds no room or request, no
   message is on its way to or from it, and none is sent to it later. Repeats and confirmations of
   packets that were already delivered don't count.
10. No server starts to drain unless another is ready to serve, and every server that's asked to leave
    has left by the last table.
11. With `--shortcuts`, a message that finds its room at the remembered server visits just that one
    server.
12. No run hangs, or shows a wrong time, because its clock has run out.

## Other rules

### Ceilings and slots
- The slots (the open rooms plus some slack, rounded up) are dealt out in turn, so ceilings may differ
  by one. The odd slots go to the servers that the registry admitted first. For joins that are close
  together, those needn't have the lower numbers.
- A server's current ceiling is the last that it has heard from the registry, and only a drain's is
  below 1. Until it hears one, it has no slots, and the trace has no line about its ceiling.
- Rooms rank by priority, where 1 is the highest, and then by age, with the older first. A room gets a
  priority from 1 to 3 at random when it opens.
- When a ceiling falls below a server's load, as it does in a drain, the server at once gives up its
  lowest-ranked rooms, whether they're hosted or on their way in, until it fits.
- A room that's new or was pushed onward never displaces another, or takes a slot that's kept for one.
- A room that every server refuses is parked at the end of its lap until there's a vacancy. It has
  no slot meanwhile, and requests for it wait. If that server leaves, the room goes back to the server
  before it.

### Joins and leaves
- Servers don't crash, and their numbers are never reused. One that's cut off keeps its state.
- A new server may pass on rooms that reached it before its welcome, even if it will have space for
  them. It then pulls back the best.
- A server is asked to leave only while at least two have been started and not asked.
- Each turn to leave goes to the lowest-numbered server whose request has reached the registry. Until
  its turn, a server keeps its share of the slots and takes new rooms. As it starts to drain, the slots
  are dealt again among the others.
- A turn ends when the registry hears that the server is out of the circle. So the next server may
  start to drain while the last still waits for the registry's final reply, as in
  `--leaves 4 --seed 6 --trace`.
- A leave waits for the joins that the registry has admitted. A join that the registry hears of
  during a leave's turn waits for that one leave.
- While a server is taken out of the circle, its two neighbors go on serving their rooms, but what
  they send to each other waits for a few round trips.

### Messages
- Messages are ordered as they reach the room, so two that are in flight at once may swap. One that
  arrives after its room has closed is refused. Closing a room discards its messages.
- There are three gateways, and none tells another what it learns. With `--shortcuts`, each goes on
  using a draining server until that server tells it that it's leaving.

### What's counted
- A search's length is the number of visits to servers, including the first and the last. With a
  shortcut, the first is the remembered server. A new room's search lasts until a server first
  accepts it.
- A move is counted when a room leaves its host, even if a falling ceiling sends it back there. A
  parked room has no host, so handing it back isn't a move.
- A slot that's freed by a pull of step N belongs to step N + 1, and keeps that step however often its
  room closes or is recalled nearer home before arriving. A slot from a host's closing a room, or from
  a higher ceiling, belongs to step 1. That includes a parked room that closes as it's accepted.
- If several servers ask for one room, its pull has the step of the recall that reaches its host.
- A run's time, in the report and for the limit of 36,000 years, lasts until its last packet's retry
  timer has run down, even if the packet was confirmed. All that's due by the limit happens before a
  run stops.

### Options and output
- Fault percentages go up to 99, so that every run can end. `--delay` and `--pace` go up to an hour.
- A trace says that a slot is given up before it shows the slot's next use. When a ceiling falls,
  those lines follow the ceiling's line, mixed with the pushes, with the lowest-ranked room first.
- A trace says that a parked room was passed on.
- A trace's `starts to drain` comes just before that server's `has a ceiling of 0`, and its `leaves` is
  the last line about it. No line says that it was asked.
- With `--csv`, a run that breaks a rule prints no table.
