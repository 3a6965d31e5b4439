# Notes

## Open questions
None.

## Rules that must always hold
1. A server never has more rooms than its current ceiling, counting rooms on their way in.
2. A vacancy goes to the highest-priority room that overflowed past it. Once a server nearer its
   home keeps a slot for a room, the room counts as that server's, and no longer as having overflowed
   past the servers beyond. If it loses that slot, it's like a room that was pushed onward: it
   competes at each server again as it reaches it. No vacancy is held empty for it.
3. Once a message is acknowledged, it keeps its place in its room, however often the room moves.
4. No open room is lost, and no room is served by two servers at once.
5. Every request is answered exactly once, and an open room is never reported missing.
6. Once things are quiet, a room is away from home only if every server that it passed is full.
7. A chain's count never starts again because a slot changed hands.
8. From the trace alone, a reader can tell which rooms each server hosts or keeps a slot for.
9. A server that has left is never needed again. When it leaves it holds no room or request, no
   message is on its way to or from it, and none is sent to it later. Repeats and confirmations of
   packets that were already delivered don't count.
10. A draining server's ceiling is 0, and stays there. No server starts to drain unless another is
    ready to serve, and every server that's asked to leave has left by the last table.
11. Rules 1 to 8 hold however servers leave. Rooms that had overflowed past a server that left keep
    their claim on vacancies at the servers before it.
12. With `--shortcuts`, a message that finds its room at the remembered server visits just that one
    server. Rules 1 to 11 hold however stale a gateway's memory is.
13. Without `--shortcuts`, a gateway remembers no room's server, and spends no time on it.
14. No run hangs, or shows a wrong time, because its clock has run out.
15. The audit fails any run in which a move drops, adds or reorders an acknowledged message, however
    old the message, and even if the room later closes.

## Other rules
- Ceilings may differ by one, since the slots (the open rooms plus some slack, rounded up) are dealt
  out in turn.
- When a ceiling falls below a server's load, the server at once gives up its lowest-ranked rooms,
  whether they're hosted or on their way in, until it fits.
- Rooms rank by priority, where 1 is the highest, and then by age, with the older first. A room gets
  its priority when it opens. A new room never displaces another.
- Servers don't crash. One that's cut off keeps its state meanwhile.
- A leave asks the lowest-numbered server that hasn't been asked yet, and is drawn only while at least
  two servers have been started and not asked. Numbers are never reused.
- Servers leave one at a time. Each turn goes to the lowest-numbered server whose request has reached
  the registry. Until its turn, a server keeps its share of the slots and takes new rooms.
- A leave waits for the joins that the registry has admitted. A join that the registry hears of
  during a leave's turn waits for that one leave.
- A drain is a ceiling that falls to 0. The slots are dealt again among the other servers, and its
  rooms search like any pushed room and displace none.
- A server that leaves gives its part of the circle to the next server clockwise. A room that's
  parked on it goes back to the server before it, which isn't counted as a move.
- While a server is taken out of the circle, its two neighbors go on serving their rooms, but what
  they send to each other waits for a few round trips.
- A new server may pass on rooms that reached it before its welcome, even if it will have space for
  them. It then pulls back the best.
- A server's current ceiling is the last that it has heard from the registry. It has no slots until
  it hears one, and only a drain's ceiling is below 1. Older servers get the odd slots.
- A slot that's kept for a room isn't taken away for a better room that overflows later.
- A room that every server refuses is parked at the end of its lap until there's a vacancy. It has
  no slot meanwhile, and requests for it wait.
- Messages are ordered as they reach the room, so two that are in flight at once may swap. One that
  arrives after its room has closed is refused. Closing a room discards its messages.
- A search's length is the number of visits to servers, including the first and the last. With a
  shortcut, the first is the remembered server. A new room's search lasts until a server first
  accepts it.
- With `--shortcuts`, a gateway forgets a server once that server tells it that it's leaving, as
  rule 9 requires. Until then it goes on using the server, even while it drains.
- Both the answer to a close and the refusal of a late message make a gateway forget the room. The
  other gateways aren't told.
- A close that takes a shortcut may overtake an earlier message that didn't, which is then refused.
- A move is counted when a room leaves its host, even if a falling ceiling sends it back there.
- A slot that's freed by a pull of step N belongs to step N + 1, and keeps that step however often its
  room closes or is recalled nearer home before arriving. A slot from a host's closing a room, or from
  a higher ceiling, belongs to step 1. That includes a parked room that closes as it's accepted.
- If several servers ask for one room, its pull has the step of the recall that reaches its host.
- The simulation has three gateways, and gives each room a priority from 1 to 3 at random.
- Fault percentages go up to 99, so that every run can end. `--delay` and `--pace` go up to an hour.
- The limit of 10,000 years counts only the steps, including leaves, and their pace. Waiting for the
  network adds to that, up to the limit of 36,000 years.
- A run's time, in the report and for that limit, lasts until its last packet's retry timer has run
  down, even if the packet was confirmed. All that's due by the limit happens before a run stops.
- A trace says that a slot is given up before it shows the slot's next use. When a ceiling falls,
  those lines follow the ceiling's line, mixed with the pushes, with the lowest-ranked room first.
- A trace has no line about a server's ceiling until the server has heard one.
- A trace says that a parked room was passed on.
- A trace's `starts to drain` comes just before that server's `has a ceiling of 0`, and its `leaves` is
  the last line about it. No line says that it was asked.
- A drain's seconds include its wait for a turn, and its rooms leave out those on their way in.
- With `--csv`, a run that breaks a rule prints no table.
