# Notes

## Open questions
None.

## Rules that must always hold
1. A server never has more rooms than its current ceiling, counting rooms on their way in.
2. A vacancy goes to the highest-priority room that overflowed past it. Once a server nearer its
   home keeps a slot for a room, the room counts as that server's, and no longer as having overflowed
   past the servers beyond. If it loses that slot, it's like a room that was pushed onward: it
   competes at each server again as it reaches it. No vacancy is held empty for it.
3. Once a message is acknowledged, it keeps its place in its room, however often the room moves.
4. No open room is lost, and no room is served by two servers at once.
5. Every request is answered exactly once, and an open room is never reported missing.
6. Once things are quiet, a room is away from home only if every server that it passed is full.
7. A chain's count never starts again because a slot changed hands.
8. From the trace alone, a reader can tell which rooms each server hosts or keeps a slot for.

## Other rules
- Ceilings may differ by one, since the slots (the open rooms plus some slack, rounded up) are dealt
  out in turn.
- When a ceiling falls below a server's load, the server at once gives up its lowest-ranked rooms,
  whether they're hosted or on their way in, until it fits.
- Rooms rank by priority, where 1 is the highest, and then by age, with the older first. A room gets
  its priority when it opens. A new room never displaces another.
- Servers don't crash, and for now they don't leave. One that's cut off keeps its state meanwhile.
- A new server may pass on rooms that reached it before its welcome, even if it will have space for
  them. It then pulls back the best.
- A server's current ceiling is the last that it has heard from the registry. It has no slots until
  it hears one, and no announced ceiling is below 1. Older servers get the odd slots.
- A slot that's kept for a room isn't taken away for a better room that overflows later.
- A room that every server refuses is parked at the end of its lap until there's a vacancy. It has
  no slot meanwhile, and requests for it wait.
- Messages are ordered as they reach the room, so two that are in flight at once may swap. One that
  arrives after its room has closed is refused. Closing a room discards its messages.
- A search's length is the number of visits to servers, including the first and the last. A new
  room's search lasts until a server first accepts it.
- A move is counted when a room leaves its host, even if a falling ceiling sends it back there.
- A slot that's freed by a pull of step N belongs to step N + 1, and keeps that step however often its
  room closes or is recalled nearer home before arriving. A slot from a host's closing a room, or from
  a higher ceiling, belongs to step 1. That includes a parked room that closes as it's accepted.
- If several servers ask for one room, its pull has the step of the recall that reaches its host.
- The simulation has three gateways, and gives each room a priority from 1 to 3 at random.
- Fault percentages go up to 99, so that every run can end. `--delay` and `--pace` go up to an hour.
- The limit of 10,000 years counts only the steps and their pace. Waiting for the network adds to that.
- A trace says that a slot is given up before it shows the slot's next use. When a ceiling falls,
  those lines follow the ceiling's line, mixed with the pushes, with the lowest-ranked room first.
- A trace says that a parked room was passed on.
