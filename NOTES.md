# Notes

## Open questions
SPEC.md leaves these open. Each is followed by what the program does today.

- **Is the ceiling the same for every server?** Not quite. The slots (the open rooms plus some
  slack, rounded up) are dealt out in turn, so ceilings differ by at most one. With one shared
  ceiling, a single room that closed could make every full server move a room at once.
- **What if a ceiling falls below a server's load?** The server at once gives up its
  lowest-priority rooms, whether they're hosted or on their way in, until it fits.
- **What is a room's priority?** A number that it gets when it opens, where 1 is the highest. Of
  two rooms with the same number, the older comes first. A new room never displaces another.
- **Can servers crash or leave?** No. The spec has only a faulty network and servers that join. A
  server can be cut off for a while, and keeps its state meanwhile.
- **Does a room that's being recalled still compete for the vacancies on its way?** No, not until it
  has been back to the server that recalled it, even if a falling ceiling takes its slot meanwhile.
  It can then end up beyond a server that gave a vacancy to a lower-priority room, which bends rule 2.
  The alternative is to hold those vacancies empty until the room has landed, which takes a new
  message and slows every chain.
- **May a new server pass on a room that it will have space for?** Yes. It passes on every room that
  reached it before it was welcomed, and then pulls back the best. That adds moves and lengthens
  searches. The alternative is to rank those rooms first, and keep the best.
- **Does a chain go on if its vacancy changes hands?** The moves do, but the report counts a new
  chain from step 1 when the chosen room closes or goes nearer its home. So chains can be longer than
  it says. The alternative is to remember a step for each slot that's kept.
- **What if a run outlasts the simulated clock?** The clock stops at about 36,500 years, which is 320
  million steps at `--pace 1h`. There's no warning, and the reported time is too short. The
  alternative is to end such a run with an error.

## Rules that must always hold
1. A server never has more rooms than its current ceiling, counting rooms on their way in.
2. A vacancy goes to the highest-priority room that overflowed past it, apart from one that's being
   recalled nearer its home.
3. Once a message is acknowledged, it keeps its place in its room, however often the room moves.
4. No open room is lost, and no room is served by two servers at once.
5. Every request is answered exactly once, and an open room is never reported missing.
6. Once things are quiet, a room is away from home only if every server that it passed is full.

## Other rules
- A server's current ceiling is the last that it has heard from the registry. It has no slots until
  it hears one, and no announced ceiling is below 1. Older servers get the odd slots.
- A slot that's kept for a room isn't taken away for a better room that overflows later.
- A room that every server refuses is parked at the end of its lap until there's a vacancy. It has
  no slot meanwhile, and requests for it wait.
- Messages are ordered as they reach the room, so two that are in flight at once may swap. One that
  arrives after its room has closed is refused. Closing a room discards its messages.
- A search's length is the number of visits to servers, including the first and the last. A new
  room's search lasts until a server first accepts it.
- A move is counted when a room leaves its host, even if a falling ceiling sends it back there.
- The simulation has three gateways, and gives each room a priority from 1 to 3 at random.
- Fault percentages go up to 99, so that every run can end. `--delay` and `--pace` go up to an hour.
- A trace has no line for a kept slot that's given up, and says that a parked room was passed on.
