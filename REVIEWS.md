# Reviews

## 2027-01-08, after `--shortcuts`

One bug, which takes an extreme run. None was found in placement, moves, messages or shortcuts.

### What was tried
- 81,000 random traced runs, with joins, leaves, no slack, heavy faults, and shortcuts in about half.
  A separate script rebuilt each server's slots from the trace, worked out each room's home, and
  compared the last table, the moves, the drains' rooms and the totals of searches and messages. No
  run broke the audit, panicked or hung.
- The edges of the options, the 21 given cases, and README.md's examples.
- Large runs: a million rooms (25 s), bursts at `--pace 0s`, 3,000 joins and leaves at once, and ten
  rooms with 3 million messages through 50,000 replacements of a server (36 s).
- Waiting for the network until the clock runs out, which README.md named as a gap.

### Bugs
**1. A run hangs if waiting for the network uses up the clock.**

    tmp/main --servers 750001 --leaves 750000 --joins 0 --rooms 0 --messages 0 \
      --pace 1h --delay 1h --loss 90 --partitions 99 --trace

- The right answer is a report with the true time, or an error that says the run is too long. The
  options are accepted, as their steps times their pace come to 86 years, and NOTES.md says that
  "every run can end".
- After about 10 minutes, the trace stops at server 689,251 and 1,152,914,324,052 seconds, which is
  the clock's end of about 36,500 years. The program prints nothing more, and no error, and was still
  running when it was stopped over 8 minutes later. The remaining leaves should take about a minute.
- It does the same with `--seed 2`, and doesn't end without `--trace` either. With 650,001 servers and
  650,000 leaves it ends properly, after 34,500 simulated years and 9 minutes. Allow 6 GB.

### For the owner to decide
None of these loses a room or an acknowledged message. The last three differ from NOTES.md's words,
and rewording it may be enough.
- **Shortcuts can get more messages refused.** NOTES.md says that a close may overtake an earlier
  message. With `--servers 20 --rooms 100 --opens 2000 --closes 2000 --messages 50000 --slack 0
  --loss 40`, seeds 1 to 3 refuse 122, 281 and 106 messages, and with `--shortcuts` 125, 323 and 137.
  The report counts them.
- **Drains can overlap,** though "servers leave one at a time". In `--leaves 4 --seed 6 --trace`,
  server 4 starts to drain at 7.810s, and server 3 leaves at 7.811s. Overlaps are longer on a worse
  network.
- **A new server can show a ceiling of 0,** though "only a drain's ceiling is below 1". See server 10
  at 6.619s in `--seed 12 --trace`. It happened in 11 of 60 default runs, and a script that reads the
  trace could take it for a drain.
- **The odd slots may not go to the lower numbers,** though "older servers get the odd slots", and for
  `--leaves` the oldest is the lowest-numbered. With `--servers 1 --joins 2 --rooms 5 --opens 0
  --closes 0 --messages 0 --pace 0s --slack 0 --seed 3 --csv`, server 3 ends with a ceiling of 2, and
  server 2 with 1.

## 2027-01-08, a second look at the same code

One new bug, a slowdown that takes a very large run. No wrong answer or lost message was found. The
hang above is still open, and wasn't run again.

### What was tried
- 560,000 small runs that crowd the races: 1 to 12 servers with up to 40 joins and all but one leaving,
  steps as little as 10us apart or all at once, up to 95% loss and 99% repeats, and shortcuts in most.
  None broke the audit, panicked or hung. The last tables had the right servers, rooms and ceilings,
  except that ceilings stay at 0 in a run with no steps at all, as NOTES.md allows.
- 15,000 traces, read by a separate script for what the first review didn't check. A falling ceiling
  always took the lowest-ranked room. Each pull had the step of some slot that had been kept for its
  room, and the table of steps matched. No drain's seconds were fewer than its trace shows.
  `--trace` changed no report, and `--csv` matched the table.
- The ticket's promise about runs without `--shortcuts`: 19,000 traced runs printed exactly what the
  build from before the ticket prints. A million messages took the same time, within the noise.
- Oddly written options, more servers than memory holds, a full or closed output, and 99% of every
  fault at once. A million rooms took 24 s and 785 MB, as README.md says.
- About 50 large runs, comparing time with packets: bursts of joins, scaling down to one server,
  closing every room, the most slack, and long histories that keep moving.

### Bugs
**1. A few busy rooms on servers that keep being replaced take minutes, where seconds would do.**

    tmp/main --servers 4 --rooms 10 --opens 0 --closes 0 --pace 100ms \
      --messages 10000000 --joins 100000 --leaves 100000

- It should take about half a minute at most. README.md says that "a run's time follows the packets
  that it simulates", and this run has only 8% more packets than the same chat with no replacements.
- It took 225 s, and its report passed the audit. `--seed 2` took 64 s, and `--seed 3 --shortcuts`
  167 s. The first review's smaller run of this kind took 36 s, so few users will wait this long.

| `--messages` | `--joins` and `--leaves` | Packets | Moves | Seconds |
|-:|-:|-:|-:|-:|
| 10,000,000 | 0 | 59,761,388 | 4 | 11 |
| 1,000,000 | 100,000 | 14,198,670 | 82,288 | 16 |
| 10,000,000 | 100,000 | 64,539,170 | 75,916 | 225 |

### For the owner to decide
- **Fast joins can cost minutes, with far fewer joins or rooms than README.md warns of.** It names
  "thousands of joins among thousands of rooms", but not the pace. These runs do spend their time on
  packets, so a longer warning may be enough.
  - `--servers 1 --rooms 100000 --joins 100` takes 12 s. With `--pace 0s` it takes 172 s and 109
    million packets, and one new room visits 221 servers, though there are only 101.
  - `--servers 1 --joins 10000 --messages 100000` has just 100 rooms, and takes 0.3 s. With
    `--pace 1ms` it takes 105 s and 118 million packets, and one message visits 4,824 servers.
