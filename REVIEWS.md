# Reviews

## 2027-01-08, after `--shortcuts`

One bug, which takes an extreme run. None was found in placement, moves, messages or shortcuts.

### What was tried
- 81,000 random traced runs, with joins, leaves, no slack, heavy faults, and shortcuts in about half.
  A separate script rebuilt each server's slots from the trace, worked out each room's home, and
  compared the last table, the moves, the drains' rooms and the totals of searches and messages. No
  run broke the audit, panicked or hung.
- The edges of the options, the 21 given cases, and README.md's examples.
- Large runs: a million rooms (25 s), bursts at `--pace 0s`, 3,000 joins and leaves at once, and ten
  rooms with 3 million messages through 50,000 replacements of a server (36 s).
- Waiting for the network until the clock runs out, which README.md named as a gap.

### Bugs
**1. A run hangs if waiting for the network uses up the clock.**

    tmp/main --servers 750001 --leaves 750000 --joins 0 --rooms 0 --messages 0 \
      --pace 1h --delay 1h --loss 90 --partitions 99 --trace

- The right answer is a report with the true time, or an error that says the run is too long. The
  options are accepted, as their steps times their pace come to 86 years, and NOTES.md says that
  "every run can end".
- After about 10 minutes, the trace stops at server 689,251 and 1,152,914,324,052 seconds, which is
  the clock's end of about 36,500 years. The program prints nothing more, and no error, and was still
  running when it was stopped over 8 minutes later. The remaining leaves should take about a minute.
- It does the same with `--seed 2`, and doesn't end without `--trace` either. With 650,001 servers and
  650,000 leaves it ends properly, after 34,500 simulated years and 9 minutes. Allow 6 GB.

### For the owner to decide
None of these loses a room or an acknowledged message. The last three differ from NOTES.md's words,
and rewording it may be enough.
- **Shortcuts can get more messages refused.** NOTES.md says that a close may overtake an earlier
  message. With `--servers 20 --rooms 100 --opens 2000 --closes 2000 --messages 50000 --slack 0
  --loss 40`, seeds 1 to 3 refuse 122, 281 and 106 messages, and with `--shortcuts` 125, 323 and 137.
  The report counts them.
- **Drains can overlap,** though "servers leave one at a time". In `--leaves 4 --seed 6 --trace`,
  server 4 starts to drain at 7.810s, and server 3 leaves at 7.811s. Overlaps are longer on a worse
  network.
- **A new server can show a ceiling of 0,** though "only a drain's ceiling is below 1". See server 10
  at 6.619s in `--seed 12 --trace`. It happened in 11 of 60 default runs, and a script that reads the
  trace could take it for a drain.
- **The odd slots may not go to the lower numbers,** though "older servers get the odd slots", and for
  `--leaves` the oldest is the lowest-numbered. With `--servers 1 --joins 2 --rooms 5 --opens 0
  --closes 0 --messages 0 --pace 0s --slack 0 --seed 3 --csv`, server 3 ends with a ceiling of 2, and
  server 2 with 1.
