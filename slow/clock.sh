#!/bin/sh
# Waits for the network until the whole clock is used up, which takes minutes and about 6 GB.
# After `stet build`, run it as `PROGRAM=tmp/main slow/clock.sh`.
output=$("$PROGRAM" --servers 750001 --leaves 750000 --joins 0 --rooms 0 --messages 0 \
  --pace 1h --delay 1h --loss 90 --partitions 99 --csv 2>&1)
status=$?
expected='rooms: ran out of simulated time after 315,360,000 hours (try a shorter --delay)'
[ $status = 3 ] && [ "$output" = "$expected" ] || { echo "exit $status: $output"; exit 1; }
