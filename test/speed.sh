#!/bin/bash
# A run's time should follow the number of packets that it simulates, however large the cluster is.
# Each run is compared with a plain one, in CPU time, so the machine's speed and load matter little.
. "$(dirname "$0")/timing.sh"
TIMEFORMAT=%U
status=0

# Large clusters take up to five times as long for each packet, since they miss the cache more.
max_ratio=15

nanoseconds_per_packet() {
  milliseconds=$(cpu_milliseconds "$@") || return 1
  tr -d , < out | awk -v ms="$milliseconds" '/^packets sent/ { printf "%d", 1e6 * ms / $3 }'
}

plain=$(nanoseconds_per_packet --rooms 30000) || exit 1

check_packet_cost() {
  cost=$(nanoseconds_per_packet "$@") || exit 1
  if ((cost > max_ratio * plain)); then
    echo "$((cost / plain)) times as slow for each packet: $*"
    status=1
  fi
}

# Work that grows with one size times another shows up when both are large.
servers='--servers 100000'
joins='--joins 50000'
rooms='--rooms 30000'
turnover='--opens 100000 --closes 100000'
messages='--messages 100000'

for other in "$joins" "$rooms" "$turnover" "$messages"; do check_packet_cost $servers $other; done
for other in "$turnover" "$messages"; do check_packet_cost $joins $other; done
for other in "$turnover" "$messages"; do check_packet_cost $rooms $other; done
check_packet_cost $turnover $messages

# On a few servers, these two would move every room many times, which takes minutes of packets.
check_packet_cost $servers $joins $rooms

# The same goes for steps that are all under way at once.
for burst in '--joins 3000 --messages 0' '--rooms 3000' '--opens 3000 --closes 3000' '--messages 30000'; do
  for start in 1 5000; do check_packet_cost --servers $start --pace 0s $burst; done
done

# Leaves take turns, so each should cost the same however many servers there are, or are waiting.
check_packet_cost $servers --leaves 99999 --pace 0s
check_packet_cost $joins --leaves 50000 --messages 0

# With shortcuts, the gateways remember many rooms, and many servers that have left.
check_packet_cost $servers --leaves 30000 $rooms $messages --shortcuts

exit $status
