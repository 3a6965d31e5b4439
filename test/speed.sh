#!/bin/bash
# A run's time should follow the number of packets that it simulates, however large the cluster is.
# Each run is compared with a plain one, in CPU time, so the machine's speed and load matter little.
export LC_ALL=C
TIMEFORMAT=%U
status=0

# Large clusters take up to three times as long for each packet, since they miss the cache more.
max_ratio=10

nanoseconds_per_packet() {
  { time "$PROGRAM" "$@" > out; } 2> seconds || { cat seconds >&2; return 1; }
  tr -d , < out | awk -v seconds="$(cat seconds)" '/^packets sent/ { printf "%d", 1e9 * seconds / $3 }'
}

plain=$(nanoseconds_per_packet --rooms 30000) || exit 1

check_speed() {
  cost=$(nanoseconds_per_packet "$@") || exit 1
  if ((cost > max_ratio * plain)); then
    echo "$((cost / plain)) times as slow for each packet: $*"
    status=1
  fi
}

check_speed --servers 100000 --rooms 30000
check_speed --joins 50000 --opens 100000 --closes 100000
check_speed --servers 1 --joins 3000 --pace 0s --messages 0
exit $status
