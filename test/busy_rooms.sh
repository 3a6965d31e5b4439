#!/bin/bash
# Moving a room should cost the same however many messages it has. So a run with both chat and
# replaced servers may take at most twice the CPU time of its two halves, run separately.
. "$(dirname "$0")/timing.sh"
TIMEFORMAT='%U %S'
status=0

# Takes the numbers of messages and of replacements, and then other options.
check_against_halves() {
  messages="--messages $1"
  replacements="--joins $2 --leaves $2"
  shift 2
  set -- --opens 0 --closes 0 "$@"
  chat=$(cpu_milliseconds $messages --joins 0 "$@") || exit 1
  moves=$(cpu_milliseconds --messages 0 $replacements "$@") || exit 1
  both=$(cpu_milliseconds $messages $replacements "$@") || exit 1
  echo "$both ms, and $chat + $moves apart: $messages $replacements $*"
  if ((both > 2 * (chat + moves))); then status=1; fi
}

check_against_halves 3000000 80000 --servers 2 --rooms 6 --pace 100ms \
  --loss 0 --duplicates 0 --partitions 0 --delay 1ms --csv
printf '%s\n' server,natural,rooms,ceiling,passed_on 80001,2,2,4,0 80002,4,4,4,0 | diff - out || status=1

# A room is also resent, repeated and passed along, and written to while copies are in flight.
check_against_halves 1500000 30000 --servers 1 --rooms 1 --pace 100ms --loss 30 --duplicates 30 --seed 2
check_against_halves 2000000 40000 --servers 3 --rooms 3 --pace 20ms --slack 0 --seed 3 --shortcuts

exit $status
