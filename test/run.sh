#!/bin/sh
# Runs the built program at sizes that the other tests don't reach, and checks what it prints.
set -e

# Takes the number of rooms and then other options. As many rooms close as open, so both tables of
# loads should add up to that number, with no server above its ceiling.
check_run() {
  rooms=$1
  shift
  "$PROGRAM" --rooms "$rooms" "$@" > out
  grep -qx 'The audit found no broken rule.' out
  tr -d , < out | awk -v rooms="$rooms" '
    $2 ~ /%$/ { natural += $3; hosted += $4; if ($4 > $5) wrong = 1 }
    /^The average load/ {
      if (natural != rooms || hosted != rooms) wrong = 1
      natural = hosted = 0
      tables++
    }
    END { exit wrong || tables != 2 }
  ' || { echo "wrong loads with --rooms $rooms $*"; cat out; exit 1; }
}

check_run 100
check_run 20000 --servers 500 --joins 50 --messages 50000
check_run 2000 --servers 40 --joins 40 --slack 0 --pace 0s --loss 40 --duplicates 30 --partitions 50
check_run 20000 --servers 500 --joins 500 --leaves 500 --messages 50000
check_run 2000 --servers 40 --joins 40 --leaves 79 --slack 0 --pace 0s --loss 40 --duplicates 30 --partitions 50
check_run 20000 --servers 500 --joins 500 --leaves 500 --messages 200000 --shortcuts
check_run 200 --servers 40 --joins 40 --leaves 79 --messages 20000 --slack 0 --pace 1ms --loss 40 --duplicates 30 --partitions 50 --shortcuts

# Takes a run's mean search for a message, its packets, and then any other option.
check_readme_run() {
  check_run 2000 --servers 50 --messages 200000 --slack 5 $3
  grep -q "^ *mean .* $1\$" out && grep -q "^packets sent  *$2\$" out || { cat out; exit 1; }
}

check_readme_run 3.34 2,557,532
check_readme_run 1.27 1,528,692 --shortcuts

# Takes the number of messages that README.md says are refused, and then any other option.
check_refusals() {
  check_run 100 --servers 20 --opens 2000 --closes 2000 --messages 50000 --slack 0 --loss 40 --seed 3 $2
  grep -q "^messages too late for a closed room  *$1\$" out || { cat out; exit 1; }
}

check_refusals 106
check_refusals 137 --shortcuts
