# The timer that speed.sh and busy_rooms.sh source. It has no #! line, so it isn't run as a test.
export LC_ALL=C

# Runs the program with these options and its output in the file `out`. Prints the sum of the CPU
# times that the caller's TIMEFORMAT lists.
cpu_milliseconds() {
  { time "$PROGRAM" "$@" > out; } 2> seconds || { cat seconds >&2; return 1; }
  awk '{ printf "%d", 1000 * ($1 + $2) }' seconds
}
