#!/bin/sh
# Runs a million readings through each command, in the orders that are hardest for the engine.
set -eu

expect_line() {
  grep -qx -- "$1" out || { echo "expected '$1', but got: $(tail -n 5 out)"; exit 1; }
}

decide='decide %s\nneed battery within %s\nneed load within %s\napart %s\ntimeout %s\notherwise rest\nend\n'

# The load comes every second, the battery every minute, and a decision every 100 seconds.
awk -v decide="$decide" 'BEGIN {
  for (i = 0; i < 1000000; i++) {
    print "wait 1s\nreading load " i % 2000
    if (i % 60 == 0) print "reading battery " i % 100
    if (i % 100 == 0) printf decide, "d" i, "2m", "2m", "5s", "1m"
  }
}' | "$PROGRAM" run steady > out
[ "$(grep -c committed out)" = 10000 ]
[ "$("$PROGRAM" readings steady | wc -l)" -eq 1016667 ]

# After a cleanup of everything, what's left is exactly what the decisions cite.
"$PROGRAM" decisions steady > before
printf 'wait 1s\ncleanup 0s\n' | "$PROGRAM" run steady > out
expect_line '1970-01-12T13:46:41Z cleanup removed 996667 readings, kept 20000'
"$PROGRAM" decisions steady | cmp - before
sed -n 's/^  \(.* taken [^,]*\),.*/\1/p' before | sort -u > cited
"$PROGRAM" readings steady | sort | cmp - cited

# A transaction waits while the two sensors take turns, and are never close enough.
awk -v decide="$decide" 'BEGIN {
  printf decide, "patient", "30d", "30d", "100ms", "30d"
  for (i = 0; i < 500000; i++) print "wait 1s\nreading load 1\nwait 1s\nreading battery 1"
  print "reading load 1 taken 1970-01-01T00:00:02Z"
}' | "$PROGRAM" run turns > out
expect_line '1970-01-12T13:46:40Z patient committed rest'

# The readings arrive newest first.
awk 'BEGIN {
  print "wait 1s"
  for (i = 999999; i >= 0; i--) printf "reading load 1 taken 1970-01-01T00:00:00.%06dZ\n", i
}' | "$PROGRAM" run backward
"$PROGRAM" status backward > out
expect_line 'readings 1000000'
