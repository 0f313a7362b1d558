#!/bin/sh
# Runs a million readings through each command, in the orders that are hardest for the engine.
set -eu

expect_line() {
  grep -qx -- "$1" out || { echo "expected '$1', but got: $(tail -n 5 out)"; exit 1; }
}

decide='decide %s\nneed battery within %s\nneed load within %s\napart %s\ntimeout %s\notherwise rest\nend\n'

# The load comes every second, the battery every minute, and a decision every 100 seconds.
awk -v decide="$decide" 'BEGIN {
  for (i = 0; i < 1000000; i++) {
    print "wait 1s\nreading load " i % 2000
    if (i % 60 == 0) print "reading battery " i % 100
    if (i % 100 == 0) printf decide, "d" i, "2m", "2m", "5s", "1m"
  }
}' | "$PROGRAM" run steady > out
[ "$(grep -c committed out)" = 10000 ]
[ "$("$PROGRAM" readings steady | wc -l)" -eq 1016667 ]

# After a cleanup of everything, what's left is exactly what the decisions cite.
"$PROGRAM" decisions steady > before
printf 'wait 1s\ncleanup 0s\n' | "$PROGRAM" run steady > out
expect_line '1970-01-12T13:46:41Z cleanup removed 996667 readings, kept 20000'
"$PROGRAM" decisions steady | cmp - before
sed -n 's/^  \(.* taken [^,]*\),.*/\1/p' before | sort -u > cited
"$PROGRAM" readings steady | sort | cmp - cited

# A transaction waits while the two sensors take turns, and are never close enough.
awk -v decide="$decide" 'BEGIN {
  printf decide, "patient", "30d", "30d", "100ms", "30d"
  for (i = 0; i < 500000; i++) print "wait 1s\nreading load 1\nwait 1s\nreading battery 1"
  print "reading load 1 taken 1970-01-01T00:00:02Z"
}' | "$PROGRAM" run turns > out
expect_line '1970-01-12T13:46:40Z patient committed rest'

# The same, for one that's working on a set that can't last.
awk 'BEGIN {
  print "reading load 1\nreading battery 1\nwait 1s\ndecide doomed\nneed load within 30d"
  print "need battery within 30d\napart 100ms\ntakes 30d\ntimeout 60d\notherwise rest\nend"
  for (i = 0; i < 500000; i++) print "wait 1s\nreading load 1\nwait 1s\nreading battery 1"
  print "reading load 1\nat least 1970-03-01T00:00:00Z"
}' | "$PROGRAM" run doomed > out
[ "$(wc -l < out)" -eq 3 ]
expect_line '1970-02-11T13:46:41Z doomed committed rest'

# That store and a copy that's made of hard links each take a reading of their own.
cp -al doomed twin
for store in doomed twin; do echo "reading $store 1" | "$PROGRAM" run "$store"; done
for store in doomed twin; do
  "$PROGRAM" readings "$store" | grep -v '^load\|^battery' > out
  [ "$(cat out)" = "$store 1 taken 1970-03-01T00:00:00Z" ]
  "$PROGRAM" status "$store" > out
  expect_line 'readings 1000004'
done

# The readings arrive newest first.
awk 'BEGIN {
  print "wait 1s"
  for (i = 999999; i >= 0; i--) printf "reading load 1 taken 1970-01-01T00:00:00.%06dZ\n", i
}' | "$PROGRAM" run backward
"$PROGRAM" status backward > out
expect_line 'readings 1000000'

# A range takes all but the oldest of them, and a thousand transactions start again.
awk 'BEGIN {
  for (i = 0; i < 1000; i++) {
    print "decide d" i "\nneed load within 1m\ntakes 5s\ntimeout 1m\notherwise rest\nend"
  }
  print "wait 1s\ncleanup load from 1970-01-01T00:00:00.000001Z to 1970-01-01T00:00:01Z"
}' | "$PROGRAM" run backward > out
expect_line '1970-01-01T00:00:02Z cleanup removed 999999 readings, kept 1'
[ "$(grep -c 'picked load=1 (2s old)' out)" = 1000 ]
[ "$("$PROGRAM" readings backward)" = 'load 1 taken 1970-01-01T00:00:00Z' ]

watch='watch gen\nneed grid within 30s\ntimeout 50s\nif grid < 180 then run\notherwise rest\nevery 1m\n'

# A hundred thousand rounds each switch the action.
awk -v watch="$watch" 'BEGIN {
  print "reading grid 0\n" watch "fallback idle after 1000\nend"
  for (i = 1; i < 100000; i++) print "wait 1m\nreading grid " i % 2 * 220
}' | "$PROGRAM" run flicker > out
grep switched out > told
[ "$(wc -l < told)" -eq 100000 ]

# Then the sensor goes quiet for as many rounds as one line may begin.
if echo 'wait 100001m' | "$PROGRAM" run flicker 2> out; then exit 1; fi
expect_line 'fresh: line 1: that would begin over 100000 rounds of gen'
echo 'wait 100000m' | "$PROGRAM" run flicker > out
expect_line '1970-05-19T21:19:00Z gen#200000 waiting'
grep switched out >> told
"$PROGRAM" switches flicker gen | cmp - told
"$PROGRAM" status flicker > out
expect_line 'watch gen: idle since 1970-03-12T03:19:50Z, next round 1970-05-19T21:20:00Z'
