#!/bin/sh
# Moves or replaces a store's folder while a long run is using it.
set -eu

decide() {
  printf 'wait 1s\nreading grid 0\ndecide %s\nneed grid within 1s\ntimeout 1s\notherwise run\nend\n' "$1"
}

commit() { decide "$2" | "$PROGRAM" run "$1" > /dev/null; }

expect_decisions() {
  found=$("$PROGRAM" decisions "$1" | sed -n 's/: run, committed.*//p' | paste -sd ' ')
  [ "$found" = "$2" ] || { echo "expected $1 to have '$2', but it has '$found'"; exit 1; }
}

{ decide long; awk 'BEGIN { for (i = 0; i < 1000000; i++) print "wait 1s\nreading load 1" }'; } > long

# Does $1 once the long run has taken its turn at home, and has had time to read it.
during_long_run() {
  "$PROGRAM" run home long > out &
  run=$!
  for _ in $(seq 500); do
    flock -n home/ true || break
    sleep 0.01
  done
  sleep 0.05
  eval "$1"
  wait "$run"
  grep -q 'long committed run' out
}

mkdir home
during_long_run 'mv home archive; commit home mine'
expect_decisions home mine
expect_decisions archive long

rm -r home archive
commit first old
commit other mine
ln -s first home
during_long_run 'ln -sfn other home'
expect_decisions other mine
expect_decisions first 'old long'

rm home
commit home old
commit other also-mine
during_long_run 'mv home archive; mv other home'
expect_decisions home 'mine also-mine'
expect_decisions archive 'old long'
