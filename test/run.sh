#!/bin/sh
# Runs the built program, $PROGRAM, in an empty folder.
set -eu

"$PROGRAM" run home > out <<END
decide dusk
  need grid within 1s
  timeout 1m
  otherwise run-generator
end
END
grep -qx '1970-01-01T00:00:00Z dusk waiting' out

# Of twenty runs at once, exactly one commits the decision, and none loses its reading.
for n in $(seq 20); do
  printf 'wait 1s\nreading grid %s\n' "$n" | "$PROGRAM" run home > "out.$n" &
done
wait
[ "$(cat out.* | grep -c 'dusk committed run-generator')" = 1 ]
[ "$("$PROGRAM" readings home grid | wc -l)" -eq 20 ]

echo 'cleanup 0s' > script
"$PROGRAM" run home script | grep -q 'removed 18 readings, kept 2'
"$PROGRAM" decisions home dusk > out
grep -q 'taken 1970-01-01T00:00:01Z' out
