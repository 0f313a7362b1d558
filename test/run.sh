#!/bin/sh
# Runs the built program, $PROGRAM, in an empty folder.
set -eu

"$PROGRAM" run home > out <<END
reading grid 0
decide dusk
  need grid within 1s
  timeout 1m
  otherwise run-generator
end
END
grep -qx '1970-01-01T00:00:00Z dusk committed run-generator' out
