# An evening in Lagos. The battery (%) reports about once a minute, and the load (W) and the grid
# (V) report every few seconds, when they can.
at 2027-01-07T19:00:00+01:00
reading battery 28
reading load 1400
reading grid 0
wait 15s
reading load 1650
wait 10s
reading load 1700
reading grid 0

# The newest load and grid readings are too far from the battery's, so older versions are picked.
decide outage
  need battery within 5m
  need load within 1m
  need grid within 30s
  apart 20s
  takes 2s
  timeout 2m
  if grid >= 180 then use-grid
  if battery < 30 and load > 1000 then run-generator
  otherwise use-battery
end
wait 35s
reading battery 29

# This one waits for a grid reading, which comes late and has expired by the commit. By the next
# one, the light is back.
decide recheck
  need battery within 5m
  need grid within 10s
  apart 20s
  takes 2s
  timeout 2m
  if grid >= 180 then stop-generator
  otherwise keep-running
end
wait 10s
reading grid 0 taken 2027-01-07T19:01:01+01:00
wait 5s
reading grid 221.5
wait 1h
cleanup 10m
