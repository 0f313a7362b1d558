at 2027-01-07T19:00:00+01:00
reading battery 28                 # in percent
reading grid 0                     # in volts, so the power is out

watch gen                          # decide every minute whether to run the generator
  need battery within 5m           # how old each reading may be
  need grid within 30s
  apart 3m                         # how far apart they may have been taken
  timeout 50s                      # how long to wait for such readings
  if grid < 180 and battery < 30 then run
  otherwise rest
  every 1m
  hold run 2m                      # once it has started, let it run for two minutes
end

wait 70s
reading grid 220                   # the power is back
wait 45s
reading grid 221
wait 10s
