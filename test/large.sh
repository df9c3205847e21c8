#!/bin/sh
# Runs the built program on an event far larger than a usual one: a grid of the whole sky, a
# million galaxies, and 4,000 candidates, of which a quarter are made to land in each band.
set -eu

mkdir event
cd event
echo '{"name": "big", "time": 61400, "near_mpc": 80, "far_mpc": 120, "grid_step_deg": 0.25}' > event.json
echo '{}' > criteria.json

# The cells within 30 degrees of the equator share the probability. They're larger near it, so the
# 95% region leaves out only a strip along it, and the candidates are north of that.
awk 'BEGIN {
  print "ra,dec,probability"
  for (ra = 0.125; ra < 360; ra += 0.25)
    for (dec = -89.875; dec < 90; dec += 0.25)
      printf "%.3f,%.3f,%.9g\n", ra, dec, ((dec > -30 && dec < 30) ? 1 / (1440 * 240) : 0)
}' > grid.csv

awk 'BEGIN {
  print "name,ra,dec,distance_mpc,distance_error_mpc"
  for (i = 0; i < 1000000; i++) printf "G%d,%.6f,%.6f,100,5\n", i, rand() * 360, rand() * 60 - 30
}' > galaxies.csv

# The stars are all in the south, away from the candidates.
awk 'BEGIN {
  print "name,ra,dec"
  for (i = 0; i < 500000; i++) printf "V%d,%.6f,%.6f\n", i, rand() * 360, -1 - rand() * 80
}' > variable_stars.csv

awk 'BEGIN {
  print "name,ra,dec" > "candidates.csv"
  print "candidate,telescope,time,filter,magnitude,error,limit"
  for (i = 0; i < 4000; i++) {
    kind = i % 4  # 0 fades fast, 1 is seen once, 2 fades slowly, and 3 was seen before.
    printf("C%d,%.5f,%.5f\n", i, i * 0.09, 10 + (i % 97) / 10) > "candidates.csv"
    printf "C%d,T,61399,r,%s\n", i, kind == 3 ? "20,0.1," : ",,22"
    for (visit = 1; visit <= 50; visit++) {
      day = kind == 1 ? 0.5 : visit / 10
      row = sprintf("%.2f,r,%.3f,0.05,", 61400 + day, 18 + day * (kind == 2 ? 0.02 : 0.7))
      printf "C%d,T,%s\nC%d,broker,%s\n", i, row, i, row
    }
  }
}' > reports.csv

"$PROGRAM" . > ../out
grep -E '^[A-Z ]+ \([0-9]+\)$' ../out > ../bands
printf 'HIGH (1000)\nMEDIUM (1000)\nLOW (1000)\nRULED OUT (1000)\n' | diff - ../bands

"$PROGRAM" . --json > ../out
test "$(grep -c '"band":' ../out)" = 4000
