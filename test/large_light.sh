#!/bin/sh
# Grades one light with nearly as many images as a filter can have within the window. Fitting every
# pair of them would take many minutes.
set -eu

mkdir event
cd event
echo '{"name": "big", "time": 61400, "near_mpc": 80, "far_mpc": 120, "grid_step_deg": 1}' > event.json
echo '{}' > criteria.json
printf 'ra,dec,probability\n30.5,0.5,1\n' > grid.csv
printf 'name,ra,dec\nA,30.5,0.5\n' > candidates.csv
echo 'name,ra,dec,distance_mpc,distance_error_mpc' > galaxies.csv
echo 'name,ra,dec' > variable_stars.csv

# It fades half a magnitude a day, with some scatter, and is measured every 12 seconds.
awk 'BEGIN {
  print "candidate,telescope,time,filter,magnitude,error,limit"
  for (i = 1; i <= 100000; i++) {
    day = i / 7200
    printf "A,T,%.7f,r,%.3f,0.05,\n", 61400 + day, 15 + day / 2 + (i % 7) * 0.03
  }
}' > reports.csv

timeout 60 "$PROGRAM" . > ../out
grep -q '+ fades 0.50 ± 0.00 mag/day in r$' ../out

# One more report, near the end of the window, makes a pair that's too fast.
echo 'A,T,61413.9,r,23.5,0.05,' >> reports.csv
timeout 60 "$PROGRAM" . > ../out
grep -q -- '- too fast for a counterpart: ' ../out
