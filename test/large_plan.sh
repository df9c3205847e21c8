#!/bin/sh
# Plans 4,000 candidates on 30 instruments of 50 slots each. All of them need a camera, and the
# deeper cameras are listed first, so many have to be moved to make room for fainter ones.
set -eu

mkdir event
cd event
echo '{"name": "big", "time": 61400, "near_mpc": 80, "far_mpc": 120, "grid_step_deg": 1}' > event.json
echo '{}' > criteria.json
printf 'ra,dec,probability\n0.5,80.5,1\n' > grid.csv
echo 'name,ra,dec,distance_mpc,distance_error_mpc' > galaxies.csv
echo 'name,ra,dec' > variable_stars.csv

# They rank by name. Each 50 of the first 1,500 are too faint for one more camera.
awk 'BEGIN {
  print "name,ra,dec" > "candidates.csv"
  print "candidate,telescope,time,filter,magnitude,error,limit"
  for (i = 0; i < 4000; i++) {
    printf("C%04d,%.2f,10\n", i, i * 0.09) > "candidates.csv"
    printf "C%04d,T,61400.5,r,%.1f,0.05,\n", i, 18 + int(i % 1500 / 50) / 10
  }
}' > reports.csv

awk 'BEGIN {
  print "name,kind,slots,depth,min_dec,max_dec,from_ra,to_ra"
  for (i = 0; i < 30; i++) printf "I%d,camera,50,%.1f,-90,90,0,360\n", i, 21.5 - i / 10
}' > ../instruments.csv

# It takes well under a second. The limit leaves room for a slow or busy machine.
timeout 10 "$PROGRAM" . --plan ../instruments.csv > ../out
test "$(head -n 1 ../out)" = 'big: 1500 of 1500 slots filled'

# There's just one way to fit the first 1,500 in.
"$PROGRAM" . --plan ../instruments.csv --json > ../out
awk 'BEGIN {
  for (i = 0; i < 4000; i++) print (i < 1500 ? "I" (29 - int(i / 50)) : "no_slot")
}' > ../expected
awk -F '"' '$2 ~ /^(instrument|why)$/ && $4 != "" { print $4 }' ../out | diff ../expected -
