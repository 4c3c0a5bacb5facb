#!/bin/sh
# Runs the most seasons that a year can have, each with weather of its own, on a thick wall whose
# table has a row every 1 °C. Water then lies at hundreds of depths at once.
set -eu

awk 'BEGIN {
  print "indoor temperature=20 humidity=50% surface-resistance=0.13"
  print "outdoor temperature=0 humidity=80% surface-resistance=0.04"
  print "solid Block thickness=300mm conductivity=0.12 mu=8"
  print "solid Render thickness=20mm conductivity=0.87 mu=25"
  print "limit water=2000g"
  for (t = -20; t <= 30; t++) printf "saturation %d %d\n", t, 600 + 44 * t + t * t
  for (day = 1; day <= 366; day++) {
    tenths = (day < 183 ? day : 366 - day) * 2 - 170 + day * 7 % 31
    printf "season Day %d days=1 indoor=20 indoor-humidity=65%% ", day
    printf "outdoor=%.1f outdoor-humidity=80%%\n", tenths / 10
  }
}' > year.wall

"$PROGRAM" --year year.wall > out
test "$(grep -c '^Day' out)" = 366

# A separate program that redraws the line as each depth dries gave these amounts.
test "$(tail -n 4 out)" = "Day 366: 269.4 g/m², condenses
Inside 1. Block: up to 219.0 g/m²
Between 1. Block and 2. Render: up to 340.1 g/m²
DRIES OUT"
