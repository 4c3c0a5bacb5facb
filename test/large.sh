#!/bin/sh
# Runs a wall far larger than any real one: 300 layers, each with a conductivity of its own, which is
# the slowest case for exact arithmetic, and a table with a row every 0.1 °C.
set -eu

awk 'BEGIN {
  print "indoor temperature=20 humidity=80% surface-resistance=0.13"
  print "outdoor temperature=-10 humidity=90% surface-resistance=0.04"
  for (i = 1; i <= 300; i++) printf "solid Sheet thickness=1mm conductivity=0.1%08d mu=5\n", i
  for (i = -200; i <= 400; i++) {
    t = i / 10
    printf "saturation %.1f %.2f\n", t, 610.5 * exp(17.269 * t / (237.3 + t))
  }
}' > large.wall

code=0
"$PROGRAM" large.wall > out || code=$?
test "$code" = 1
test "$(grep -c '^   outer face' out)" = 300
grep -q '^Total  *300.00  *3.170  *1.500$' out
grep -q '200. Sheet: from 199.00 to 200.00 mm, all through the layer' out

# The same wall gives the same report when each layer names one of 100,000 materials.
awk 'BEGIN {
  for (i = 1; i <= 100000; i++) printf "material m%d conductivity=0.1%08d mu=5\n", i, i
}
$1 == "solid" { print "solid Sheet thickness=1mm material=m" ++layer; next }
{ print }' large.wall > materials.wall

code=0
"$PROGRAM" materials.wall > materials.out || code=$?
test "$code" = 1
cmp out materials.out
