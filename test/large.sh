#!/bin/sh
# Runs designs that are far larger than a workshop's through the built program, $PROGRAM.
set -e

# A screen 6 m square, with 40,000 piercings and a patch of carving beside each.
awk 'function square(kind, name, x, y, side) {
  print kind, name, x "," y, x + side "," y, x + side "," y + side, x "," y + side
}
BEGIN {
  print "panel screen"
  square("outline", "frame", 0, 0, 6010)
  for (i = 0; i < 200; i++) for (j = 0; j < 200; j++) {
    square("outline", "hole-" i "-" j, 10 + 30 * i, 10 + 30 * j, 20)
    square("carving", "leaf-" i "-" j, 8 + 30 * i, 8 + 30 * j, 3)
  }
}' > screen
"$PROGRAM" screen --out screen-cuts > listing
tail -n 1 listing | grep -q '^  40001\. frame, '
test -s screen-cuts/screen.cut

# The largest outline that a file can hold, with a great many bridges.
far=167772.15
printf 'panel wall\nbridges 20000\noutline frame 0,0 %s,0 %s,%s 0,%s\n' $far $far $far $far > wall
timeout 30 "$PROGRAM" wall --out wall-cuts > listing
test "$(tail -n 1 listing | tr ';' '\n' | wc -l)" -eq 20000
