#!/bin/sh
# Runs designs that are far larger than a workshop's through the built program, $PROGRAM.
set -e

# A screen 6 m square, with 40,000 openings and a patch of carving beside each.
awk 'function square(kind, name, x, y, side) {
  print kind, name, x "," y, x + side "," y, x + side "," y + side, x "," y + side
}
BEGIN {
  print "panel screen"
  square("outline", "frame", 0, 0, 6010)
  for (i = 0; i < 200; i++) for (j = 0; j < 200; j++) {
    square("outline", "hole-" i "-" j, 10 + 30 * i, 10 + 30 * j, 20)
    square("carving", "leaf-" i "-" j, 8 + 30 * i, 8 + 30 * j, 3)
  }
}' > screen
"$PROGRAM" screen --out screen-cuts > listing
tail -n 1 listing | grep -q '^  40001\. frame, '
test -s screen-cuts/screen.cut

# The same screen, with its openings cleared.
sed 's/^outline hole/piercing hole/' screen > pierced
timeout 60 "$PROGRAM" pierced > listing
test "$(grep -c ', cleared$' listing)" -eq 40000

# Both screens in the nearest order, with their lines shuffled. From the first opening the cutter
# goes right, since that one is drawn earlier than the one above.
for design in screen pierced; do
  printf 'panel screen\norder nearest\n' > nearest
  awk 'NR > 1 { print ($2 == "hole-1-0" ? -1 : NR * 7919 % 80021), $0 }' $design |
    sort -n | cut -d ' ' -f 2- >> nearest
  timeout 30 "$PROGRAM" nearest > listing
  grep -q '^  1\. hole-0-0, ' listing
  grep -q '^  2\. hole-1-0, ' listing
  tail -n 1 listing | grep -q '^  40001\. frame, '
done

# A round piercing that's 200 cutters wide, with 30,000 points.
awk 'BEGIN {
  print "panel moon\npiercing moon"
  for (i = 0; i < 30000; i++) {
    angle = i * atan2(0, -1) / 15000
    printf "%.2f,%.2f\n", 310 + 300 * cos(angle), 310 + 300 * sin(angle)
  }
}' > moon
timeout 30 "$PROGRAM" moon --out moon-cuts > listing
test -s moon-cuts/moon.cut

# The largest outline that a file can hold, with a great many bridges.
far=167772.15
printf 'panel wall\nbridges 20000\noutline frame 0,0 %s,0 %s,%s 0,%s\n' $far $far $far $far > wall
timeout 30 "$PROGRAM" wall --out wall-cuts > listing
test "$(tail -n 1 listing | tr ';' '\n' | wc -l)" -eq 20000

# A comb with 20,000 slots that the cutter clears. Each is searched for wood, and only a bay at the
# end of the last has any.
comb() {
  awk -v bud="$1" 'BEGIN {
    print "panel comb\noutline comb 0,0"
    for (x = 10; x < 200010; x += 10) print x / 2 ",0", x / 2 ",20", x / 2 + 1 ",20", x / 2 + 1 ",0.5"
    print "100010,0 100010,20", bud, "100011,20 100011,0 100030,0 100030,60 0,60"
  }'
}
comb '' > comb
timeout 30 "$PROGRAM" comb > listing
comb '100005,20 100005,30 100016,30 100016,20' > comb
timeout 30 "$PROGRAM" comb 2> errors && exit 1
grep -q 'a neck of comb, at 10001[01],' errors

# A border with 20,000 fine tips whose sides cross, as an outline and then as a carving.
spikes() {
  awk -v kind="$1" 'BEGIN {
    print kind, "spikes 0,0 160010,0 160010,50"
    for (x = 160000; x > 0; x -= 8) {
      print x + 2 ",50", x ",55.5", x ".01,57", x ",59", x ",57", x ".01,55.5", x - 2 ",50"
    }
    print "0,50"
  }'
}
{ echo 'panel border'; spikes outline; } > border
timeout 30 "$PROGRAM" border > listing
{ printf 'panel border\noutline f 0,100 90,100 90,190\n'; spikes carving; } > border
timeout 30 "$PROGRAM" border > listing
