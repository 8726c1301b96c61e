#!/bin/sh
# A slip in a setting has to be reported promptly by the built program, $PROGRAM.
set -e

# 1,247 round piercings, each 14 mm wide with 64 points.
awk 'BEGIN {
  for (id = 0; id < 1247; id++) {
    printf "piercing p%d", id
    for (i = 0; i < 64; i++) {
      angle = i * atan2(0, -1) / 32
      printf " %.2f,%.2f", 20 + 20 * (id % 29) + 7 * cos(angle), 20 + 20 * int(id / 29) + 7 * sin(angle)
    }
    print ""
  }
}' > screen

# A frame round them, whose arch has 1,000 points.
awk 'BEGIN {
  printf "outline frame 0,0 600,0"
  for (i = 0; i <= 1000; i++) {
    angle = i * atan2(0, -1) / 1000
    printf " %.2f,%.2f", 300 + 300 * cos(angle), 880 + 60 * sin(angle)
  }
  print ""
}' > frame

# Gives a setting to the shapes in some files, and expects so many messages that have some words.
expect_refusal() {
  { printf 'panel a\n%s\n' "$1"; cat $2; } > design
  code=0
  timeout 8 "$PROGRAM" design 2> errors || code=$?
  count=$(grep -c "$4" errors || true)
  if [ $code != 1 ] || [ "$count" != "$3" ]; then
    echo "$1, with $2: exit code $code, and $count messages that say '$4'"
    exit 1
  fi
}

# Each setting in turn has lost its decimal point.
expect_refusal 'cutter 300' screen 1247 'is too narrow'
expect_refusal 'cutter 300' 'frame screen' 773 'no wood between frame and'
expect_refusal 'least-wood 100' screen 53898 'too little wood between'
expect_refusal 'allowance 50' 'frame screen' 1247 'is too narrow'
expect_refusal 'bridge-width 3000' 'frame screen' 1 'has room for 0 bridges'
