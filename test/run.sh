#!/bin/sh
# Runs the built program, $PROGRAM, with the real C decoder. It starts in an empty folder.
set -e

# Runs a command, saves what it prints in the files out and err, and checks its exit code.
expect_exit() {
  expected_code=$1
  shift
  code=0
  "$@" > out 2> err || code=$?
  if [ "$code" != "$expected_code" ]; then
    echo "$*: expected exit code $expected_code, but got $code: $(cat err)"
    exit 1
  fi
}

printf 'panel tile\noutline frame 0,0 90,0 90,90 0,90\noutline hole 30,30 60,30 45,60\n' > design
expect_exit 0 "$PROGRAM" design --out cuts
grep -q '1\. hole' out
test "$(ls -A cuts)" = tile.cut
test "$(head -c 4 cuts/tile.cut)" = JALI

expect_exit 3 "$PROGRAM" design --out cuts
mkdir empty
expect_exit 0 "$PROGRAM" design --out empty
cmp cuts/tile.cut empty/tile.cut

printf 'panel small\noutline eye 0,0 5,0 0,5\n' >> design
expect_exit 1 "$PROGRAM" design --out refused
grep -q 'small: eye has room for 0 bridges' err
test ! -e refused
