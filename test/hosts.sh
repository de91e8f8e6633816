#!/bin/sh
# Builds the library for C, and runs its callers. It runs in the package's folder.
set -eu
. hosts/c/build.sh

build_library hosts

compile demo_on_small_grid
$out/demo_on_small_grid $out/demo.ppm > $out/demo.txt
test "$(sed '1,/^Worth a fuller study:$/d' $out/demo.txt)" = '1. Bus stop, mostly in wind from 270 degrees
2. Garden bench, mostly in wind from 225 degrees'
grep -q '^Car park bench .* indoors$' $out/demo.txt
test "$(head -n 1 $out/demo.ppm)" = 'P6 270 132 255'

compile demo
refusal() { $out/demo "$@" 2>&1 || echo "exit $?"; }
test "$(refusal --rounds 101)" = "Can't study this site: the setting rounds is out of range.
exit 1"
for arguments in '--rounds' '--rounds 5x' "$out/demo.ppm 5"; do
  test "$(refusal $arguments)" = 'Usage: demo [--rounds N] [PICTURE.ppm]
exit 2'
done

compile demo_with_lane
$out/demo_with_lane > $out/demo_with_lane.txt
test "$(tail -n 5 $out/demo_with_lane.txt)" = '
Bus stop (proposed) is in too narrow a place to rate.
Bus stop (proposed) is near a narrow gap of 3.00 m.
Cafe tables (proposed) is near a narrow gap of 3.00 m.
Gusts may be missed there. Run it again with smaller cells, five across each gap.'

compile tests
$out/tests
