#!/bin/sh
# Runs the larger studies at the default settings. Run it from the package's folder.
set -eu
. hosts/c/build.sh

build_library slow_seats
compile wake_tests seat_tests
$out/wake_tests --slow
$out/seat_tests --slow
