#!/bin/sh
# Runs the larger studies at the default settings. Run it from the package's folder.
set -eu
. hosts/c/build.sh

build_library slow_seats
compile slow_seat_tests
$out/slow_seat_tests
