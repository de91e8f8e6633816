#!/bin/sh
# Runs the tests of single seats from C.
set -eu
. hosts/c/build.sh

build_library seats
compile seat_tests
$out/seat_tests
