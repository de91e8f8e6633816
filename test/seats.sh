#!/bin/sh
# Runs the tests of single seats from C. It has its own build, since the scripts run side by side.
set -eu

out=dist/seats
stet build --lib c wind.stet -o $out
cc -O2 -Wall -Wextra -Werror -iquote $out hosts/c/seat_tests.c $out/libwind.a -pthread -lm -o $out/tests
$out/tests
