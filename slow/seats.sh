#!/bin/sh
# Runs the larger studies at the default settings. Run it from the package's folder.
set -eu

out=dist/slow_seats
stet build --lib c wind.stet -o $out
cc -O2 -Wall -Wextra -Werror -iquote $out hosts/c/slow_seat_tests.c $out/libwind.a -pthread -lm -o $out/tests
$out/tests
