#!/bin/sh
# Runs studies at the default settings from C. It has its own build, since the scripts run side by side.
set -eu

out=dist/wakes
stet build --lib c wind.stet -o $out
cc -O2 -Wall -Wextra -Werror -iquote $out hosts/c/wake_tests.c $out/libwind.a -pthread -lm -o $out/tests
$out/tests
