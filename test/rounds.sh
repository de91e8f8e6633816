#!/bin/sh
# Runs studies of several rounds from C. It has its own build, since the scripts run side by side.
set -eu

out=dist/rounds
stet build --lib c wind.stet -o $out
for name in rounds_tests most_rounds allowance_tests; do
  cc -O2 -Wall -Wextra -Werror -iquote $out "hosts/c/$name.c" $out/libwind.a -pthread -lm -o "$out/$name"
done

# Each of these uses one thread.
$out/most_rounds &
most_rounds=$!
$out/allowance_tests &
allowance_tests=$!
code=0
$out/rounds_tests || code=$?
wait $most_rounds || code=$?
wait $allowance_tests || code=$?
exit $code
