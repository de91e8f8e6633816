#!/bin/sh
# Runs studies of several rounds from C.
set -eu
. hosts/c/build.sh

build_library rounds
compile rounds_tests most_rounds allowance_tests

# Each of these uses one thread.
$out/most_rounds &
most_rounds=$!
$out/allowance_tests &
allowance_tests=$!
code=0
$out/rounds_tests || code=$?
wait $most_rounds || code=$?
wait $allowance_tests || code=$?
exit $code
