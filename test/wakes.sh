#!/bin/sh
# Runs studies at the default settings from C.
set -eu
. hosts/c/build.sh

build_library wakes
compile wake_tests
$out/wake_tests
