#!/bin/sh
# Runs the demo with five rounds.
set -eu
. hosts/c/build.sh

build_library demo_rounds
compile demo_in_rounds

$out/demo_in_rounds --rounds 5 > $out/demo.txt
test "$(sed '1,/^Worth a fuller study:$/d; s/, mostly .*//' $out/demo.txt)" = '1. Bus stop
2. Garden bench
3. Shop doors

Gusty hours a year     rise  uncertainty  verdict
Bus stop             4688.2         35.3  worse
Cafe tables         -4078.1       1004.2  no worse
Garden bench           45.4         65.7  unsure
Shop doors             12.5         30.2  unsure'
