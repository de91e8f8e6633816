#!/bin/sh
# Checks that the demo prints what README.md shows. Run it from the package's folder.
set -eu
. hosts/c/build.sh

build_library slow_demo
compile demo

$out/demo > $out/printed.txt
$out/demo --rounds 5 > $out/rounds.txt
sed -n '/ verdict$/,$p' $out/rounds.txt >> $out/printed.txt
sed -n '/^    Gusty hours a year/,/^[^ ]/s/^    //p' README.md > $out/shown.txt
grep . $out/printed.txt | diff $out/shown.txt -
