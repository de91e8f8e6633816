#!/bin/sh
# Checks that the demo prints what README.md shows. Run it from the package's folder.
set -eu

out=dist/slow_demo
stet build --lib c wind.stet -o $out
cc -O2 -Wall -Wextra -Werror -iquote $out hosts/c/demo.c $out/libwind.a -pthread -o $out/demo

$out/demo > $out/printed.txt
$out/demo --rounds 5 > $out/rounds.txt
sed -n '/ verdict$/,$p' $out/rounds.txt >> $out/printed.txt
sed -n '/^    Gusty hours a year/,/^[^ ]/s/^    //p' README.md > $out/shown.txt
grep . $out/printed.txt | diff $out/shown.txt -
