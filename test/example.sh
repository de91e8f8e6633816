#!/bin/sh
# Checks that README.md shows the whole of example.c, and what it prints.
set -eu
. hosts/c/build.sh

build_library example
compile example

sed -n '/^```c$/,/^```$/p' README.md | sed '1d; $d' | diff hosts/c/example.c -
$out/example > $out/printed.txt
sed -n '/^```text$/,/^```$/p' README.md | sed '1d; $d' | diff $out/printed.txt -
