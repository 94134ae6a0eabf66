#!/bin/sh
# Checks that the table of clipping in README.md is what the library does today.
set -eu

out=dist/clipping_limit
stet build --lib c steelpan.stet -o $out
cc -O2 -Wall -Wextra -iquote $out hosts/c/clipping_limit.c $out/steelpan_rt.c $out/libsteelpan.a -pthread -lm -o $out/measure
$out/measure >$out/table.txt
grep '^| [0-9]* dB |' README.md | diff - $out/table.txt
