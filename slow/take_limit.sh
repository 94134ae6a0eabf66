#!/bin/sh
# Checks that the tables of takes in README.md are what the library does today. It takes minutes.
set -eu

out=dist/hosts/take_limit
mkdir -p $out
sh hosts/c/run.sh take_limit 0 >$out/row0.txt
for row in $(seq 14); do $out/main $row >$out/row$row.txt & done
wait
for row in $(seq 0 14); do cat $out/row$row.txt; done >$out/table.txt
grep '^| A ' README.md | diff - $out/table.txt
