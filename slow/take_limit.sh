#!/bin/sh
# Checks that the table of takes in README.md is what the library does today. It takes minutes.
set -eu

out=dist/hosts/take_limit
mkdir -p $out
sh hosts/c/run.sh take_limit 0 >$out/row0.txt
for row in 1 2 3 4 5 6 7; do $out/main $row >$out/row$row.txt & done
wait
cat $out/row?.txt >$out/table.txt
grep '^| A ' README.md | diff - $out/table.txt
