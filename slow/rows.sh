#!/bin/sh
# Measures the rows of a table, side by side, and checks that README.md has each. The arguments are
# how many rows there are, the program in hosts/c, and what that needs before a row's index.
set -eu

count=$1
name=$2
shift 2
out=dist/hosts/$name
mkdir -p "$out"

# An index past the last row only builds the program.
sh hosts/c/run.sh "$name" "$@" "$count"
for row in $(seq 0 $((count - 1))); do "$out/main" "$@" "$row" >"$out/row$row.txt" & done
wait
for row in $(seq 0 $((count - 1))); do cat "$out/row$row.txt"; done >"$out/table.txt"
test "$(grep -c '|$' "$out/table.txt")" -eq "$count"
! grep -Fxv -f README.md "$out/table.txt"
