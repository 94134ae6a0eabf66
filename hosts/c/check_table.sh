#!/bin/sh
# Checks that a table in README.md has just the rows that a program measures today. The arguments are the
# table's first heading, and then those of run.sh. Tables with the same heading count as one.
set -eu

heading=$1
shift
measured=dist/tables/$1.txt
mkdir -p dist/tables
sh hosts/c/run.sh "$@" >"$measured"
test -s "$measured"

awk -v start="| $heading |" '
  !/^\|/ { inside = 0 }
  inside && !/^\|-/
  index($0, start) == 1 { inside = 1 }
' README.md | diff - "$measured"
