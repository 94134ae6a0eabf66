#!/bin/sh
# Checks that the table of glides in README.md is what the library does today.
set -eu

mkdir -p dist
sh hosts/c/run.sh glide_limit >dist/glide_limit.txt
grep '^| [0-9]* cents |' README.md | diff - dist/glide_limit.txt
