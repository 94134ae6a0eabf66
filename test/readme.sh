#!/bin/sh
# Checks that the program in README.md builds by its commands and prints just what's shown, and that
# the demo's output is shown as it is.
set -eu

# Prints README.md's first block of code in this language.
block() { awk -v start="\`\`\`$1" 'inside && /^```/ { exit } inside; $0 == start { inside = 1 }' README.md; }

block c | diff - hosts/c/example.c
block sh | sh -eu >&2
dist/example >dist/example.txt
block text | diff - dist/example.txt

sed -n '/^## The calls/,/^## One strike/s/^    //p' README.md | diff - hosts/c/demo.txt
