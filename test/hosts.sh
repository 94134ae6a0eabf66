#!/bin/sh
# Builds the library for C, and runs the programs that call it. It runs in the package's folder.
set -eu

stet build --lib c steelpan.stet -o dist/c

run() {
  name=$1
  shift
  cc -O2 -Wall -Wextra -iquote dist/c "hosts/c/$name.c" dist/c/steelpan_rt.c dist/c/libsteelpan.a -pthread -lm -o "dist/$name"
  "dist/$name" "$@"
}

run tests
run trials
run trials 150 0
run recorders
run hazards
run hazards 1 433
run demo >dist/demo.txt
diff hosts/c/demo.txt dist/demo.txt
