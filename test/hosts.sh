#!/bin/sh
# Builds the library for C, and runs the programs that call it. It runs in the package's folder.
set -eu

stet build --lib c steelpan.stet -o dist/c

run() {
  cc -O2 -Wall -Wextra -iquote dist/c "hosts/c/$1.c" dist/c/steelpan_rt.c dist/c/libsteelpan.a -pthread -lm -o "dist/$1"
  "dist/$1"
}

run tests
run trials
run demo >dist/demo.txt
diff hosts/c/demo.txt dist/demo.txt
