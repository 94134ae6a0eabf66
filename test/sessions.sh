#!/bin/sh
# Tries takes of several strikes: cases that are given in full, and drawn ones.
set -eu

sh hosts/c/run.sh take_tests
sh hosts/c/run.sh sessions 25

# A long run found this one, whose clipping lasted longer on its other side.
sh hosts/c/run.sh sessions 1 245

# In these, a hand or a slowly beating strike passed for a switch, or a hand for a beat.
for seed in 28 40 76 124; do dist/hosts/sessions/main 1 $seed; done
