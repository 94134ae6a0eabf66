#!/bin/sh
# Tries the hazards of a real take.
set -eu

sh hosts/c/run.sh hazards

# A long run found this one, whose onset was 2 ms early.
sh hosts/c/run.sh hazards 1 433
