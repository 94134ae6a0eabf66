#!/bin/sh
# Tries targets that follow a frequency: cases that are given in full, and drawn takes.
set -eu

sh hosts/c/run.sh follow_tests
sh hosts/c/run.sh splits 20
