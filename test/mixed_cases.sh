#!/bin/sh
# Tries the cases where several things meet, such as an echo and a cut.
set -eu

sh hosts/c/run.sh mixed_tests 5
