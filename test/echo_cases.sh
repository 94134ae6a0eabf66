#!/bin/sh
# Tries the cases of a note with an echo. slow/echo_cases.sh tries more draws of the hiss.
set -eu

sh hosts/c/run.sh echo_tests 3
