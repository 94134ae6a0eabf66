#!/bin/sh
# Tries the cases of a note with an echo.
set -eu

sh hosts/c/run.sh echo_tests
