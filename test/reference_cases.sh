#!/bin/sh
# Tries the cases of a reference tone that starts or stops.
set -eu

sh hosts/c/run.sh reference_tests
