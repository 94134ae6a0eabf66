#!/bin/sh
# Tries targets that follow a frequency.
set -eu

sh hosts/c/run.sh follow_tests
