#!/bin/sh
# Tries targets that follow a frequency: the ticket's cases, and drawn takes.
set -eu

sh hosts/c/run.sh follow_tests
sh hosts/c/run.sh splits 20
