#!/bin/sh
# Tries drawn notes that are struck around a tone that starts or stops.
set -eu

sh hosts/c/run.sh references 16
