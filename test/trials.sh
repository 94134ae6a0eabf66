#!/bin/sh
# Tries the fit on drawn notes and noises: those that it was tuned on, and fresh ones.
set -eu

sh hosts/c/run.sh trials
sh hosts/c/run.sh trials 150 0
