#!/bin/sh
# Tries drawn notes that glide, and have a split partial.
set -eu

sh hosts/c/run.sh split_glides 60
