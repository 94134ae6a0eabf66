#!/bin/sh
# Tries a split partial that glides.
set -eu

sh hosts/c/run.sh split_glide_tests
sh hosts/c/run.sh split_glides
