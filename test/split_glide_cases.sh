#!/bin/sh
# Tries the cases of a split octave that glides.
set -eu

sh hosts/c/run.sh split_glide_tests
