#!/bin/sh
# Tries the cases of a note with an echo, with all ten draws of the hiss. It takes about two minutes.
set -eu

sh hosts/c/run.sh echo_tests
