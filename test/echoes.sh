#!/bin/sh
# Tries drawn notes that are heard with an echo.
set -eu

sh hosts/c/run.sh echoes 20
