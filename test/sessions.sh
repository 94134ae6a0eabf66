#!/bin/sh
# Tries drawn takes of several strikes.
set -eu

sh hosts/c/run.sh sessions 25
