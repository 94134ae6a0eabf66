#!/bin/sh
# Tries drawn takes whose note is struck while it still rings.
set -eu

sh hosts/c/run.sh restrikes 25
